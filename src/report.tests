import ./helpers { date, group, rows_under }
import ./notation { read_book }

const example: Str = embed "../example/book.txt"

fn notice(book: Str, day: Str = "2083-10-01") -> Text { standing(read_book(book), date(day)) }

// The group's notice, given what comes under the heading of its households.
fn group_notice(day: Str, rows: Str) -> Text {
  """
    Standing at the end of {day}

    The group's rules
    firewood  open all year  suspended above 0 days owed

    Who may collect what
    household  balance       firewood
    {rows}

    """
}

// Rules and households

test "an empty book has a notice" {
  expect notice("")
    == "Standing at the end of 2083-10-01\n\nWho may collect what\nNo household has joined yet.\n"
}

test "a product that is closed shows so in the rules, and nobody may collect it" {
  shown = notice("{group}2083-05-01 product firewood limit 1 closed")
  expect shown.contains("firewood  closed  suspended above 1 day owed\n")
  expect shown.ends_with("Magar      owes nothing  closed\nThapa      owes nothing  closed\n")
}

test "the rules give the cap that is in force before a product's note" {
  book = """
    2083-04-01 product firewood limit none
    2083-04-01 product fodder limit none
    2083-04-01 product timber limit none
    2083-04-01 product grass limit none: Not from the nursery
    2083-04-01 allowance firewood 4 bhari month: Agreed at the assembly
    2083-04-01 allowance fodder 1 bhari day
    2083-04-01 allowance timber 20 cft year 4-1
    2083-04-01 allowance grass 2 doko day
    2083-05-06 product firewood limit none: Dry wood only
    2083-05-06 allowance grass any doko
    2083-10-02 allowance fodder 2 bhari day
    """
  rules = """
    firewood  open all year  never suspended  4 bhari a month; Dry wood only
    fodder    open all year  never suspended  1 bhari a day
    timber    open all year  never suspended  20 cft a year from 04-01
    grass     open all year  never suspended  Not from the nursery
    """
  expect notice(book).contains("The group's rules\n{rules}\n\n")
}

test "a household that has left is shown as away, with its balance" {
  expect notice(example, "2083-07-01")
    .contains("Tamang     owes 1 day     away       away          away         away\n")
}

test "a Gregorian book has a season over the new year, and divisions with a share of 0 or while away" {
  book = """
    2026-01-01 worth patrol 1
    2026-01-01 product leaf-litter limit 0 season 11-01 02-28
    2026-01-01 join Magar Thapa
    2026-03-01 extra Magar 2.5
    2026-03-02 call patrol Thapa
      worth 3.5
    2026-04-01 leave Magar
    2026-04-02 divide Magar Kanchha
    2026-04-03 divide Thapa=0 Jetha=2 Saila=1
    2026-05-01 return Kanchha
    2026-12-01 call patrol all
      present Thapa
    """
  expect notice(book, "2027-01-07") == """
    Standing at the end of 2027-01-07

    The group's rules
    leaf-litter  open 11-01 to 02-28  suspended above 0 days owed

    Who may collect what
    household  balance           leaf-litter
    Magar      1.5 days in hand  away
    Thapa      owes nothing      yes
    Kanchha    owes nothing      yes
    Jetha      owes 3.5 days     SUSPENDED
    Saila      owes 2 days       SUSPENDED

    How to regain a right
    Jetha  leaf-litter  do 3.5 days of extra work
    Saila  leaf-litter  do 2 days of extra work

    """
}

test "a call that is cancelled with its roll changes no other, and nor does a comment in a roll" {
  book = """
    {group}2083-05-10 call work all
      # 2083-05-10 was a holiday, so the call was for longer.
      present Thapa
      worth 2
    #2083-05-12 call work all
    #  present Magar
    2083-05-14 call work all
      worth 0.5
      present Thapa Magar
    """
  rows = """
    Magar      owes 2 days   SUSPENDED
    Thapa      owes nothing  yes

    How to regain a right
    Magar  firewood  do 2 days of extra work, or pay Rs 1000
    """
  expect notice(book, "2083-05-15") == group_notice("2083-05-15", rows)
}

// Remedies

test "doing what the notice says regains the right, and half a day less doesn't" {
  remedy = "Magar          fodder    do 2 days of extra work, or pay Rs 1000"
  expect notice(example).contains(remedy)
  enough = each("extra Magar 2", "pay Magar 1000", "extra Thapa 2 for Magar")
  expect notice("{example}2083-10-01 {enough}")
    .contains("Magar          owes 2 days       SUSPENDED     1 bhari left ")
  expect notice("{example}2083-10-01 pay Magar 750")
    .contains("Magar          fodder    do 0.5 days of extra work, or pay Rs 250")
}

test "a remedy for more days than one entry may name is entered in parts" {
  missed = "2083-10-01 call work Gurung\n  worth 600\n"
  book = "{example}{missed}{missed}"
  expect notice(book).contains("fodder    do 1198 days of extra work, or pay Rs 599000")
  expect read_book("{book}2083-10-01 pay Gurung 599000") fails _
  expect notice("{book}2083-10-01 pay Gurung 500000\n2083-10-01 pay Gurung 99000")
    .contains("Gurung         owes 2 days       SUSPENDED     1 bhari left ")
}

test "with no agreed fee, only work is offered" {
  expect notice("{example}2083-10-01 fee none").contains("fodder    do 2 days of extra work\n")
}

// Allowances

test "a capped product shows what is left, unless it can't be collected at all" {
  book = """
    2083-04-01 worth work 2
    2083-04-01 product firewood limit 1
    2083-04-01 product fodder limit none
    2083-04-01 product grass limit none: Not from the nursery
    2083-04-01 allowance firewood 4 bhari month
    2083-04-01 allowance fodder 1 bhari day
    2083-04-01 allowance grass any doko
    2083-04-01 join Thapa Gurung Magar
    2083-04-20 collect Thapa firewood 1
    2083-05-01 collect Thapa firewood 1
    2083-05-02 collect Gurung firewood 5
    2083-05-03 leave Gurung
    2083-05-04 return Gurung
    2083-05-05 call work Magar
    2083-05-06 product firewood limit 1: Dry wood only
    2083-05-09 collect Gurung fodder 1
    2083-05-10 join Pariyar
    2083-05-10 collect Thapa fodder 1
    2083-05-10 collect Thapa grass 30
    2083-05-11 collect Thapa firewood 2
    """
  expect notice(book, "2083-05-10") == """
    Standing at the end of 2083-05-10

    The group's rules
    firewood  open all year  suspended above 1 day owed  4 bhari a month; Dry wood only
    fodder    open all year  never suspended             1 bhari a day
    grass     open all year  never suspended             Not from the nursery

    Who may collect what
    household  balance       firewood      fodder        grass
    Thapa      owes nothing  3 bhari left  used up       yes
    Gurung     owes nothing  used up       1 bhari left  yes
    Magar      owes 2 days   SUSPENDED     1 bhari left  yes
    Pariyar    owes nothing  4 bhari left  1 bhari left  yes

    How to regain a right
    Magar  firewood  do 1 day of extra work

    """
}

test "households share an allowance just in the period in which they divided" {
  book = """
    2083-04-01 product firewood limit none
    2083-04-01 product timber limit none
    2083-04-01 allowance firewood 4 bhari month
    2083-04-01 allowance timber 20 cft year 04-01
    2083-04-01 join Magar Thapa
    2084-03-30 collect Magar timber 20
    2084-04-01 collect Magar timber 5
    2084-04-10 divide Magar Kanchha
    2084-05-01 collect Kanchha firewood 1
    2084-05-02 collect Magar firewood 2
    2084-05-05 divide Kanchha Nati
    2084-05-06 collect Nati firewood 2
    2084-05-06 collect Nati timber 3
    2084-05-07 divide Thapa Jetha
    """
  expect notice(book, "2084-05-06") == """
    Standing at the end of 2084-05-06

    The group's rules
    firewood  open all year  never suspended  4 bhari a month
    timber    open all year  never suspended  20 cft a year from 04-01

    Who may collect what
    household  balance       firewood              timber
    Magar      owes nothing  2 bhari left          12 cft left, shared
    Thapa      owes nothing  4 bhari left          20 cft left
    Kanchha    owes nothing  1 bhari left, shared  12 cft left, shared
    Nati       owes nothing  1 bhari left, shared  12 cft left, shared

    """
}

// Hardship requests

test "the notice has only the hardships that are current or waiting, without their reasons" {
  expect not notice(example, "2083-06-30").contains("Hardship")
  expect notice(example)
    .ends_with("Hardship\nMagar  2083-08-10 to 2083-08-30  waiting for a decision\n")
}

// Magar asks to be exempt, and then misses a work day.
const asked = """
  {group}2083-05-01 hardship Magar 2083-05-01 2083-06-30 pending
  2083-05-05 call work all
    present Thapa: came late

  """

const nobody_owes = """
  Magar      owes nothing  yes
  Thapa      owes nothing  yes
  """

const magar_is_suspended = """
  Magar      owes 1 day    SUSPENDED
  Thapa      owes nothing  yes

  How to regain a right
  Magar  firewood  do 1 day of extra work, or pay Rs 500
  """

test "an approved request is shown only as exempt" {
  book = "{asked}2083-05-10 hardship Magar 2083-05-01 2083-06-30 approved\n"
  expect notice(book, "2083-05-20")
    == group_notice("2083-05-20", nobody_owes)
      + "\nHardship\nMagar  2083-05-01 to 2083-06-30  exempt\n"
  expect notice(book, "2090-01-01") == group_notice("2090-01-01", nobody_owes)
}

test "a declined request isn't shown" {
  book = "{asked}2083-05-10 hardship Magar 2083-05-01 2083-06-30 declined\n"
  day = each("2083-05-20", "2090-01-01")
  expect notice(book, day) == group_notice(day, magar_is_suspended)
}

test "one shared day answers a request, even on a notice from before the decision" {
  period = each("2083-06-30 2083-07-15", "2083-06-30 onward", "2083-04-20 2083-05-01")
  expect notice("{asked}2083-05-10 hardship Magar {period} approved\n", "2083-05-07")
    == group_notice("2083-05-07", magar_is_suspended)
}

test "a decision leaves waiting the requests for other days, of other households, and below it" {
  book = """
    {asked}2083-05-06 hardship Thapa 2083-05-06 2083-05-30 pending
    2083-05-10 hardship Magar 2083-07-01 onward declined
    2083-05-10 hardship Thapa 2083-05-06 2083-05-30 declined
    2083-05-10 hardship Thapa 2083-05-20 2083-05-25 pending
    """
  expect notice(book, "2083-05-20") == group_notice("2083-05-20", magar_is_suspended) + """

    Hardship
    Magar  2083-05-01 to 2083-06-30  waiting for a decision
    Thapa  2083-05-20 to 2083-05-25  waiting for a decision

    """
}

test "one refusal answers several requests, and takes back nothing that was approved" {
  book = """
    {group}2083-05-01 hardship Magar 2083-05-01 2083-05-30 approved
    2083-05-05 call work all
      present Thapa
    2083-05-08 hardship Magar 2083-05-01 onward pending
    2083-05-09 hardship Magar 2083-08-01 2083-08-30 pending
    2083-05-10 hardship magar 2083-05-01 onward declined
    """
  expect notice(book, "2083-05-20")
    == group_notice("2083-05-20", nobody_owes)
      + "\nHardship\nMagar  2083-05-01 to 2083-05-30  exempt\n"
}

test "a request that is entered twice waits twice" {
  request = "2083-05-01 hardship Magar 2083-06-01 onward pending\n"
  row = "Magar  2083-06-01 onward  waiting for a decision\n"
  expect notice("{group}{request}{request}").ends_with("\nHardship\n{row}{row}")
}

// Exemptions across divisions

test "an extension that was approved before a division passes down to every branch" {
  book = """
    {group}2083-05-01 hardship Magar 2083-05-01 2083-05-31 approved
    2083-05-10 hardship Magar 2083-06-01 2083-06-30 approved
    2083-05-20 divide Magar Kanchha
    2083-05-25 divide Kanchha Nati
    2083-06-10 call work all
      present Thapa
    """
  rows = """
    Magar      owes nothing  yes
    Thapa      owes nothing  yes
    Kanchha    owes nothing  yes
    Nati       owes nothing  yes

    Hardship
    Magar    2083-06-01 to 2083-06-30  exempt
    Kanchha  2083-06-01 to 2083-06-30  exempt
    Nati     2083-06-01 to 2083-06-30  exempt
    """
  expect notice(book, "2083-06-15") == group_notice("2083-06-15", rows)
}

test "an approval for later days passes only through the divisions below it, even on one day" {
  book = """
    {group}2083-05-10 hardship Magar 2083-06-01 2083-06-30 {each("pending", "declined")}
    2083-05-20 divide Magar Kanchha
    2083-05-20 hardship Magar 2083-06-01 2083-06-30 approved
    2083-05-20 divide Magar Maila
    2083-06-10 call work all
      present Thapa
    """
  rows = """
    Magar      owes nothing  yes
    Thapa      owes nothing  yes
    Kanchha    owes 1 day    SUSPENDED
    Maila      owes nothing  yes

    How to regain a right
    Kanchha  firewood  do 1 day of extra work, or pay Rs 500

    Hardship
    Magar  2083-06-01 to 2083-06-30  exempt
    Maila  2083-06-01 to 2083-06-30  exempt
    """
  expect notice(book, "2083-06-15") == group_notice("2083-06-15", rows)
}

test "a household's exempt period is printed once, even if it was also handed down" {
  book = """
    {group}2083-05-01 hardship Magar 2083-06-01 2083-06-30 approved
    2083-05-02 hardship Magar 2083-06-10 2083-07-10 approved
    2083-05-03 hardship Magar 2083-06-01 2083-06-30 approved
    2083-06-05 divide Magar Kanchha
    2083-06-06 hardship Kanchha 2083-06-10 2083-07-10 approved
    """
  rows = """
    Magar      owes nothing  yes
    Thapa      owes nothing  yes
    Kanchha    owes nothing  yes

    Hardship
    Magar    2083-06-01 to 2083-06-30  exempt
    Magar    2083-06-10 to 2083-07-10  exempt
    Kanchha  2083-06-10 to 2083-07-10  exempt
    Kanchha  2083-06-01 to 2083-06-30  exempt
    """
  expect notice(book, "2083-06-15") == group_notice("2083-06-15", rows)
}

// Who is suspended after a work day on 07-05 that only Thapa came to.
fn suspended_after(entries: Str) -> List<Text> {
  book = "{group}{entries}\n2083-07-05 call work all\n  present Thapa"
  rows_under("How to regain a right", notice(book, "2083-07-05")).map(row => row.cut(' ').0)
}

test "a request that is approved after a division, for later days, needs approving for the branch" {
  entries = """
    2083-05-01 hardship Magar 2083-07-01 2083-09-30 pending
    2083-05-05 divide Magar Kanchha
    2083-05-10 hardship Magar 2083-07-01 2083-09-30 approved
    """
  for_branch = "2083-05-10 hardship Kanchha 2083-07-01 2083-09-30 approved"
  expect suspended_after(entries) == ["Kanchha"]
  expect suspended_after("{entries}\n{for_branch}") == []
}

test "approving only the added days extends a parent's exemption, and not its branch's" {
  entries = """
    2083-05-01 hardship Magar 2083-05-01 2083-05-30 approved
    2083-05-10 divide Magar Kanchha
    2083-05-20 hardship Magar
    """
  expect suspended_after("{entries} 2083-05-31 2083-07-30 approved") == ["Kanchha"]
  expect suspended_after("{entries} 2083-05-01 2083-07-30 approved") == []
}

// Ending an exemption

test "from an ending's date the notice has the shortened period, and a request still waits" {
  book = """
    {group}2083-05-01 hardship Magar 2083-05-01 onward approved: In hospital
    2083-06-08 hardship Magar 2083-06-01 2083-06-30 pending
    2083-06-10 hardship Magar ends 2083-06-14: Back from hospital
    """
  waiting: Text = "Magar 2083-06-01 to 2083-06-30 waiting for a decision"
  expect rows_under("Hardship", notice(book, "2083-06-09"))
    == ["Magar 2083-05-01 onward exempt", waiting]
  expect rows_under("Hardship", notice(book, each("2083-06-10", "2083-06-14")))
    == ["Magar 2083-05-01 to 2083-06-14 exempt", waiting]
  expect rows_under("Hardship", notice(book, "2083-06-15")) == [waiting]
}

test "a backdated ending changes no notice from before its date" {
  book = """
    {group}2083-05-01 hardship Magar 2083-05-01 onward approved
    2083-06-12 call work all

    """
  ended = "{book}2083-06-20 hardship Magar ends 2083-06-10"
  day = each("2083-06-10", "2083-06-12", "2083-06-19")
  expect notice(ended, day) == notice(book, day)
  expect rows_under("Hardship", notice(ended, "2083-06-20")) == []
}

test "a family's exemption goes on for each household until it's ended for that one" {
  book = """
    {group}2083-05-01 hardship Magar 2083-05-01 onward approved
    2083-05-10 divide Magar=1 Kanchha=1 Saila=1
    2083-05-10 hardship Kanchha ends 2083-05-10: It is the father who is ill
    2083-05-12 hardship Magar ends 2083-06-30
    2083-05-15 divide Magar Maila
    2083-05-20 call work all
      present Thapa
    """
  rows = """
    Magar      owes nothing  yes
    Thapa      owes nothing  yes
    Kanchha    owes 1 day    SUSPENDED
    Saila      owes nothing  yes
    Maila      owes nothing  yes

    How to regain a right
    Kanchha  firewood  do 1 day of extra work, or pay Rs 500

    Hardship
    Magar  2083-05-01 to 2083-06-30  exempt
    Saila  2083-05-01 onward         exempt
    Maila  2083-05-01 to 2083-06-30  exempt
    """
  expect notice(book, "2083-05-20") == group_notice("2083-05-20", rows)
}
