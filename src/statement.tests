import ./helpers { date, group }
import ./notation { read_book }

const example: Str = embed "../example/book.txt"

fn statement_of(name: Str, more: Str = "") -> Text {
  statement(read_book(example + more), date("2083-09-05"), name)
}

test "a stand-in shows on both statements, and is settled on one" {
  expect statement_of("Pariyar")
    .contains("2083-05-02  2    2                0     work (Gurung/Sita stood in)")
  expect statement_of("Gurung").contains(
    "2083-05-02  2    2                0     work (Dil came, Gurung/Sita stood in for Pariyar)"
  )
}

test "exemptions, absences from the village and settlements are explained" {
  expect statement_of("Pariyar")
    .contains("2083-07-08                        0     work (exempt): Thinning\n")
  expect statement_of("Tamang")
    .contains("1     left: Working in Pokhara\n2083-09-01                        1     returned\n")
  expect statement_of("Gurung")
    .contains("2083-08-22       1                0     paid Rs 500: Receipt 14\n")
  expect statement_of("Thapa")
    .contains("2083-08-20       1.5              -1.5  extra work: Nursery\n")
  expect statement_of("Magar", "2083-09-05 extra Thapa 1 for Magar")
    .contains("3     extra work by Thapa\n")
  expect statement_of("Magar-Kanchha")
    .contains("2083-08-01                1.5     1.5   divided from Magar:")
}

test "a statement says who came, who stood in and what was paid while the household was away" {
  book = """
    2083-04-01 worth work 1
    2083-04-01 worth meeting 0.5
    2083-04-01 fee 75
    2083-04-01 product firewood limit 0
    2083-04-01 join Magar Thapa
    2083-05-01 call work all: Planting
      worth 2
      present Magar/Dil
      stand-in Magar/Sita for Thapa
    2083-05-02 call meeting all
      present Magar Magar/Sita
    2083-05-03 call work all
      stand-in Magar for Thapa
    2083-05-04 call work all
      worth 3
    2083-05-05 leave Magar: Working in Pokhara
    2083-05-06 call work all
    2083-05-07 pay Magar 37.50
    2083-05-08 extra Thapa/Hari 1 for Magar
    2083-05-09 return Magar
    2083-05-10 fee 125
    """
  expect statement(read_book(book), date("2083-05-10"), "magar") == """
    At the end of 2083-05-10, Magar: owes 2.5 days

    History, in days
    date        due  settled  shared  owed  entry
    2083-05-01  2    2                0     work (Dil came, Magar/Sita stood in for Thapa): Planting
    2083-05-02  0.5  0.5              0     meeting (came, Sita came)
    2083-05-03  1                     1     work (missed, Magar stood in for Thapa)
    2083-05-04  3                     4     work (missed)
    2083-05-05                        4     left: Working in Pokhara
    2083-05-07       0.5              3.5   paid Rs 37.50
    2083-05-08       1                2.5   extra work by Thapa/Hari
    2083-05-09                        2.5   returned

    May collect
    firewood  SUSPENDED  to regain it, do 2.5 days of extra work, or pay Rs 312.50

    """
}

test "a household is found in any spelling, once it has joined" {
  expect statement_of("THAPA").starts_with("At the end of 2083-09-05, Thapa: 1.5 days in hand\n")
  expect statement_of("Rai", "2083-09-06 join Rai") fails NotAMember { name: "Rai", .. }
}

test "a statement gives the cap wherever it would give the product's note" {
  book = read_book("""
    2083-04-01 product firewood limit none: Dry wood only
    2083-04-01 product fodder limit none
    2083-04-01 product timber limit none closed: Marked trees only
    2083-04-01 allowance firewood 4 bhari month
    2083-04-01 allowance fodder 1 bhari day
    2083-04-01 allowance timber 20 cft year 04-01
    2083-04-01 join Magar
    2083-05-02 divide Magar Kanchha
    2083-05-02 collect Magar firewood 1
    2083-05-02 collect Magar fodder 1
    """)
  expect statement(book, date("2083-05-02"), "Kanchha").ends_with("""
    May collect
    firewood  3 bhari left, shared  4 bhari a month; Dry wood only
    fodder    used up               1 bhari a day
    timber    closed

    """)
}

test "a statement ends with the household's own collections, each judged at its place in the book" {
  book = """
    2083-04-01 worth work 2
    2083-04-01 fee 500
    2083-04-01 product firewood limit 1: Dry wood only
    2083-04-01 allowance firewood 4 bhari month
    2083-04-01 join Thapa Magar
    2083-05-05 collect Magar firewood 1: Permit 14
    2083-05-05 call work Magar
    2083-05-05 collect Magar firewood 1
    2083-05-06 pay Magar 500
    2083-05-07 collect magar Firewood ३: Wedding
    2083-05-07 collect Thapa firewood 1
    2083-05-08 allowance firewood 7 Bhari month
    2083-05-20 collect Magar firewood 1
    """
  expect statement(read_book(book), date("2083-05-10"), "Magar") == """
    At the end of 2083-05-10, Magar: owes 1 day

    History, in days
    date        due  settled  shared  owed  entry
    2083-05-05  2                     2     work (missed)
    2083-05-06       1                1     paid Rs 500

    May collect
    firewood  2 bhari left  7 bhari a month; Dry wood only

    Collected
    2083-05-05  firewood  1 bhari  allowed: Permit 14
    2083-05-05  firewood  1 bhari  suspended
    2083-05-07  firewood  3 bhari  over by 1 bhari: Wedding

    """
}

test "an ending has no row, and the duties after its last day are owed" {
  book = """
    {group}2083-05-01 product firewood limit 1
    2083-05-01 hardship Magar 2083-05-01 onward approved: In hospital
    2083-05-10 call work all
      present Thapa
    2083-06-08 hardship Magar 2083-06-01 2083-06-30 pending
    2083-06-10 hardship Magar ends 2083-06-14: Back from hospital
    2083-06-14 call work all
      present Thapa
    2083-06-15 call work all
      worth 2
      present Thapa
    """
  expect statement(read_book(book), date("2083-06-15"), "Magar") == """
    At the end of 2083-06-15, Magar: owes 2 days

    History, in days
    date        due  settled  shared  owed  entry
    2083-05-10                        0     work (exempt)
    2083-06-14                        0     work (exempt)
    2083-06-15  2                     2     work (missed)

    May collect
    firewood  SUSPENDED  to regain it, do 1 day of extra work, or pay Rs 500

    """
}

test "an ending shortens each exemption above it that covers its day, and no other" {
  book = """
    {group}2083-05-01 product firewood limit 1
    2083-05-01 hardship Magar 2083-05-01 2083-07-30 approved
    2083-05-05 hardship Magar 2083-05-05 onward approved
    2083-05-06 hardship Magar 2083-07-01 2083-07-10 approved
    2083-05-10 call work Magar
    2083-05-25 hardship Magar ends 2083-05-20
    2083-06-01 call work Magar
    2083-06-10 call work Magar
    2083-06-12 hardship Magar 2083-05-15 2083-06-05 approved
    2083-07-05 call work Magar
    2083-07-11 call work Magar
    """
  expect statement(read_book(book), date("2083-07-11"), "Magar") == """
    At the end of 2083-07-11, Magar: owes 2 days

    History, in days
    date        due  settled  shared  owed  entry
    2083-05-10                        0     work (exempt)
    2083-06-01                        0     work (exempt)
    2083-06-10  1                     1     work (missed)
    2083-07-05                        1     work (exempt)
    2083-07-11  1                     2     work (missed)

    May collect
    firewood  SUSPENDED  to regain it, do 1 day of extra work, or pay Rs 500

    """
}

test "a duty that was excused stays so after a backdated ending, and suspends nothing" {
  book = """
    {group}2083-05-01 product firewood limit 1
    2083-05-01 allowance firewood any bhari
    2083-05-01 hardship Magar 2083-05-01 onward approved
    2083-06-12 call work all
      worth 2
    2083-06-20 hardship Magar ends 2083-06-10
    2083-06-20 call work all
    2083-06-21 collect Magar firewood 1
    """
  expect statement(read_book(book), date("2083-06-21"), "Magar") == """
    At the end of 2083-06-21, Magar: owes 1 day

    History, in days
    date        due  settled  shared  owed  entry
    2083-06-12                        0     work (exempt)
    2083-06-20  1                     1     work (missed)

    May collect
    firewood  yes

    Collected
    2083-06-21  firewood  1 bhari  allowed

    """
}
