// These tests run the real main on a simulated machine.
import server/scenarios { CommandResult, run_command, write_file }
import ./helpers { group, readme_shows }

const short_example: Str = embed "../example/short.txt"
const example: Str = embed "../example/book.txt"
const example_standing: Str = embed "../example/standing.txt"
const example_statement: Str = embed "../example/statement.txt"
const example_collections: Str = embed "../example/collections.txt"

// Runs the scene on a machine that has this text in the file named book.
fn with_book(text: Str, scene: fn()) {
  scenarios.run(main, autostart: false, () => {
    write_file("book", text)
    scene()
  })
}

// The command prints nothing but a mistake on this line of the group's book, whose message begins
// with the reason.
fn expect_mistake(command: Str, entries: Str, line: Int, reason: Str = "") {
  with_book("{group}{entries}", () => {
    ended = run_command(command)
    expect ended.exit_code == 1 and ended.stdout == ""
    expect ended.stderr.starts_with("forest: line {line}: {reason}")
  })
}

// Reports and arguments

test "README.md's first book, command and notice go together" with scenarios {
  command = "standing example/short.txt 2083-05-02"
  expect readme_shows(short_example) and readme_shows("stet build\ntmp/main {command}")
  with_book(short_example, () => {
    ended = run_command(command.replace("example/short.txt", "book"))
    expect ended.exit_code == 0 and readme_shows(ended.stdout)
  })
}

test "the example's standing is printed" with scenarios {
  with_book(example, () => {
    expect run_command("standing book 2083-09-05") == CommandResult { stdout: example_standing }
    expect run_command("check book")
      == CommandResult { stdout: "The book is in order, with 35 entries.\n" }
  })
}

test "a member's statement is printed, and a stranger's exits with 2" with scenarios {
  with_book(example, () => {
    expect run_command("statement book 2083-09-05 Magar")
      == CommandResult { stdout: example_statement }
    expect run_command("statement book 2083-09-05 Rai") == CommandResult {
      exit_code: 2,
      stderr: "forest: no household named Rai had joined by 2083-09-05\n",
    }
  })
}

test "a branch's statement for a day before its division exits with 2" with scenarios {
  with_book("{group}2083-05-02 divide Magar Kanchha\n", () => {
    expect run_command("statement book 2083-05-01 Kanchha") == CommandResult {
      exit_code: 2,
      stderr: "forest: no household named Kanchha had joined by 2083-05-01\n",
    }
  })
}

test "the example's collections are printed" with scenarios {
  with_book(example, () => {
    expect run_command("collections book 2083-08-01 2083-09-05")
      == CommandResult { stdout: example_collections }
  })
}

test "the collections of one day are printed, but a first day after the last exits with 2"
    with scenarios {
  with_book(example, () => {
    expect run_command("collections book 2083-05-01 2083-05-01")
      == CommandResult { stdout: "Collections from 2083-05-01 to 2083-05-01\n" }
    expect run_command("collections book 2083-05-02 2083-05-01") == CommandResult {
      exit_code: 2,
      stderr: "forest: FIRST-DAY is after LAST-DAY (see --help)\n",
    }
  })
}

test "a Devanagari book with CR LF is in order, and each household that joins is an entry"
    with scenarios {
  book = """
    # हाम्रो खाता
    २०८३-०४-०१ worth work १
    २०८३-०४-०१ fee ५००
    २०८३-०४-०१ join थापा मगर गुरुङ

    २०८३-०५-३२ call work all
      present थापा मगर
    २०८३-६-१ pay गुरुङ २५०

    """
  with_book(book.replace("\n", "\r\n"), () => {
    expect run_command("check book")
      == CommandResult { stdout: "The book is in order, with 7 entries.\n" }
  })
}

test "a missing book or a bad date exits with 2" with scenarios {
  with_book(example, () => {
    expect run_command("check x")
      == CommandResult { exit_code: 2, stderr: "forest: \"x\": no such file or folder\n" }
    expect run_command("standing book 2083") == CommandResult {
      exit_code: 2,
      stderr: "forest: DATE isn't a date such as 2083-04-01 (see --help)\n",
    }
  })
}

// Mistakes in entries

test "a mistake anywhere in the book stops the report, and exits with 1" with scenarios {
  with_book("2083-01-01 join ram\n2084-01-01 return ram\n", () => {
    expect run_command("standing book 2083-01-01") == CommandResult {
      exit_code: 1,
      stderr: "forest: line 2: ram can't return, as it hasn't left\n",
    }
  })
}

test "a hardship in the other calendar wipes no duty, and stops the report" with scenarios {
  wiped = """
    2083-04-10 call work all
      present Thapa
    2083-05-01 hardship Magar 2026-08-17 onward approved
    """
  too_long = """
    2083-05-01 hardship Magar 2043-01-01 2123-12-30 approved
    2083-05-01 hardship Thapa 2083-05-01 2124-01-01 pending
    """
  expect_mistake("standing book 2083-05-15", wiped, line: 7)
  expect_mistake("check book", too_long, line: 6)
}

test "a branch may ask for a day whose missed duty it shares, but approving it stops the report"
    with scenarios {
  entries = """
    2083-05-01 call work Magar
    2083-05-01 divide Magar Kanchha
    2083-05-02 hardship Kanchha 2083-05-01 onward pending
    2083-05-03 hardship Kanchha 2083-05-01 onward approved
    """
  reason = "a duty was missed on 2083-05-01 before Kanchha branched off"
  expect_mistake("standing book 2083-04-01", entries, line: 8, reason: reason)
}

test "an ending that no exemption approved above it covers stops the report" with scenarios {
  already_ended = """
    2083-05-01 hardship Magar 2083-05-01 2083-06-30 approved
    2083-05-10 hardship Magar ends 2083-06-30
    2083-05-11 hardship Magar ends 2083-06-14
    2083-05-12 hardship Magar ends 2083-06-15
    """
  not_yet_approved = """
    2083-05-01 hardship Magar 2083-05-01 2083-06-30 pending
    2083-05-10 hardship Magar ends 2083-06-14
    2083-05-12 hardship Magar 2083-05-01 2083-06-30 approved
    """
  too_far = """
    2083-05-01 hardship Magar 2083-05-01 onward approved
    2083-05-10 hardship Magar ends 2124-01-01
    """
  expect_mistake("check book", already_ended, line: 8)
  expect_mistake("check book", not_yet_approved, line: 6)
  expect_mistake("check book", too_far, line: 6)
}

test "a collection with no allowance above it, or a change of unit, stops the report"
    with scenarios {
  no_allowance = """
    2083-04-01 product fodder limit 2
    2083-04-01 allowance fodder 1 bhari day
    2083-05-01 collect Magar fodder 1000000
    2083-05-01 collect Magar firewood 2
    2083-05-01 allowance firewood 4 bhari month
    """
  other_unit = """
    2083-04-01 allowance firewood 4 bhari month
    2083-05-01 allowance firewood any bhari
    2083-06-01 allowance firewood 120 kg month
    """
  command = each("check book", "collections book 2083-04-01 2083-04-01")
  expect_mistake(command, no_allowance, line: 8)
  expect_mistake(command, other_unit, line: 7)
}

// Mistakes on rolls

test "a present line that names nobody is a mistake, on its own line" with scenarios {
  call = "{group}2083-05-02 call work all\n"
  message =
    "present names nobody. The names go before any colon. If nobody came, leave the line out"
  with_book("{call}  present: Thapa Magar\n", () => {
    expect run_command("standing book 2083-05-02")
      == CommandResult { exit_code: 1, stderr: "forest: line 6: {message}\n" }
    write_file("book", "{call}  present Thapa\n  present\n")
    expect run_command("check book")
      == CommandResult { exit_code: 1, stderr: "forest: line 7: {message}\n" }
  })
}

test "the roll of a cancelled call stops the report" with scenarios {
  entries = """
    2083-05-10 call work all
      present Thapa
    # 2083-05-12 call work all
      # Rained off.
      present Magar
    """
  expect_mistake("standing book 2083-05-15", entries, line: 9)
}

test "a second worth under one call is a mistake, even if the two agree" with scenarios {
  entries = """
    2083-05-10 call work all
      worth 2
      present Thapa
      worth 2
    """
  expect_mistake("check book", entries, line: 8)
}

test "an unknown household on a roll is reported at its own line" with scenarios {
  entries = """
    2083-05-02 call work all
      present Thapa
      # The upper hamlet.
      present Magra
      stand-in Thapa for Magar
    """
  with_book("{group}{entries}", () => {
    expect run_command("check book") == CommandResult {
      exit_code: 1,
      stderr: "forest: line 8: no household named Magra has joined\n",
    }
  })
}

test "a mistake on a roll has its own line, below an earlier roll and a join of several"
    with scenarios {
  entries = """
    2083-05-01 call work all
      present Magar Thapa
    2083-05-02 join Gurung Tamang Pariyar
    2083-05-02 call work all
      present Gurung Tamang
      worth 2

      stand-in gurung for Magar
      present Magra
    """
  expect_mistake("check book", entries, line: 12, reason: "Gurung is on the roll twice")
}

// Slips

test "a division into three or more without every share stops the report" with scenarios {
  words = each("Magar 2 Kanchha 1", "Magar into Kanchha and Jetha", "Magar Kanchha Saila")
  entries = """
    2083-05-01 call work Magar
      worth 6
    2083-05-10 divide {words}
    """
  expect_mistake("standing book 2083-06-01", entries, line: 7)
}

test "a visarga typed for the colon stops the report" with scenarios {
  entries = """
    2083-05-01 join दुःखी: नयाँ घरः
    2083-05-10 join कान्छाः नयाँ घर
    """
  expect_mistake("check book", entries, line: 6)
}

test "changing only the limit of a product that is closed or has a season stops the report"
    with scenarios {
  entries = """
    2083-05-01 product firewood limit 1 {each("closed", "season 09-01 11-30")}
    2083-05-02 product fodder limit 2
    2083-05-02 product Firewood limit 2
    """
  expect_mistake("standing book 2083-06-01", entries, line: 7)
}

test "a neighbor put after the colon of extra work stops the report" with scenarios {
  entries = """
    2083-05-02 call work all
      present Thapa
    2083-05-03 extra Thapa 1: for Gurung
    2083-05-04 extra Thapa/Sita 1: For magar
    2083-05-05 join Gurung
    """
  expect_mistake("statement book 2083-06-01 Thapa", entries, line: 8)
}

test "a closing or a season put after a product's colon stops the report" with scenarios {
  entries = "2083-05-02 product firewood limit 0: {each("closed", "season 09-01 11-30")}"
  expect_mistake("check book", entries, line: 5)
}

test "entries that only look like slips are printed" with scenarios {
  book = """
    2083-04-01 worth work 1
    2083-04-01 product firewood limit 0
    2083-04-01 join Magar Thapa
    2083-04-01 product fodder limit 2 season 09-01 11-30
    2083-04-01 product timber limit none closed
    2083-05-01 call work Magar Thapa
      worth 6
      present Thapa
    2083-05-10 divide Magar=2 17=1 दुःखी=1: भाइः छुट्टियो
    2083-05-11 extra Thapa 1: For the nursery
    2083-05-12 extra Thapa/Sita 1: for Thapa
    2083-05-13 extra Thapa 1 for 17: for Magar
    2083-05-20 product firewood limit 1: Not closed this year
    2083-05-20 product fodder limit 2 open: Closed on Saturdays
    2083-05-20 product timber limit 1 closed
    """
  notice = """
    Standing at the end of 2083-06-01

    The group's rules
    firewood  open all year  suspended above 1 day owed   Not closed this year
    fodder    open all year  suspended above 2 days owed  Closed on Saturdays
    timber    closed         suspended above 1 day owed

    Who may collect what
    household  balance         firewood   fodder     timber
    Magar      owes 3 days     SUSPENDED  SUSPENDED  SUSPENDED
    Thapa      2 days in hand  yes        yes        closed
    17         owes 0.5 days   yes        yes        closed
    दुःखी       owes 1.5 days   SUSPENDED  yes        SUSPENDED

    How to regain a right
    Magar  firewood  do 2 days of extra work
    Magar  fodder    do 1 day of extra work
    Magar  timber    do 2 days of extra work
    दुःखी   firewood  do 0.5 days of extra work
    दुःखी   timber    do 0.5 days of extra work

    """
  with_book(book, () => {
    expect run_command("standing book 2083-06-01") == CommandResult { stdout: notice }
  })
}

test "a note's word ends only at a space, so one with a comma or a full stop is no slip"
    with scenarios {
  book = """
    2083-04-01 worth work 1
    2083-04-01 product firewood limit 0
    2083-04-01 join Magar Thapa
    2083-05-01 call work Magar
    2083-05-02 extra Thapa 1: for Magar, who is ill
    2083-05-03 product firewood limit 0: Closed.
    """
  notice = """
    Standing at the end of 2083-05-05

    The group's rules
    firewood  open all year  suspended above 0 days owed  Closed.

    Who may collect what
    household  balance        firewood
    Magar      owes 1 day     SUSPENDED
    Thapa      1 day in hand  yes

    How to regain a right
    Magar  firewood  do 1 day of extra work

    """
  with_book(book, () => {
    expect run_command("standing book 2083-05-05") == CommandResult { stdout: notice }
  })
}

test "a slip is reported before a senseless entry above it, and an unreadable line below it"
    with scenarios {
  entries = """
    2083-05-01 leave Gurung
    2083-05-02 product firewood limit 1 closed
    2083-05-03 product firewood limit 2
    2083-05-40 leave Thapa
    """
  expect_mistake("check book", entries, line: 7, reason: "firewood is closed or has a season")
}
