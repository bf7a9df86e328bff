// These tests run the real main on a simulated machine.
import server/scenarios { CommandResult, run_command, write_file }

const example: Str = embed "../example/book.txt"
const example_standing: Str = embed "../example/standing.txt"
const example_statement: Str = embed "../example/statement.txt"

fn with_example(scene: fn()) {
  scenarios.run(main, autostart: false, () => {
    write_file("book", example)
    scene()
  })
}

test "the example's standing is printed" with scenarios {
  with_example(() => {
    expect run_command("standing book 2083-09-05") == CommandResult { stdout: example_standing }
    expect run_command("check book")
      == CommandResult { stdout: "The book is in order, with 24 entries.\n" }
  })
}

test "a member's statement is printed, and a stranger's exits with 2" with scenarios {
  with_example(() => {
    expect run_command("statement book 2083-09-05 Magar")
      == CommandResult { stdout: example_statement }
    expect run_command("statement book 2083-09-05 Rai") == CommandResult {
      exit_code: 2,
      stderr: "forest: no household named Rai had joined by 2083-09-05\n",
    }
  })
}

test "a mistake anywhere in the book stops the report, and exits with 1" with scenarios {
  with_example(() => {
    write_file("bad", "2083-01-01 join ram\n2084-01-01 return ram\n")
    expect run_command("standing bad 2083-01-01") == CommandResult {
      exit_code: 1,
      stderr: "forest: line 2: ram can't return, as it hasn't left\n",
    }
  })
}

test "a present line that names nobody is a mistake, on its own line" with scenarios {
  call = """
    2083-04-01 worth work 2
    2083-04-01 product firewood limit 1
    2083-04-01 join Thapa Magar
    2083-05-02 call work all

    """
  message =
    "present names nobody. The names go before any colon. If nobody came, leave the line out"
  with_example(() => {
    write_file("colon", "{call}  present: Thapa Magar\n")
    expect run_command("standing colon 2083-05-02")
      == CommandResult { exit_code: 1, stderr: "forest: line 5: {message}\n" }
    write_file("bare", "{call}  present Thapa\n  present\n")
    expect run_command("check bare")
      == CommandResult { exit_code: 1, stderr: "forest: line 6: {message}\n" }
  })
}

test "a missing book or a bad date exits with 2" with scenarios {
  with_example(() => {
    expect run_command("check x")
      == CommandResult { exit_code: 2, stderr: "forest: \"x\": no such file or folder\n" }
    expect run_command("standing book 2083") == CommandResult {
      exit_code: 2,
      stderr: "forest: DATE isn't a date such as 2083-04-01 (see --help)\n",
    }
  })
}
