// The command, which reads a book and prints one of the library's reports.
import cli
import io
import system
import ./book { Book }
import ./calendar { Date }
import ./collections { collections }
import ./notation
import ./report
import ./statement { NotAMember, statement }

// Works out each household's standing from a community forest group's book.
type Command =
  | check(book: cli.File)  // look for mistakes in the book
  | standing(book: cli.File, date: Date)  // print who may collect what on that day
  | statement(book: cli.File, date: Date, household: Text)  // explain one household's balance
  | collections(book: cli.File, Days)  // print what was collected, and what wasn't allowed

data Days { first: Date, last: Date } where first <= last, "FIRST-DAY is after LAST-DAY"

Command is cli.Cli
Days is cli.Cli { first as "FIRST-DAY", last as "LAST-DAY" }

fn read_book(file: cli.File) -> Book { notation.read_book(io.read_text(file.path())) }

fn output_of(command: Command) -> Text {
  match command {
    :check(file) => {
      count = read_book(file).entries.size
      "The book is in order, with {count.with_noun("entry", "entries")}.\n"
    }
    :standing(file, date) => report.standing(read_book(file), date)
    :statement(file, date, name) => statement(read_book(file), date, name)
    :collections(file, days) => collections(read_book(file), days.first, days.last)
  }
}

fn report_error(exit_code: u8, message: Str) -> u8 {
  io.report(exit_code, "forest: {system.unquoted_line(message)}")
}

fn main() -> u8 {
  command = cli.read<Command>("forest") catch e { return cli.report(e) }
  output = output_of(command) catch e {
    return match e {
      notation.Mistake(mistake) => report_error(1, "{mistake}")
      NotAMember(failure) => report_error(2, "{failure}")
      io.Error(failure) => report_error(2, "{failure}")
    }
  }

  io.with_stdout(print => print(output)) catch e {
    return report_error(3, "the output is incomplete: {e}")
  }

  0
}
