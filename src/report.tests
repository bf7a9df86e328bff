import ./helpers { date }
import ./notation { read_book }

const example: Str = embed "../example/book.txt"

fn notice(book: Str, day: Str = "2083-10-01") -> Text { standing(read_book(book), date(day)) }

test "an empty book has a notice" {
  expect notice("")
    == "Standing at the end of 2083-10-01\n\nWho may collect what\nNo household has joined yet.\n"
}

test "doing what the notice says regains the right, and half a day less doesn't" {
  remedy = "Magar          fodder    do 2 days of extra work, or pay Rs 1000"
  expect notice(example).contains(remedy)
  enough = each("extra Magar 2", "pay Magar 1000", "extra Thapa 2 for Magar")
  expect notice("{example}2083-10-01 {enough}")
    .contains("Magar          owes 2 days       SUSPENDED  yes ")
  expect notice("{example}2083-10-01 pay Magar 750")
    .contains("Magar          fodder    do 0.5 days of extra work, or pay Rs 250")
}

test "with no agreed fee, only work is offered" {
  expect notice("{example}2083-10-01 fee none").contains("fodder    do 2 days of extra work\n")
}

test "a household that has left is shown as away, with its balance" {
  expect notice(example, "2083-07-01")
    .contains("Tamang     owes 1 day     away       away       away\n")
}

test "the notice has only the hardships that are current or waiting, without their reasons" {
  expect not notice(example, "2083-06-30").contains("Hardship")
  expect notice(example)
    .ends_with("Hardship\nMagar  2083-08-10 to 2083-08-30  waiting for a decision\n")
}
