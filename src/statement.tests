import ./helpers { date }
import ./notation { read_book }

const example: Str = embed "../example/book.txt"

fn statement_of(name: Str, more: Str = "") -> Text {
  statement(read_book(example + more), date("2083-09-05"), name)
}

test "a stand-in shows on both statements, and is settled on one" {
  expect statement_of("Pariyar")
    .contains("2083-05-02  2    2                0     work (Gurung/Sita stood in)")
  expect statement_of("Gurung").contains(
    "2083-05-02  2    2                0     work (Dil came, Gurung/Sita stood in for Pariyar)"
  )
}

test "exemptions, absences from the village and settlements are explained" {
  expect statement_of("Pariyar")
    .contains("2083-07-08                        0     work (exempt): Thinning\n")
  expect statement_of("Tamang")
    .contains("1     left: Working in Pokhara\n2083-09-01                        1     returned\n")
  expect statement_of("Gurung")
    .contains("2083-08-22       1                0     paid Rs 500: Receipt 14\n")
  expect statement_of("Thapa")
    .contains("2083-08-20       1.5              -1.5  extra work: Nursery\n")
  expect statement_of("Magar", "2083-09-05 extra Thapa 1 for Magar")
    .contains("3     extra work by Thapa\n")
  expect statement_of("Magar-Kanchha")
    .contains("2083-08-01                1.5     1.5   divided from Magar:")
}

test "a household is found in any spelling, once it has joined" {
  expect statement_of("THAPA").starts_with("At the end of 2083-09-05, Thapa: 1.5 days in hand\n")
  expect statement_of("Rai", "2083-09-06 join Rai") fails NotAMember { name: "Rai", .. }
}

test "a statement gives the cap wherever it would give the product's note" {
  book = read_book("""
    2083-04-01 product firewood limit none: Dry wood only
    2083-04-01 product fodder limit none
    2083-04-01 product timber limit none closed: Marked trees only
    2083-04-01 allowance firewood 4 bhari month
    2083-04-01 allowance fodder 1 bhari day
    2083-04-01 allowance timber 20 cft year 04-01
    2083-04-01 join Magar
    2083-05-02 divide Magar Kanchha
    2083-05-02 collect Magar firewood 1
    2083-05-02 collect Magar fodder 1
    """)
  expect statement(book, date("2083-05-02"), "Kanchha").ends_with("""
    May collect
    firewood  3 bhari left, shared  4 bhari a month; Dry wood only
    fodder    used up               1 bhari a day
    timber    closed

    """)
}

test "a statement ends with the household's own collections, each judged at its place in the book" {
  book = """
    2083-04-01 worth work 2
    2083-04-01 fee 500
    2083-04-01 product firewood limit 1: Dry wood only
    2083-04-01 allowance firewood 4 bhari month
    2083-04-01 join Thapa Magar
    2083-05-05 collect Magar firewood 1: Permit 14
    2083-05-05 call work Magar
    2083-05-05 collect Magar firewood 1
    2083-05-06 pay Magar 500
    2083-05-07 collect magar Firewood ३: Wedding
    2083-05-07 collect Thapa firewood 1
    2083-05-08 allowance firewood 7 Bhari month
    2083-05-20 collect Magar firewood 1
    """
  expect statement(read_book(book), date("2083-05-10"), "Magar") == """
    At the end of 2083-05-10, Magar: owes 1 day

    History, in days
    date        due  settled  shared  owed  entry
    2083-05-05  2                     2     work (missed)
    2083-05-06       1                1     paid Rs 500

    May collect
    firewood  2 bhari left  7 bhari a month; Dry wood only

    Collected
    2083-05-05  firewood  1 bhari  allowed: Permit 14
    2083-05-05  firewood  1 bhari  suspended
    2083-05-07  firewood  3 bhari  over by 1 bhari: Wedding

    """
}
