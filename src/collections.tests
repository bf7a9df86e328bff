import ./helpers { date, group }
import ./notation { read_book }

fn report_of(book: Str, first: Str, last: Str) -> Text {
  collections(read_book(book), date(first), date(last))
}

test "the report covers just its days, with the verdicts that the whole book gives" {
  book = """
    2083-04-01 worth work 2
    2083-04-01 product firewood limit 1 season 09-01 11-30
    2083-04-01 product fodder limit none
    2083-04-01 product timber limit 0
    2083-04-01 allowance fodder any bhari
    2083-04-01 allowance firewood 4 bhari month
    2083-04-01 allowance timber 20 cft year 04-01
    2083-04-01 join Thapa Gurung Magar Tamang
    2083-08-10 call work Gurung Magar Tamang
    2083-08-11 leave Tamang
    2083-08-19 collect Thapa fodder 9
    2083-08-20 collect Thapa fodder 2
    2083-08-20 collect Tamang firewood 1
    2083-08-21 collect Gurung firewood 1
    2083-08-21 collect Magar firewood 1
    2083-08-22 extra Gurung 2
    2083-09-01 collect Magar firewood 4
    2083-09-02 collect Magar firewood 2: Funeral
    2083-09-03 collect Thapa firewood 5
    2083-09-20 hardship Magar 2083-08-01 2083-08-30 approved
    """
  expect report_of(book, "2083-08-20", "2083-09-02") == """
    Collections from 2083-08-20 to 2083-09-02

    Totals
    firewood  9 bhari
    fodder    2 bhari

    Not allowed
    2083-08-20  Tamang  firewood  1 bhari  away
    2083-08-21  Gurung  firewood  1 bhari  suspended
    2083-08-21  Magar   firewood  1 bhari  closed
    2083-09-02  Magar   firewood  2 bhari  over by 2 bhari

    """
}

test "a new allowance counts all the collections and divisions of its own period" {
  book = """
    2083-04-01 product timber limit none
    2083-04-01 allowance timber 10 cft month
    2083-04-01 join Magar
    2083-12-05 collect Magar timber 8
    2084-01-05 divide Magar Kanchha
    2084-02-05 collect Kanchha timber 8
    2084-03-01 allowance timber 20 cft year 04-01
    2084-03-32 collect Magar timber 6
    2084-04-01 collect Magar timber 20
    2084-04-01 collect Kanchha timber 20
    """
  expect report_of(book, "2084-03-01", "2084-04-01") == """
    Collections from 2084-03-01 to 2084-04-01

    Totals
    timber  46 cft

    Not allowed
    2084-03-32  Magar  timber  6 cft  over by 2 cft

    """
}

const missed = """
  {group}2083-04-01 allowance firewood 4 bhari month
  2083-05-01 call work all
  2083-05-02 collect Magar firewood 2

  """

const totals = "Collections from 2083-05-02 to 2083-05-02\n\nTotals\nfirewood  2 bhari\n"

test "later work, payments and rules change no verdict, even on the same day" {
  later = each(
    "extra Magar 1",
    "pay Magar 500",
    "product firewood limit none",
    "allowance firewood any bhari",
    "leave Magar",
    "hardship Magar 2083-05-01 2083-05-01 pending",
  )
  expect report_of("{missed}2083-05-02 {later}", "2083-05-02", "2083-05-02")
    == "{totals}\nNot allowed\n2083-05-02  Magar  firewood  2 bhari  suspended\n"
}

test "a late approval changes a verdict, and empty sections are left out" {
  book = "{missed}2084-01-01 hardship Magar 2083-05-01 2083-05-01 approved"
  expect report_of(book, "2083-05-02", "2083-05-02") == totals
  expect report_of(each(book, ""), "2083-05-03", "2099-01-01")
    == "Collections from 2083-05-03 to 2099-01-01\n"
}
