import /src/amounts { days_text }
import /src/calendar { Date, Period }
import /src/notation { read_book }
import /src/rights { right_to }

const text = """
  2083-04-01 worth work 1
  2083-04-01 product firewood limit 0
  2083-04-01 allowance firewood 4 bhari month
  2083-04-01 join Magar Thapa
  2083-05-02 call work all
    present Thapa
  2083-05-03 collect Magar firewood 1
  """

fn main() {
  book = read_book(text)
  date = Date.parse("2083-05-03") else panic("that is a date")
  register = book.register_on(date)
  right = right_to(register.products["firewood"], register.households["Magar"], date)
  if right is :suspended(half_days) { Console.print("Magar has to settle {days_text(half_days)}") }

  // A product with no cap has nothing in this map.
  if book.left_on(date, register).get(("Magar", "firewood")) is some(left) {
    Console.print("Then it may collect {left.quantity} {left.unit}")
  }

  for judged in book.collections_in(Period { first: date, last: date }) {
    if judged.verdict != :allowed { Console.print("{judged.collection.name} broke the rules") }
  }
}
