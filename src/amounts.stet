// Days, rupees and quantities, and how they are read and written.
import unicode

// Duties are counted in half days, so 3 means a day and a half.
pub type HalfDays = Int

// The upper limits are far beyond any real entry, and keep sums and prices from overflowing.
pub const max_days = 1000
pub const max_fee = 1_000_000

// The half days that one entry names.
pub type Amount = Int where 0 <= it <= 2 * max_days

// The whole rupees that settle one day.
pub type Fee = Int where 1 <= it <= max_fee

// How much of a product one entry names, in that product's own unit.
pub const max_quantity = 1_000_000
pub type Quantity = Int where 1 <= it <= max_quantity

pub type Rupees = Decimal(2)
type WrittenDays = Decimal(2)

// The payment is just what these half days cost, at so many rupees a day. Its units are paisa.
pub spec fn is_price_of(payment: Rupees, half_days: Int, fee: Int) -> Bool {
  payment.units * 2 == half_days * fee * 100
}

pub fn price(half_days: HalfDays, fee: Fee) -> Rupees {
  claim is_price_of(result, half_days, fee)

  Rupees.units(half_days * fee * 50)
}

// Returns none unless the payment is the exact price of some half days, so no money goes uncounted.
pub fn days_bought(payment: Rupees, fee: Fee) -> Amount? {
  claim if result is some(half_days) { half_days > 0 and is_price_of(payment, half_days, fee) }
  claim every half_days: Amount {
    if half_days > 0 and is_price_of(payment, half_days, fee) { result == half_days }
  }

  half_day = price(1, fee).units
  if payment.units <= 0 or payment.units % half_day != 0 { return none }
  Amount.of(payment.units / half_day)
}

// The price of some days buys just those days, unless they are more than one entry may name.
pub proof fn price_buys_its_days(half_days: HalfDays, fee: Fee) {
  require half_days > 0
  claim days_bought(price(half_days, fee), fee) == Amount.of(half_days)
}

// Replaces the digits of other scripts, such as Devanagari, with 0 to 9.
fn with_ascii_digits(text: Str) -> Text {
  var converted = ""
  for char in text.chars {
    if unicode.digit_value(char) is some(digit) {
      converted.add_int(digit)
    } else {
      converted.push_char(char)
    }
  }

  converted
}

pub fn read_whole(text: Str) -> Int? { Int.of(try with_ascii_digits(text).parse_digits(10)) }

pub fn read_rupees(text: Str) -> Rupees? { Rupees.read(with_ascii_digits(text)) }

// Reads a number of days, such as 2 or 0.5.
pub fn read_days(text: Str) -> Amount? {
  hundredths = (try WrittenDays.read(with_ascii_digits(text))).units
  if hundredths % 50 != 0 { return none }
  Amount.of(hundredths / 50)
}

// Returns a number of days, such as 2 or -0.5.
pub fn days_number(half_days: HalfDays) -> Text {
  sign = if half_days < 0 { "-" } else { "" }
  half = if half_days % 2 == 0 { "" } else { ".5" }
  "{sign}{half_days.abs() / 2}{half}"
}

pub fn days_text(half_days: HalfDays) -> Text {
  if half_days == 2 { "1 day" } else { "{days_number(half_days)} days" }
}

pub fn rupees_text(rupees: Rupees) -> Text { "Rs {rupees.text().trim_suffix(".00")}" }

pub fn quantity_text(quantity: Int, unit: Str) -> Text { "{quantity} {unit}" }
