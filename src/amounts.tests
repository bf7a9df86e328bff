expect read_days("2") == 4 and read_days("0.5") == 1 and read_days("१.५") == 3
expect read_days("1000") == 2000

test "days are whole or half, and within range" {
  expect read_days(each("", "0.25", "-1", "1000.5", "one", "99999999999999999999")) is none
}

test "days read back as they are printed" (amount: Amount) {
  expect read_days(days_number(amount)) == amount
}

expect days_number(-1) == "-0.5" and days_text(2) == "1 day" and days_text(3) == "1.5 days"
expect read_whole("२०८३") == 2083 and read_whole("-1") is none
expect read_rupees("३७.५०") == 37.50 and read_rupees("1.005") is none
expect rupees_text(500) == "Rs 500" and rupees_text(37.5) == "Rs 37.50"

expect days_bought(750, 500) == 3 and days_bought(37.5, 75) == 1

test "a payment has to be for whole half days" {
  expect days_bought(each(0, -250, 300, 250.01, 500_250), 500) is none
}

test "the price of some days buys just those days" (half_days: Amount, fee: Fee) {
  if half_days > 0 { expect days_bought(price(half_days, fee), fee) == half_days }
}

test "a price reads back as it is printed" (half_days: Amount, fee: Fee) {
  rupees = price(half_days, fee)
  expect read_rupees(rupees_text(rupees).trim_prefix("Rs ")) == rupees
}
