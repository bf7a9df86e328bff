import ./entries { Event, Share }
import ./helpers { call_all, date, divide_equally, only, own_turn, turn_for }

fn Register.enter(edit self, take event: Event) {
  @apply(0, Entry { date: date("2083-05-01"), event })
}

// What each household owes, in half days, in the order that they joined.
fn Register.balances(self) -> List<Int> { @households.map((_, household) => household.owed) }

// Work counts for a day, a patrol for two and a meeting for half.
fn village() -> Register {
  var register = Register.new([])
  register.enter(:set_worth(:work, 2))
  register.enter(:set_worth(:patrol, 4))
  register.enter(:set_worth(:meeting, 1))
  for name in ["ram", "hari", "maya"] { register.enter(:join(name)) }
  register
}

fn named_turn(household: Str, person: Str, credited: Str) -> Turn {
  Turn { worker: Worker { household, person }, credited }
}

test "missed work, patrols and meetings add up in one balance" {
  var register = village()
  register.enter(call_all(:work, [own_turn("ram")]))
  register.enter(:call(Call { duty: :patrol, called: only(["hari"]) }))
  register.enter(call_all(:meeting, [own_turn("ram"), own_turn("maya")]))
  expect register.balances() == [0, 7, 2]
}

test "a new worth applies to later calls, and a call can have its own" {
  var register = village()
  register.enter(call_all(:work))
  register.enter(:set_worth(:work, 10))
  register.enter(:call(Call { duty: :work, called: only(["hari"]) }))
  register.enter(:call(Call { duty: :work, called: only(["maya"]), worth: 1 }))
  expect register.balances() == [2, 12, 3]
}

test "a stand-in credits the neighbor, and leaves the worker's own duty undone" {
  var register = village()
  register.enter(call_all(:work, [turn_for("hari", "maya")]))
  expect register.balances() == [2, 2, 0]
}

test "one person's day can't count twice" {
  var register = village()
  first = each(own_turn("hari"), turn_for("hari", "ram"), turn_for("hari", "maya"))
  expect register.enter(call_all(:work, [first, turn_for("hari", "maya")])) fails BadTurn {
    at: 1,
    problem: :counted_twice(_),
  }

  expect register.balances() == [0, 0, 0]
}

test "a household that sends two people can cover itself and a neighbor" {
  var register = village()
  register.enter(call_all(:work, [own_turn("hari"), named_turn("hari", "Sita", "maya")]))
  expect register.balances() == [2, 0, 0]
}

test "work beyond the duty stays in hand, but attendance at a meeting doesn't" {
  var register = village()
  roll: List<Turn> = [own_turn("hari"), named_turn("hari", "Sita", "hari"), own_turn("ram")]
  register.enter(:call(Call { duty: :meeting, called: only(["hari"]), roll }))
  expect register.balances() == [0, 0, 0]
  register.enter(:call(Call { duty: :work, called: only(["hari"]), roll }))
  expect register.balances() == [-2, -2, 0]
}

test "a household that is away isn't called, and returns to what it owed" {
  var register = village()
  register.enter(call_all(:work))
  register.enter(:leave("hari"))
  register.enter(call_all(:work))
  register.enter(:come_back("hari"))
  expect register.balances() == [4, 2, 4]
  register.enter(call_all(:work))
  expect register.balances() == [6, 4, 6]
}

test "entries that make no sense are refused" {
  var register = village()
  register.enter(:leave("hari"))
  expect register.enter(:join("hari")) fails :name_taken("hari")
  expect register.enter(:leave("hari")) fails :away("hari")
  expect register.enter(:come_back("ram")) fails :not_away("ram")
  expect register.enter(:leave("gita")) fails :unknown_household("gita")
  expect register.enter(:call(Call { duty: :patrol, called: only(["hari"]) })) fails :away("hari")
  expect register.enter(call_all(:work, [turn_for("ram", "gita")])) fails BadTurn {
    at: 0,
    problem: :unknown_household("gita"),
  }

  expect register.enter(call_all(:work, [turn_for("gita", "ram")])) fails BadTurn {
    at: 0,
    problem: :unknown_household("gita"),
  }

  expect register.enter(call_all(:meeting, [turn_for("ram", "maya")])) fails BadTurn {
    at: 0,
    problem: :stand_in_at_meeting(_),
  }

  var empty = Register.new([])
  expect empty.enter(call_all(:patrol)) fails :no_worth(:patrol)
}

test "extra work settles days for the worker or for a neighbor, and the rest stays in hand" {
  var register = village()
  register.enter(call_all(:work))
  register.enter(:extra_work(own_turn("ram"), 3))
  register.enter(:extra_work(turn_for("hari", "maya"), 1))
  expect register.balances() == [-1, 2, 1]
  register.enter(call_all(:work))
  expect register.balances() == [1, 4, 3]
  expect register.enter(:extra_work(turn_for("gita", "ram"), 1)) fails :unknown_household("gita")
}

test "a payment settles days at the fee that is agreed when it's paid" {
  var register = village()
  register.enter(call_all(:patrol))
  expect register.enter(:pay("ram", 500)) fails :no_fee
  register.enter(:set_fee(500))
  register.enter(:pay("ram", 750))
  expect register.enter(:pay("hari", 300)) fails :uneven_payment(500)
  register.enter(:set_fee(750))
  register.enter(:leave("hari"))
  register.enter(:pay("hari", 750))
  register.enter(:set_fee(none))
  expect register.enter(:pay("maya", 750)) fails :no_fee
  expect register.balances() == [1, 2, 4]
}

test "a division shares what is owed, and then each household is called by itself" {
  var register = village()
  register.enter(:call(Call { duty: :work, called: only(["ram"]), worth: 9 }))
  register.enter(:divide(Division {
    original: Share { name: "ram", weight: 2 },
    branches: [Share { name: "shyam" }, Share { name: "gita" }],
  }))

  expect register.balances() == [5, 0, 0, 2, 2]
  register.enter(call_all(:work, [own_turn("ram")]))
  expect register.balances() == [5, 2, 2, 4, 4]
}

test "days in hand are shared too, and a branch can divide again" {
  var register = village()
  register.enter(:extra_work(own_turn("ram"), 9))
  register.enter(divide_equally("ram", ["shyam"]))
  register.enter(divide_equally("shyam", ["gita"]))
  expect register.balances() == [-5, 0, 0, -2, -2]
}

test "a branch of a household that is away returns with its share" {
  var register = village()
  register.enter(call_all(:patrol))
  register.enter(:leave("ram"))
  register.enter(divide_equally("ram", ["shyam"]))
  register.enter(:come_back("shyam"))
  register.enter(call_all(:work))
  expect register.balances() == [2, 6, 6, 4]
}

test "a division needs new names and something to share by" {
  var register = village()
  expect register.enter(divide_equally("ram", [])) fails :no_shares
  expect register.enter(:divide(Division {
    original: Share { name: "ram", weight: 0 },
    branches: [Share { name: "shyam", weight: 0 }],
  })) fails :no_shares

  expect register.enter(divide_equally("gita", ["shyam"])) fails :unknown_household("gita")
  expect register.enter(divide_equally("ram", [each("ram", "hari")])) fails :name_taken(_)
  expect register.enter(divide_equally("ram", ["shyam", "shyam"])) fails :name_taken("shyam")
}

test "a new rule for a product replaces the old one" {
  var register = village()
  register.enter(:set_product("firewood", Product { limit: 4 }))
  register.enter(:set_product("fodder", Product { limit: none }))
  register.enter(:set_product("firewood", Product { limit: 0 }))
  expect register.products.map((name, product) => (name, product.limit else -1))
    == [("firewood", 0), ("fodder", -1)]
}
