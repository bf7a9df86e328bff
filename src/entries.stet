// What the secretary enters in the group's book. Households are named by exact text.
import ./amounts { Amount, Fee, Quantity, Rupees }
import ./calendar { Cycle, Date, Period, Season }
import ./shares { Weight }

pub data Entry { date: Date, event: Event, note: Text = "" }

pub type Event =
  | set_worth(Duty, Amount)  // What a duty counts for, from now on.
  | set_fee(Fee?)            // What settles a day from now on, or none if only work does.
  | set_product(Text, Product)
  | set_allowance(product: Text, Allowance)
  | join(Text)
  | leave(Text)
  | come_back(Text)
  | divide(Division)
  | call(Call)
  | extra_work(Turn, Amount)
  | pay(Text, Rupees)
  | hardship(Hardship)
  | end_exemption(name: Text, last: Date)  // With the last exempt day.
  | collect(Collection)

// The group's rule for something that members collect, such as firewood.
pub data Product {
  limit: Amount?,  // The most that a household may owe and still collect, if there's a limit.
  season: Season = :all_year,
  note: Text = "",  // Any other terms, in the group's own words.
}

// How much of a product each household may collect. With no cap, it may take any amount.
pub data Allowance { unit: Text, cap: Cap? }
pub data Cap { quantity: Quantity, cycle: Cycle }

// What a household took from the forest, whether or not it was allowed to.
pub data Collection { name: Text, product: Text, quantity: Quantity }

// The original household carries on under its own name, and new ones branch off from it.
pub data Division { original: Share, branches: List<Share> }
pub data Share { name: Text, weight: Weight = 1 }

// A household's request to be exempt from its duties. Only one that is approved has any effect.
pub data Hardship { name: Text, period: Period, decision: Decision }
pub type Decision = approved | pending | declined

// What an approved hardship grants, with the index of its entry in the book. Each household has
// a copy, which is shortened when it's ended for that household.
pub data Exemption { period: Period, approved_at: Size }
pub data Approval { name: Text, exemption: Exemption }

pub type Duty = work | patrol | meeting

// A work day, a patrol or a meeting, with the roll of those who came.
pub data Call {
  duty: Duty,
  called: Called,
  worth: Amount? = none,  // For a call that is longer or shorter than the rule says.
  roll: List<Turn> = [],
}

pub type Called = everyone | only(Set<Text>)

pub fn Called.includes(self, name: Str) -> Bool {
  match self {
    :everyone => true
    :only(names) => names.has(name)
  }
}

// Someone's attendance, and the one household that it counts for: a neighbor, for a stand-in.
pub data Turn { worker: Worker, credited: Text }

// The person only has to be named when a household sends more than one.
pub data Worker { household: Text, person: Text? = none }

pub Worker is Shown {
  fn text(self) -> Text {
    if @person is some(person) { "{@household}/{person}" } else { @household }
  }
}

pub fn Turn.is_stand_in(self) -> Bool { @credited != @worker.household }
