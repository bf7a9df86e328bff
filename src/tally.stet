// What each family has collected in a period, and so what is left of its allowance.
import ./calendar { Cycle, Date }
import ./entries { Allowance, Entry }

// What a household may still collect of a product that has a cap.
pub data Left { quantity: Size, unit: Text, is_shared: Bool }

// A new allowance may have another period, in which other collections and divisions count. So each
// period that a product has had keeps a tally, which catches up with the book when it's asked.
// Going back and forth between them then reads no entry again.
pub type Tallies { by_rule: Map<(Text, Cycle), Tally> = Map() }

pub fn Tallies.new() -> Tallies { Tallies {} }

// Returns what a household has left on this day, after the book's first entries, or none if there's
// no cap. Each call has to be for the same book, and for no fewer entries than the one before.
internal fn Tallies.left(
  edit self,
  entries: [Entry],
  count: Size,
  date: Date,
  name: Str,
  product: Str,
  allowance: Allowance,
) -> Left? {
  cap = try allowance.cap
  start = cap.cycle.start(date)
  rule: (Text, Cycle) = (product, cap.cycle)
  if @by_rule.get(rule)?.start != start {
    @by_rule[rule] = Tally.new(entries[..count], product, start)
  }

  edit tally = @by_rule[rule]
  tally.catch_up(entries, count)
  collected = tally.collected.get(tally.family_of(name)) else 0
  Left {
    quantity: max(cap.quantity - collected, 0),
    unit: allowance.unit,
    is_shared: tally.families.has(name),
  }
}

// One product's collections in one period. A family goes by the name of the household that it all
// came from in that period.
type Tally {
  product: Text,
  start: Date,
  counted: Size,                       // How many of the book's entries it has passed.
  families: Map<Text, Text> = Map(),   // For each household that a division has linked to another.
  collected: Map<Text, Size> = Map(),  // By family.
}

fn Tally.new(past: [Entry], product: Str, start: Date) -> Tally {
  Tally { product, start, counted: past.partition_point(entry => entry.date < start) }
}

fn Tally.family_of(self, name: Str) -> Text { @families.get(name) else name }

fn Tally.catch_up(edit self, entries: [Entry], count: Size) {
  while @counted < count {
    @add(entries[@counted])
    @counted += 1
  }
}

fn Tally.add(edit self, entry: Entry) {
  if entry.event is :divide(division) {
    family = @family_of(division.original.name)
    @families[division.original.name] = family
    for branch in division.branches { @families[branch.name] = family }
  } else if entry.event is :collect(collection) and collection.product == @product {
    @collected.get_or_insert(@family_of(collection.name), 0) += collection.quantity
  }
}
