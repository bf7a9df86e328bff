// What each family has collected in a period, and so what is left of its allowance.
import ./calendar { Cycle, Date }
import ./entries { Allowance, Cap, Entry }
import ./meaning { collected_in, family_in, has_divided, is_in_order, left_in }

// What a household may still collect of a product that has a cap.
pub data Left { quantity: Size, unit: Text, is_shared: Bool }

// This is what the entries so far leave a household on this day.
pub spec fn is_left(
  left: Left?,
  past: [Entry],
  date: Date,
  name: Text,
  product: Text,
  allowance: Allowance,
) -> Bool {
  cap = allowance.cap else return left is none
  left is some(capped)
    and capped.quantity == left_in(past, date, name, product, cap)
    and capped.unit == allowance.unit
    and capped.is_shared == has_divided(past, cap.cycle.start(date), name)
}

// A new allowance may have another period, in which other collections and divisions count. So each
// period that a product has had keeps a tally, which catches up with the book when it's asked.
// Going back and forth between them then reads no entry again.
pub type Tallies { by_rule: Map<(Text, Cycle), Tally> = Map() }

// Every tally is right as far as it has got, which is no further than this.
pub spec fn Tallies.follows(self, entries: [Entry], count: Int) -> Bool {
  every rule, tally in @by_rule {
    tally.product == rule.0 and tally.counted <= count and tally.follows(entries)
  }
}

pub fn Tallies.new() -> Tallies { Tallies {} }

// Returns what a household has left on this day, after the book's first entries, or none if there's
// no cap.
internal fn Tallies.left(
  edit self,
  entries: [Entry],
  count: Size,
  date: Date,
  name: Str,
  product: Str,
  allowance: Allowance,
) -> Left? {
  proved require count <= entries.size, is_in_order(entries), @follows(entries, count)
  proved require count == entries.size or date <= entries[count].date
  claim @follows(entries, count)
  claim is_left(result, entries[..count], date, name, product, allowance)

  cap = try allowance.cap
  start = cap.cycle.start(date)
  rule: (Text, Cycle) = (product, cap.cycle)
  if @by_rule.get(rule)?.start != start {
    @by_rule[rule] = Tally.new(entries, count, product, start)
  }

  edit tally = @by_rule[rule]
  tally.catch_up(entries, count)
  tally.left(name, cap, allowance.unit)
}

// One product's collections in one period. A family goes by the name of the household that it all
// came from in that period.
internal type Tally {
  product: Text,
  start: Date,
  counted: Size,                       // How many of the book's entries it has passed.
  families: Map<Text, Text> = Map(),   // For each household that a division has linked to another.
  collected: Map<Text, Size> = Map(),  // By family.
}

spec fn Tally.follows(self, entries: [Entry]) -> Bool {
  @counted <= entries.size
    and (@counted == entries.size or @start <= entries[@counted].date)
    and every name: Text {
      (@families.get(name) else name) == family_in(entries[..@counted], @start, name)
        and @families.has(name) == has_divided(entries[..@counted], @start, name)
        and (@collected.get(name) else 0)
          == collected_in(entries[..@counted], @start, @product, name)
    }
}

// Skips the entries from before the period.
fn Tally.new(entries: [Entry], count: Size, product: Str, start: Date) -> Tally {
  proved require count <= entries.size, is_in_order(entries)
  proved require count == entries.size or start <= entries[count].date
  claim result.product == product and result.start == start and result.counted <= count
  claim result.follows(entries)

  counted = entries[..count].partition_point(entry => entry.date < start)
  prove every name: Text {
    family_in(entries[..counted], start, name) == name
      and not has_divided(entries[..counted], start, name)
      and collected_in(entries[..counted], start, product, name) == 0
  } by {
    earlier_periods_are_forgotten(entries[..counted], start, product, name)
  }

  Tally { product, start, counted }
}

// Returns the tally of the period that begins on that day, after the book's first entries.
internal fn Tally.up_to(entries: [Entry], count: Size, product: Str, start: Date) -> Tally {
  proved require count <= entries.size, is_in_order(entries)
  proved require count == entries.size or start <= entries[count].date
  claim result.product == product and result.start == start and result.counted == count
  claim result.follows(entries)

  var tally = Tally.new(entries, count, product, start)
  tally.catch_up(entries, count)
  tally
}

internal fn Tally.left(self, name: Str, cap: Cap, unit: Str) -> Left {
  collected = @collected.get(@family_of(name)) else 0
  Left { quantity: max(cap.quantity - collected, 0), unit, is_shared: @families.has(name) }
}

proof fn earlier_periods_are_forgotten(past: [Entry], start: Date, product: Text, name: Text) {
  require is_in_order(past), past.is_empty() or past[past.size - 1].date < start
  claim family_in(past, start, name) == name and not has_divided(past, start, name)
  claim collected_in(past, start, product, name) == 0

  if past.size > 0 {
    earlier_periods_are_forgotten(past[..past.size - 1], start, product, name)
  }
}

fn Tally.family_of(self, name: Str) -> Text { @families.get(name) else name }

fn Tally.catch_up(edit self, entries: [Entry], count: Size) {
  proved require @counted <= count <= entries.size, is_in_order(entries), @follows(entries)
  claim @counted == count and @product == old @product and @start == old @start
  claim @follows(entries)

  while @counted < count { @add_next(entries) }
}

fn Tally.add_next(edit self, entries: [Entry]) {
  proved require @counted < entries.size, is_in_order(entries), @follows(entries)
  claim @counted == old @counted + 1 and @product == old @product and @start == old @start
  claim @follows(entries)

  entry = entries[@counted]
  prove identical(entries[..@counted + 1][..@counted], entries[..@counted])
  @counted += 1
  if entry.event is :divide(division) {
    family = @family_of(division.original.name)
    @families[division.original.name] = family
    for at, branch in division.branches {
      invariant every name: Text {
        @families.get(name)
          == if name == division.original.name
              or division.branches[..at].any(earlier => earlier.name == name) {
                family
              } else {
                (old @families).get(name)
              }
      }

      @families[branch.name] = family
    }
  } else if entry.event is :collect(collection) and collection.product == @product {
    @collected.get_or_insert(@family_of(collection.name), 0) += collection.quantity
  }
}
