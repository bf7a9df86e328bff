// Whether each collection in the book was allowed.
part of book

// A collection, with its verdict as things stood at its place in the book.
pub data Judged { source: Source, collection: Collection, verdict: Verdict }

// Returns the collections of these days, in the book's order.
pub fn Book.collections_in(self, days: Period) -> List<Judged> {
  claim lists_collections(result, @entries, @entries.size, days)

  var replay = Replay.new(@entries), tallies = Tallies.new(), judged = List<Judged>()
  for index, entry in @entries {
    invariant replay.count <= index and replay.follows(@entries)
    invariant lists_collections(judged, @entries, index, days)

    if entry.event is :collect(collection) and days.covers(entry.date) {
      replay.go_up_to(self, index)
      register = replay.register
      Collection { name, product, quantity } = collection
      right = right_to(register.products[product], register.households[name], entry.date)
      left = tallies.left(@entries, index, entry.date, name, product, register.allowances[product])
      verdict = verdict_on(quantity, right, left)
      judged.push(Judged { source: Source { index, date: entry.date }, collection, verdict })
    }
  }

  judged
}

// The list has each collection of those days among the book's first entries, once and in order.
spec fn lists_collections(judged: [Judged], entries: [Entry], count: Int, days: Period) -> Bool {
  (every each in judged {
    each.source.index < count and days.covers(each.source.date) and is_judged_in(entries, each)
  })
    and (every i in 1..judged.size { judged[i - 1].source.index < judged[i].source.index })
    and every at, entry in entries {
      if at < count and entry.event is :collect(_) and days.covers(entry.date) {
        any each in judged { each.source.index == at }
      }
    }
}

// The verdict comes from just the entries above the collection, and the book's approvals.
spec fn is_judged_in(entries: [Entry], judged: Judged) -> Bool {
  Source { index, date } = judged.source
  index < entries.size
    and entries[index].date == date
    and entries[index].event is :collect(collection)
    and collection == judged.collection
    and verdict_in(entries[..index], approvals_in(entries), date, collection) == judged.verdict
}
