// Which hardship requests are waiting for a decision.
part of book

// Returns the hardship requests that are waiting for a decision on this day, in the book's order.
pub fn Book.waiting_on(self, date: Date) -> List<Hardship> {
  claim every request: Hardship {
    result.has(request) == any at in 0..@entries.size { is_waiting(@entries, at, request, date) }
  }

  // Reading upward meets each decision before the requests that it answers.
  var decided = Map<Text, List<Period>>(), waiting = List<Hardship>()
  for at, entry in reverse @entries {
    invariant every request: Hardship {
      (decided.get(request.name) is some(periods)
          and periods.any(period => period.overlaps(request.period)))
        == any below in at..@entries.size { answers(@entries[below], request) }
    }

    invariant every request: Hardship {
      waiting.has(request) == any i in at..@entries.size { is_waiting(@entries, i, request, date) }
    }

    :hardship(hardship) = entry.event else continue
    edit periods = decided.get_or_insert(hardship.name, [])
    if hardship.decision != :pending {
      periods.push(hardship.period)
    } else if entry.date <= date and not periods.any(period => period.overlaps(hardship.period)) {
      waiting.push(hardship)
    }
  }

  waiting.reversed()
}

// This entry is the request, it was made by that day, and no entry below it answers it.
spec fn is_waiting(entries: [Entry], at: Int, request: Hardship, date: Date) -> Bool {
  0 <= at < entries.size
    and entries[at].event == :hardship(request)
    and request.decision == :pending
    and entries[at].date <= date
    and every below in at + 1..entries.size { not answers(entries[below], request) }
}

spec fn answers(entry: Entry, request: Hardship) -> Bool {
  entry.event is :hardship(answer)
    and answer.decision is :approved | :declined
    and answer.name == request.name
    and any day: Date { answer.period.covers(day) and request.period.covers(day) }
}
