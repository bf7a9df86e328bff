// Refuses a line that leaves something out, where the default is unlikely to be what was meant.
import unicode
import ./entries { Division, Event, Worker }
import ./names { Names, name_key }
import ./problems { Unreadable }

// An event, and what its line left to the default. The event alone doesn't show that.
internal data Written { event: Event, left_out: Omission? = none }

internal type Omission =
  | season    // So the product is open all year.
  | neighbor  // So the extra work is the worker's own.
  | share     // So it's 1, for at least one household of the division.

// What two of the rules need to know of the lines above. A register can't tell them, since it stops
// at the first entry that makes no sense, and a slip below that entry is still reported first.
internal type SlipFinder {
  restricted: Set<Text>,  // The products that are closed or have a season.
  households: Set<Text>,
}

internal fn SlipFinder.new() -> SlipFinder { SlipFinder { restricted: Set(), households: Set() } }

// It has to be given every event of the book, in order.
internal fn SlipFinder.check(edit self, written: Written, note: Str, names: Names) {
  match written.event {
    :set_product(name, product) => {
      if written.left_out == :season {
        refuse_season_in_note(note)
        @refuse_silent_reopening(name)
      }

      if product.season == :all_year {
        @restricted.swap_remove(name)
      } else {
        @restricted.add(name)
      }
    }
    :extra_work(turn, _) if written.left_out == :neighbor =>
      @refuse_neighbor_in_note(turn.worker, note, names)
    :divide(division) => {
      if written.left_out == :share { refuse_many_without_shares(division) }
      for branch in division.branches { @households.add(branch.name) }
    }
    :join(name) => @households.add(name)
    else => {}
  }
}

// Such a note prints like a rule, but the product would be open all year.
fn refuse_season_in_note(note: Str) {
  if unicode.words(note) is [first, ..] and name_key(first) is "closed" | "season" {
    fail Unreadable {
      message: "a note doesn't close a product or give it a season. "
        + "Write season MM-DD MM-DD, closed or open before the colon",
    }
  }
}

// An entry that was only meant to change the limit would also open the product all year.
fn SlipFinder.refuse_silent_reopening(self, product: Str) {
  if @restricted.has(product) {
    fail Unreadable {
      message: "{product} is closed or has a season, "
        + "so write season MM-DD MM-DD, closed or open after its limit",
    }
  }
}

// Such a note says that the work is a neighbor's, but the worker would get the day.
fn SlipFinder.refuse_neighbor_in_note(self, worker: Worker, note: Str, names: Names) {
  if unicode.words(note) is [first, second, ..]
      and name_key(first) == "for"
      and names.find(second) is some(name)
      and @households.has(name)
      and name != worker.household {
    fail Unreadable {
      message: "a note doesn't credit {name}. Write \"for {name}\" before the colon, or reword the note",
    }
  }
}

// Any word may be a name, so only its share tells a third household from a slip.
fn refuse_many_without_shares(division: Division) {
  if division.branches.size > 1 {
    fail Unreadable {
      message: "a division into three or more households has to give every one its share, "
        + "as in divide Magar=1 Kanchha=1 Saila=1",
    }
  }
}
