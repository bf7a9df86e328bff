// What is left of each household's allowances on a day.
part of book

// Returns what is left at the end of this day, by household and product, given that day's register.
// A product with no cap is left out.
pub fn Book.left_on(self, date: Date, register: Register) -> Map<(Text, Text), Left> {
  claim @leaves(result, date, register)

  count = @count_up_to(date)
  names = register.households.keys()
  var lefts = List<((Text, Text), Left)>()
  for product, allowance in register.allowances {
    invariant every pair in lefts {
      register.allowances.get(pair.0.1) is some(rule)
        and is_left(pair.1, @entries[..count], date, pair.0.0, pair.0.1, rule)
    }

    invariant every done, rule in register.allowances {
      _rest.has(done) or rule.cap is none or every name in names {
        any pair in lefts { pair.0 == (name, done) }
      }
    }

    cap = allowance.cap else continue
    tally = Tally.up_to(@entries, count, product, cap.cycle.start(date))
    lefts += names.map(name => ((name, product), tally.left(name, cap, allowance.unit)))
  }

  Map.of_pairs(lefts)
}

// Each of the register's households has just what the entries up to that day leave it.
pub spec fn Book.leaves(
  self,
  lefts: Map<(Text, Text), Left>,
  date: Date,
  register: Register,
) -> Bool {
  (every key, _ in lefts { register.allowances.has(key.1) })
    and every name, _ in register.households {
      every product, allowance in register.allowances {
        is_left(lefts.get((name, product)), @up_to(date), date, name, product, allowance)
      }
    }
}
