// What is left of each household's allowances on a day.
part of book

// Returns what is left at the end of this day, by household and product, given that day's register.
// A product with no cap is left out.
pub fn Book.left_on(self, date: Date, register: Register) -> Map<(Text, Text), Left> {
  claim @leaves(result, date, register)

  count = @count_up_to(date)
  var tallies = Tallies.new(), lefts = Map<(Text, Text), Left>()
  for product, allowance in register.allowances {
    invariant tallies.follows(@entries, count)
    invariant every key, left in lefts {
      register.allowances.get(key.1) is some(rule)
        and is_left(left, @entries[..count], date, key.0, key.1, rule)
    }

    invariant every done, rule in register.allowances {
      _rest.has(done)
        or rule.cap is none
        or every name, _ in register.households { lefts.has((name, done)) }
    }

    spec before = lefts
    for name, _ in register.households {
      invariant tallies.follows(@entries, count)
      invariant every key, left in lefts {
        register.allowances.get(key.1) is some(rule)
          and is_left(left, @entries[..count], date, key.0, key.1, rule)
      }

      invariant every key, _ in before { lefts.has(key) }
      invariant every done, _ in register.households {
        _rest.has(done) or allowance.cap is none or lefts.has((done, product))
      }

      if tallies.left(@entries, count, date, name, product, allowance) is some(left) {
        lefts[(name, product)] = left
      }
    }
  }

  lefts
}

// Each of the register's households has just what the entries up to that day leave it.
pub spec fn Book.leaves(
  self,
  lefts: Map<(Text, Text), Left>,
  date: Date,
  register: Register,
) -> Bool {
  (every key, _ in lefts { register.allowances.has(key.1) })
    and every name, _ in register.households {
      every product, allowance in register.allowances {
        is_left(lefts.get((name, product)), @up_to(date), date, name, product, allowance)
      }
    }
}
