// What a book's entries mean, worked out from the entries alone, with no register. The claims use
// it to say what a register has to hold. None of this runs.
//
// Throughout, `past` is the entries that have taken effect so far.
import ./amounts { Amount, Fee }
import ./entries { Duty, Entry, Product }

pub spec data Rules { fee: Fee?, worths: SpecMap<Duty, Amount>, products: SpecMap<Text, Product> }

// The latest entry about each rule is the one in force.
pub spec fn rules_in(past: [Entry]) -> Rules {
  entry = past.last() else return Rules {
    fee: none,
    worths: SpecMap<Duty, Amount>(),
    products: SpecMap<Text, Product>(),
  }

  rules_after(rules_in(past[..past.size - 1]), entry)
}

pub spec fn rules_after(rules: Rules, entry: Entry) -> Rules {
  match entry.event {
    :set_fee(fee) => Rules { ..rules, fee }
    :set_worth(duty, worth) => Rules { ..rules, worths: rules.worths.with_entry(duty, worth) }
    :set_product(name, product) => Rules {
      ..rules,
      products: rules.products.with_entry(name, product),
    }
    else => rules
  }
}
