// The committee's report: how much was collected over some days, and what of it wasn't allowed.
import ./amounts { quantity_text }
import ./book { Book, Judged }
import ./calendar { Date, Period }
import ./register { Register }
import ./wording { collection_row, section }

// Both days are included.
pub fn collections(book: Book, first: Date, last: Date) -> Text {
  judged = book.collections_in(Period { first, last })
  register = book.register_on(last)
  "Collections from {first} to {last}\n"
    + section("Totals", total_rows(register, judged))
    + section("Not allowed", not_allowed_rows(register, judged))
}

fn total_rows(register: Register, judged: [Judged]) -> List<List<Text>> {
  var totals = Map<Text, Int>()
  for each in judged {
    totals.get_or_insert(each.collection.product, 0) += each.collection.quantity
  }

  register.products.filter_map((product, _) => {
    total = try totals.get(product)
    [product, quantity_text(total, register.allowances[product].unit)]
  })
}

fn not_allowed_rows(register: Register, judged: [Judged]) -> List<List<Text>> {
  judged.filter_map(each => {
    if each.verdict == :allowed { return none }
    collection_row(register, each, names_household: true)
  })
}
