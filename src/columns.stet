// Where each cell is in a row of the list. A list may have other columns too, in any order.
import unicode
import ./problem { Problem }

// `count` includes those other columns.
pub data Columns { time: Size, donor: Size, amount: Size, cause: Size, count: Size }

pub fn Columns.of(headings: [Text]) -> Columns {
  names = headings.map(name => unicode.name_key(name))
  Columns {
    time: find_column(names, "time"),
    donor: find_column(names, "donor"),
    amount: find_column(names, "amount"),
    cause: find_column(names, "cause"),
    count: names.size,
  }
}

fn find_column(names: [Text], wanted: Str) -> Size {
  if names.count(name => name == wanted) == 1
      and names.find_where(name => name == wanted) is some(at) {
    return at
  }

  fail Problem { message: "its first row needs one column called {wanted}" }
}
