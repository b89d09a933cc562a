// What the tables have in common: their rows, and why they can be refused.

import ./tags { Locale }

// A row that leads from its first locale to its second.
pub type Row = (Locale, Locale)

// A loop is listed in order, and ends with the locale that it began with.
pub type TableError =
  | conflict(Conflict)
  | alias_loop(List<Locale>)
  | parent_loop(List<Locale>)
  | bad_script(Text)

// Two rows give different answers for the same key, so keeping either would be a guess.
pub data Conflict { table_name: Text, key: Text }

pub TableError is Shown {
  fn text(self) -> Text {
    match self {
      :conflict(conflict) => "two rows of {conflict.table_name} disagree about {conflict.key}"
      :alias_loop(locales) => "the aliases loop: {with_arrows(locales)}"
      :parent_loop(locales) => "the parents loop: {with_arrows(locales)}"
      :bad_script(side) => "\"{side}\" isn't a script of four ASCII letters"
    }
  }
}

fn with_arrows(locales: [Locale]) -> Text { locales.map(locale => "{locale}").join(" -> ") }

// Indexes rows by their first locale. A row may be repeated, but not contradicted.
pub fn index_rows(table_name: Str, rows: [Row]) -> Map<Locale, Locale> fails TableError {
  claim if succeeds { is_index_of(result, rows) }
  claim if disagree(rows) { fails :conflict(_) } else { succeeds }

  var index = Map<Locale, Locale>()
  for (key, value) in rows {
    if index.get(key) is some(earlier) and earlier != value {
      fail :conflict(Conflict { table_name, key: "{key}" })
    }

    index[key] = value
  }

  index
}

// Returns the rows that no other row contradicts.
pub fn undisputed(rows: [Row]) -> List<Row> {
  claim not disagree(result)
  claim every row: Row {
    result.has(row) == (rows.has(row) and every other in rows { other.0 != row.0 or other == row })
  }

  last = Map.of_pairs(rows)
  without_keys_of(rows, rows.filter(row => last.get(row.0) != row.1))
}

// Returns the rows whose keys aren't among those of the others.
pub fn without_keys_of(rows: [Row], others: [Row]) -> List<Row> {
  claim every row: Row {
    result.has(row) == (rows.has(row) and not has_key(others, row.0))
  }

  keys = Set.of(others.map(row => row.0))
  rows.filter(row => not keys.has(row.0))
}

pub spec fn has_key(rows: [Row], key: Locale) -> Bool {
  any row in rows { row.0 == key }
}

// Whether an index has all of these rows, and no others.
pub spec fn is_index_of(index: Map<Locale, Locale>, rows: [Row]) -> Bool {
  (every row in rows { index.get(row.0) == row.1 })
    and every key, value in index { rows.has((key, value)) }
}

pub spec fn disagree(rows: [Row]) -> Bool {
  any a in rows {
    any b in rows { a.0 == b.0 and a.1 != b.1 }
  }
}
