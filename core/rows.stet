// What the tables have in common: their rows, and why they can be refused.

import ./tags { Locale, undetermined }

// A row that leads from its first locale to its second.
pub type Row = (Locale, Locale)

// A loop is listed in order, and ends with the locale that it began with.
pub type TableError =
  | conflict(Conflict)
  | alias_loop(List<Locale>)
  | parent_loop(List<Locale>)
  | bad_script(Text)

// Two rows give different answers for the same key, so keeping either would be a guess.
pub data Conflict { table_name: Text, key: Text }

pub TableError is Shown {
  fn text(self) -> Text {
    match self {
      :conflict(conflict) => "two rows of {conflict.table_name} disagree about {conflict.key}"
      :alias_loop(locales) => "the aliases loop: {with_arrows(locales)}"
      :parent_loop(locales) => "the parents loop: {with_arrows(locales)}"
      :bad_script(side) => "\"{side}\" isn't a script of four ASCII letters"
    }
  }
}

fn with_arrows(locales: [Locale]) -> Text { locales.map(locale => "{locale}").join(" -> ") }

// Indexes rows by their first locale. A row may be repeated, but not contradicted.
pub fn index_rows(table_name: Str, rows: [Row]) -> Map<Locale, Locale> fails TableError {
  claim if succeeds { is_index_of(result, rows) }
  claim if disagree(rows) { fails :conflict(_) } else { succeeds }

  var index = Map<Locale, Locale>()
  for (key, value) in rows {
    if index.get(key) is some(earlier) and earlier != value {
      fail :conflict(Conflict { table_name, key: "{key}" })
    }

    index[key] = value
  }

  index
}

// Returns the rows that no other row contradicts.
pub fn undisputed(rows: [Row]) -> List<Row> {
  claim not disagree(result)
  claim every row: Row {
    result.has(row) == (rows.has(row) and every other in rows { other.0 != row.0 or other == row })
  }

  last = Map.of_pairs(rows)
  without_keys_of(rows, rows.filter(row => last.get(row.0) != row.1))
}

// Returns the rows whose keys aren't among those of the others.
pub fn without_keys_of(rows: [Row], others: [Row]) -> List<Row> {
  claim every row: Row {
    result.has(row) == (rows.has(row) and not has_key(others, row.0))
  }

  keys = Set.of(others.map(row => row.0))
  rows.filter(row => not keys.has(row.0))
}

// Fills each row's gaps from the others that have its key, unless that's a key of the fixed rows.
pub fn with_gaps_filled(rows: [Row], fixed: [Row]) -> List<Row> {
  claim result.size == rows.size
  claim every at, (key, value) in result {
    key == rows[at].0
      and if has_key(fixed, key) {
        value == rows[at].1
      } else {
        rows[at].1.filled_from(value) == value and is_drawn_from(value, key, rows)
      }
  }

  // Afterward, rows only disagree if they gave different values for one part.
  claim disagree(result) == any a in rows {
    any b in rows {
      a.0 == b.0 and if has_key(fixed, a.0) { a.1 != b.1 } else { contradict(a.1, b.1) }
    }
  }

  loose = without_keys_of(rows, fixed)
  pools = pools_of(loose)
  prove every key, pool in pools { not has_key(fixed, key) and is_drawn_from(pool, key, rows) }
  prove every row in rows {
    has_key(fixed, row.0) or (pools.has(row.0) and pools[row.0].filled_from(row.1) == pools[row.0])
  }

  rows.map(((key, value)) => (key, value.filled_from(pools.get(key) else undetermined)))
}

// Gives each key every part that one of its rows has.
fn pools_of(rows: [Row]) -> Map<Locale, Locale> {
  claim every key, pool in result { has_key(rows, key) and is_drawn_from(pool, key, rows) }
  claim every (key, value) in rows {
    result.has(key) and result[key].filled_from(value) == result[key]
  }

  var pools = Map<Locale, Locale>()
  for (key, value) in rows {
    pools[key] = (pools.get(key) else undetermined).filled_from(value)
  }

  pools
}

spec fn contradict(a: Locale, b: Locale) -> Bool { a.filled_from(b) != b.filled_from(a) }

// Whether each of a value's parts is given by some row with this key.
spec fn is_drawn_from(value: Locale, key: Locale, rows: [Row]) -> Bool {
  (value.language is none or any row in rows { row.0 == key and row.1.language == value.language })
    and (value.script is none or any row in rows { row.0 == key and row.1.script == value.script })
    and (value.region is none or any row in rows { row.0 == key and row.1.region == value.region })
}

pub spec fn has_key(rows: [Row], key: Locale) -> Bool {
  any row in rows { row.0 == key }
}

// Whether an index has all of these rows, and no others.
pub spec fn is_index_of(index: Map<Locale, Locale>, rows: [Row]) -> Bool {
  (every row in rows { index.get(row.0) == row.1 })
    and every key, value in index { rows.has((key, value)) }
}

pub spec fn disagree(rows: [Row]) -> Bool {
  any a in rows {
    any b in rows { a.0 == b.0 and a.1 != b.1 }
  }
}
