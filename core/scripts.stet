// Says which scripts a personal chain may mix. Every locale here is filled out.

import ./rows { TableError }
import ./tags { Locale, Subtag, parse_script }

// Each row has the script that someone is given, and one that they may fall back to.
pub type Scripts { rows: Set<(Subtag, Subtag)> }

pub fn Scripts.new(rows: [(Text, Text)]) -> Scripts fails TableError {
  claim if succeeds { result.holds(rows) }
  claim if every row in rows { is_script(row.0) and is_script(row.1) } {
    succeeds
  } else {
    fails :bad_script(_)
  }

  Scripts { rows: Set.of(rows.map(((given, other)) => (read_side(given), read_side(other)))) }
}

fn read_side(side: Str) -> Subtag fails TableError {
  parse_script(side) else fail :bad_script(side)
}

// Whether someone who's given one locale may fall back to another, going by their scripts.
pub fn Scripts.allows(self, given: Locale, other: Locale) -> Bool {
  match (given.script, other.script) {
    (some(from), some(to)) => from == to or @rows.has((from, to))
    (none, none) => given.language is not none and given.language == other.language
    else => false
  }
}

// Whether the table allows just the pairs of locales that the script rule does, given these rows.
pub spec fn Scripts.holds(self, rows: [(Text, Text)]) -> Bool {
  every given: Locale {
    every other: Locale { @allows(given, other) == passes(rows, given, other) }
  }
}

spec fn passes(rows: [(Text, Text)], given: Locale, other: Locale) -> Bool {
  if given.script is none or other.script is none {
    given.script == other.script and given.language is not none and given.language == other.language
  } else {
    given.script == other.script or any row in rows {
      parse_script(row.0) == given.script and parse_script(row.1) == other.script
    }
  }
}

spec fn is_script(side: Str) -> Bool {
  side.size == 4 and every c in side.bytes { c is 'A'..='Z' | 'a'..='z' }
}
