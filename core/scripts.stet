// Says which scripts a personal chain may mix. Every locale here is filled out.

import ./rows { TableError }
import ./tags { Locale, Subtag, parse_script }

// Each row has the script that someone is given, and one that they may fall back to.
pub type Scripts { rows: Set<(Subtag, Subtag)> }

pub fn Scripts.new(rows: [(Text, Text)]) -> Scripts fails TableError {
  Scripts { rows: Set.of(rows.map(((given, other)) => (read_side(given), read_side(other)))) }
}

fn read_side(side: Str) -> Subtag fails TableError {
  parse_script(side) else fail :bad_script(side)
}

// Whether someone who's given one locale may fall back to another, going by their scripts.
pub fn Scripts.allows(self, given: Locale, other: Locale) -> Bool {
  match (given.script, other.script) {
    (some(from), some(to)) => from == to or @rows.has((from, to))
    (none, none) => given.language is not none and given.language == other.language
    else => false
  }
}
