// Says what a locale means, however it's spelled, by applying the aliases and the likely parts.

import ./aliases { Aliases }
import ./likely { Likely }
import ./rows { Row, TableError, disagree }
import ./tags { Locale }

pub type Naming { aliases: Aliases, likely: Likely }

pub fn Naming.new(alias_rows: [Row], likely_rows: [Row]) -> Naming fails TableError {
  claim if succeeds {
    result.aliases.holds(alias_rows) and result.likely.holds(renamed(result.aliases, likely_rows))
  }

  claim if Aliases.new(alias_rows) returns aliases {
    if disagree(renamed(aliases, likely_rows)) { fails :conflict(_) } else { succeeds }
  } else {
    fails :conflict(_) or fails :alias_loop(_)
  }

  aliases = Aliases.new(alias_rows)
  current_rows = renamed(aliases, likely_rows)
  Naming { aliases, likely: Likely.new(current_rows) }
}

// A row for an old name counts for the new name, unless that has a row of its own.
fn renamed(aliases: Aliases, rows: [Row]) -> List<Row> {
  claim result.size == rows.size
  claim every at, row in rows {
    name = aliases.resolve(row.0)
    has_own_row = any other in rows { other.0 == name }
    result[at] == (if has_own_row { row.0 } else { name }, aliases.resolve(row.1))
  }

  keys = Set.of(rows.map(row => row.0))
  rows.map(((key, guess)) => {
    name = aliases.resolve(key)
    (if keys.has(name) { key } else { name }, aliases.resolve(guess))
  })
}

// Returns the locale under its current name, with every part that can be guessed.
pub fn Naming.fill_out(self, locale: Locale) -> Locale { @likely.fill(@aliases.resolve(locale)) }

// Returns the spelling by which parents and distances know a locale. Its script is written out, so
// zh-TW and zh-Hant-TW are one locale. Its region isn't guessed, so en stays more general than
// en-US.
pub fn Naming.canonical(self, locale: Locale) -> Locale {
  current = @aliases.resolve(locale)
  Locale { ..@likely.fill(current), region: current.region }
}
