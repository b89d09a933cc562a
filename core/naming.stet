// Says what a locale means, however it's spelled, by applying the aliases and the likely parts.

import ./aliases { Aliases }
import ./likely { Likely }
import ./rows { Row, TableError, disagree }
import ./tags { Locale }

pub type Naming { aliases: Aliases, likely: Likely }

pub fn Naming.new(alias_rows: [Row], likely_rows: [Row]) -> Naming fails TableError {
  claim if succeeds {
    result.aliases.holds(alias_rows) and result.likely.holds(renamed(result.aliases, likely_rows))
  }

  claim if Aliases.new(alias_rows) returns aliases {
    if disagree(renamed(aliases, likely_rows)) { fails :conflict(_) } else { succeeds }
  } else {
    fails :conflict(_) or fails :alias_loop(_)
  }

  aliases = Aliases.new(alias_rows)
  current_rows = renamed(aliases, likely_rows)
  Naming { aliases, likely: Likely.new(current_rows) }
}

// A row of likely parts stays under its own key, since an alias from en to en-US leaves en-GB in
// need of the row for en. It also counts for the key's new names, unless they have their own rows.
fn renamed(aliases: Aliases, rows: [Row]) -> List<Row> {
  claim every row in rows {
    every name in aliases.names(row.0) {
      if name == row.0 or not has_key(rows, name) { result.has((name, aliases.resolve(row.1))) }
    }
  }

  claim every (name, guess) in result {
    any row in rows {
      aliases.names(row.0).has(name)
        and (name == row.0 or not has_key(rows, name))
        and guess == aliases.resolve(row.1)
    }
  }

  keys = Set.of(rows.map(row => row.0))
  var current_rows = List<Row>()
  for (key, guess) in rows {
    for name in aliases.names(key) {
      if name == key or not keys.has(name) { current_rows.push((name, aliases.resolve(guess))) }
    }
  }

  current_rows
}

spec fn has_key(rows: [Row], key: Locale) -> Bool {
  any row in rows { row.0 == key }
}

// Returns the locale under its current name, with every part that can be guessed.
pub fn Naming.fill_out(self, locale: Locale) -> Locale { @likely.fill(@aliases.resolve(locale)) }

// Returns the spelling by which parents and distances know a locale. Its script is written out, so
// zh-TW and zh-Hant-TW are one locale. Its region isn't guessed, so en stays more general than
// en-US.
pub fn Naming.canonical(self, locale: Locale) -> Locale {
  current = @aliases.resolve(locale)
  Locale { ..@likely.fill(current), region: current.region }
}

// Returns the canonical form of one side of a row of parents or distances. A region that an alias
// only added is left out, so with an alias from es to es-ES, a row for es still covers es-MX.
pub fn Naming.row_side(self, side: Locale) -> Locale {
  exact = @canonical(side)
  general = Locale { ..exact, region: none }
  if @aliases.names(side).any(name => general.patterns().has(name)) { general } else { exact }
}
