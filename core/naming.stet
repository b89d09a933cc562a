// Says what a locale means, however it's spelled, by applying the aliases and the likely parts.

import ./aliases { Aliases }
import ./likely { Likely }
import ./rows { Row, TableError, disagree }
import ./tags { Locale }

pub type Naming { aliases: Aliases, likely: Likely }

pub fn Naming.new(alias_rows: [Row], likely_rows: [Row]) -> Naming fails TableError {
  claim if succeeds {
    result.aliases.holds(alias_rows) and result.likely.holds(renamed(result.aliases, likely_rows))
  }

  claim if Aliases.new(alias_rows) returns aliases {
    if disagree(renamed(aliases, likely_rows)) { fails :conflict(_) } else { succeeds }
  } else {
    fails :conflict(_) or fails :alias_loop(_)
  }

  aliases = Aliases.new(alias_rows)
  current_rows = renamed(aliases, likely_rows)
  Naming { aliases, likely: Likely.new(current_rows) }
}

// A row of likely parts stays under its own key, since an alias from en to en-US leaves en-GB in
// need of the row for en. It also counts for the key's new names, unless they have their own rows.
fn renamed(aliases: Aliases, rows: [Row]) -> List<Row> {
  claim every row in rows { result.has((row.0, renamed_guess(aliases, row))) }
  claim every row in rows {
    every name in new_names(aliases, row.0) {
      has_key(rows, name) or result.has((name, renamed_guess(aliases, row)))
    }
  }

  claim every (name, guess) in result {
    any row in rows {
      guess == renamed_guess(aliases, row)
        and (name == row.0 or (new_names(aliases, row.0).has(name) and not has_key(rows, name)))
    }
  }

  keys = Set.of(rows.map(row => row.0))
  var current_rows = List<Row>()
  for row in rows {
    guess = renamed_guess(aliases, row)
    current_rows.push((row.0, guess))
    for name in new_names(aliases, row.0) {
      if not keys.has(name) { current_rows.push((name, guess)) }
    }
  }

  current_rows
}

// A key with every part leaves nothing to guess, so its row says nothing about a shorter new name.
fn new_names(aliases: Aliases, key: Locale) -> List<Locale> {
  is_whole = key.language is not none and key.script is not none and key.region is not none
  if is_whole { [] } else { aliases.names(key).filter(name => name != key) }
}

// An alias may rename the parts that a row guesses, but can't take them away. One from zh-Hant to
// zh-TW would otherwise erase the very row that says zh-TW is in Hant.
fn renamed_guess(aliases: Aliases, row: Row) -> Locale {
  claim row.1.script is none or result.script is not none
  claim row.1.region is none or row.0.region is not none or result.region is not none

  (key, guess) = row
  name = aliases.resolve(guess)

  // A region that's also in the key isn't a guess.
  guessed_region = if key.region is none { guess.region } else { none }
  Locale { ..name, script: name.script else guess.script, region: name.region else guessed_region }
}

spec fn has_key(rows: [Row], key: Locale) -> Bool {
  any row in rows { row.0 == key }
}

// Applies the aliases. One that only respells a script as a region, as from zh-Hant to zh-TW,
// leaves the script in place, or zh-Hant-US would become zh-US and be taken for Simplified.
fn Naming.current(self, locale: Locale) -> Locale {
  name = @aliases.resolve(locale)
  if locale.script is none or name.script is not none { return name }

  respelled = @aliases.resolve(Locale { ..locale, region: none })
  is_implied = respelled.script is none and @likely.fill(respelled).script == locale.script
  if is_implied { Locale { ..name, script: locale.script } } else { name }
}

// Returns the locale under its current name, with every part that can be guessed.
pub fn Naming.fill_out(self, locale: Locale) -> Locale { @likely.fill(@current(locale)) }

// Returns the spelling by which parents and distances know a locale. Its script is written out, so
// zh-TW and zh-Hant-TW are one locale. Its region isn't guessed, so en stays more general than
// en-US.
pub fn Naming.canonical(self, locale: Locale) -> Locale {
  current = @current(locale)
  Locale { ..@likely.fill(current), region: current.region }
}

// Returns the canonical form of one side of a row of parents or distances. A region that an alias
// only added is left out, so with an alias from es to es-ES, a row for es still covers es-MX.
pub fn Naming.row_side(self, side: Locale) -> Locale {
  exact = @canonical(side)
  general = Locale { ..exact, region: none }
  if @aliases.names(side).any(name => general.patterns().has(name)) { general } else { exact }
}
