// Guesses the parts that a locale leaves out.

import ./rows { Row, TableError, disagree, index_rows, is_index_of }
import ./tags { Locale, Subtag, undetermined }

pub type Likely { rows: Map<Locale, Locale> }

pub fn Likely.new(rows: [Row]) -> Likely fails TableError {
  claim if succeeds { result.holds(rows) }
  claim if disagree(rows) { fails :conflict(_) } else { succeeds }

  Likely { rows: index_rows("likely", rows) }
}

// Adds whatever missing parts the table knows. "und" alone stays as it is, since a guess from
// nothing would outrank the languages that a person did name.
pub fn Likely.fill(self, locale: Locale) -> Locale {
  // What a person has said is never overruled.
  claim locale.language is none or result.language == locale.language
  claim locale.script is none or result.script == locale.script
  claim locale.region is none or result.region == locale.region

  // No gap is left that a row for the result could fill.
  claim result == undetermined or every key, guess in @rows {
    if is_for(key, result) { adds_nothing(guess, result) }
  }

  claim (result == undetermined) == (locale == undetermined)

  if locale == undetermined { return locale }

  // A row may give only some of the parts, and those may lead to another row. Each adds at least
  // one of the two that can be missing.
  @fill_once(@fill_once(locale))
}

// Returns the script that a row for just this locale's language and region gives.
pub fn Likely.regional_script(self, locale: Locale) -> Subtag? {
  if locale.region is none { none } else { @rows.get(Locale { ..locale, script: none })?.script }
}

// Whether a row for just this locale gives a region.
pub fn Likely.has_main_region(self, locale: Locale) -> Bool {
  @rows.get(locale)?.region is not none
}

// Applies the most specific row that adds anything.
fn Likely.fill_once(self, locale: Locale) -> Locale {
  if locale.is_whole() { return locale }

  keys = locale.patterns()
  for at, key in keys {
    if keys[..at].has(key) { continue }
    guess = @rows.get(key) else continue
    fuller = locale.filled_from(guess)
    if fuller != locale { return fuller }
  }

  locale
}

pub spec fn Likely.holds(self, rows: [Row]) -> Bool { is_index_of(@rows, rows) }

spec fn is_for(key: Locale, locale: Locale) -> Bool {
  key.language == locale.language
    and (key.script is none or key.script == locale.script)
    and (key.region is none or key.region == locale.region)
}

spec fn adds_nothing(guess: Locale, locale: Locale) -> Bool {
  (guess.language is none or locale.language is not none)
    and (guess.script is none or locale.script is not none)
    and (guess.region is none or locale.region is not none)
}
