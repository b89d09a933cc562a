// Moves the rows of likely parts to the names that the aliases give them. A row stays under its own
// key, and is lent to that key's new names.

import ./aliases { Aliases }
import ./renamer { Renamer }
import ./rows { Row, disagree, has_key, undisputed, with_gaps_filled, without_keys_of }
import ./tags { Locale }

// Returns the user's rows of likely parts and those that swaps imply. An implied row gives way to a
// key's own row, and outranks one that was for an old name. Here and below, `without_usual` is the
// renamer's aliases without those that give a language its usual script or region.
pub fn current_rows(renamer: Renamer, without_usual: Aliases, rows: [Row]) -> List<Row> {
  spec given = under_every_name(renamer, without_usual, rows)
  spec from_swaps = under_every_name(renamer, without_usual, renamer.swaps.implied)
  claim every row in result {
    given.has(row) or (from_swaps.has(row) and not has_key(rows, row.0))
  }

  claim every row in given {
    result.has(row) or (has_key(from_swaps, row.0) and not has_key(rows, row.0))
  }

  claim every row in undisputed(from_swaps) { result.has(row) or has_key(rows, row.0) }

  // An implied row is never a reason to refuse the tables.
  claim if disagree(result) { disagree(given) }

  swapped = under_every_name(renamer, without_usual, renamer.swaps.implied)
  implied = without_keys_of(undisputed(swapped), rows)
  rest = without_keys_of(under_every_name(renamer, without_usual, rows), implied)
  prove every row in implied { from_swaps.has(row) and not has_key(rows, row.0) }
  prove every row in given { rest.has(row) or has_key(implied, row.0) }
  implied + rest
}

// Returns the rows under their own keys and their new names. Two old names may lend their rows to
// one new name, and if one just says more, they don't disagree.
fn under_every_name(renamer: Renamer, without_usual: Aliases, rows: [Row]) -> List<Row> {
  with_gaps_filled(own_and_lent_rows(renamer, without_usual, rows), fixed: rows)
}

// A row stays under its own key, since an alias from en to en-US leaves en-GB in need of the row
// for en. It's also lent to the key's new names, unless they have their own rows.
fn own_and_lent_rows(renamer: Renamer, without_usual: Aliases, rows: [Row]) -> List<Row> {
  claim every row in rows { result.has((row.0, renamed_guess(renamer, row))) }
  claim every row in rows {
    every lent in lent_rows(renamer, without_usual, row) {
      has_key(rows, lent.0) or result.has(lent)
    }
  }

  claim every (name, guess) in result {
    any row in rows {
      (name == row.0 and guess == renamed_guess(renamer, row))
        or (lent_rows(renamer, without_usual, row).has((name, guess)) and not has_key(rows, name))
    }
  }

  keys = Set.of(rows.map(row => row.0))
  var filed = List<Row>()
  for at, row in rows {
    // Each row so far is under its new names. Without this, the proof needs the longer search.
    invariant every done in rows[..at] {
      every lent in lent_rows(renamer, without_usual, done) { keys.has(lent.0) or filed.has(lent) }
    }

    filed.push((row.0, renamed_guess(renamer, row)))
    for lent in lent_rows(renamer, without_usual, row) {
      if not keys.has(lent.0) { filed.push(lent) }
    }
  }

  filed
}

// Returns a row under each new name of its key. A key with every part leaves nothing to guess, so
// its row says nothing about a shorter new name. Nor does a row follow a usual script or region to
// such a key, where it could only clash with another.
fn lent_rows(renamer: Renamer, without_usual: Aliases, row: Row) -> List<Row> {
  names = renamer.aliases.names(row.0)
  if row.0.is_whole() or names.size == 1 { return [] }

  guess = lent_guess(renamer, row)
  partial = until_overruled(names, guess).filter(name => not name.is_whole())
  Set.of(until_overruled(without_usual.names(row.0), guess) + partial)
    .into_list()
    .filter(name => name != row.0)
    .map(name => {
      // A row for zh-Hant doesn't guess a script, though it implies one to a name that has none.
      has_script = row.0.script is not none and name.script is not none
      (name, if has_script { Locale { ..guess, script: none } } else { guess })
    })
}

// A row doesn't follow a name with every part to one that contradicts it, or any further. So one
// that puts zh-MO in Hant doesn't go on from zh-Hans-MO to zh-Hans.
fn until_overruled(names: [Locale], guess: Locale) -> [Locale] {
  for at in 1..names.size {
    (name, said) = (Locale { ..names[at], language: none }, Locale { ..guess, language: none })
    if names[at - 1].is_whole() and name.filled_from(said) != said.filled_from(name) {
      return names[..at]
    }
  }

  names
}

// An alias may rename the parts that a row guesses, but can't take them away. One from zh-Hant to
// zh-TW would otherwise erase the very row that says zh-TW is in Hant.
fn renamed_guess(renamer: Renamer, row: Row) -> Locale {
  claim row.1.script is none or result.script is not none
  claim row.1.region is none or row.0.region is not none or result.region is not none

  (key, guess) = row
  name = renamer.current(renamer.aliases.names(guess))

  // A region that's also in the key isn't a guess.
  guessed_region = if key.region is none { guess.region } else { none }
  Locale { ..name, script: name.script else guess.script, region: name.region else guessed_region }
}

// Returns what a row says of its key's new names. One for zh-HK doesn't guess a region, so it says
// nothing of zh-Hant's, whatever region the aliases give its guess.
fn lent_guess(renamer: Renamer, row: Row) -> Locale {
  guess = renamed_guess(renamer, row)
  region = row.0.region else return guess
  if (row.1.region else region) == region { Locale { ..guess, region: none } } else { guess }
}
