// Says what a locale means, however it's spelled, by applying the aliases and the likely parts.

import ./aliases { Aliases }
import ./likely { Likely }
import ./renamer { Renamer }
import ./rows { Row, TableError, disagree, has_key, pooled, undisputed, without_keys_of }
import ./sides { Side }
import ./swaps { Swaps }
import ./tags { Locale }

// An alias from zh to zh-Hans only gives a language's usual script, and one from zh to zh-CN its
// usual region. A locale that comes by that part in another way is read as if there were no such
// aliases.
pub type Naming {
  usual: Reading,

  // The tables without the usual scripts, or none if they have none. It's for a locale that has a
  // script from its region's row, or keeps one that's swapped.
  regional: Reading?,

  // The tables without either kind, or none if they have no usual regions. It's for a locale that
  // has a region from its script's row.
  plain: Reading?,
}

// Some aliases, and the likely parts under the names that they give.
type Reading { renamer: Renamer, likely: Likely }

pub fn Naming.new(alias_rows: [Row], likely_rows: [Row]) -> Naming fails TableError {
  spec all_swaps = Swaps.new(alias_rows, likely_rows)
  claim if succeeds {
    result.usual.renamer.aliases.holds(alias_rows)
      and identical(result.usual.renamer.swaps, all_swaps)
      and result.usual.likely.holds(current_rows(result.usual.renamer, likely_rows))
  }

  claim if succeeds {
    has_rows(result.regional, all_swaps, likely_rows)
      and has_rows(result.plain, all_swaps, likely_rows)
  }

  claim if Aliases.new(alias_rows) returns aliases {
    if disagree(current_rows(new_renamer(aliases, all_swaps, likely_rows), likely_rows)) {
      fails :conflict(_)
    } else {
      succeeds
    }
  } else {
    fails :conflict(_) or fails :alias_loop(_)
  }

  aliases = Aliases.new(alias_rows)
  swaps = Swaps.new(alias_rows, likely_rows)
  renamer = new_renamer(aliases, swaps, likely_rows)
  usual = Reading { renamer, likely: Likely.new(current_rows(renamer, likely_rows)) }
  var naming = Naming { usual, regional: none, plain: none }
  (no_scripts, no_regions) = (aliases.without_usual_scripts(), aliases.without_usual_regions())
  if no_scripts != aliases {
    naming.regional = other_reading(no_scripts, swaps, likely_rows)
  }

  if no_regions != aliases {
    naming.plain = other_reading(no_regions.without_usual_scripts(), swaps, likely_rows)
  }

  naming
}

// Rows that agree once they have the usual script, as zh-SG and zh-Hans-SG do, are left to it.
fn other_reading(aliases: Aliases, swaps: Swaps, rows: [Row]) -> Reading {
  claim succeeds and has_rows(result, swaps, rows)

  renamer = new_renamer(aliases, swaps, rows)
  Reading { renamer, likely: Likely.new(undisputed(current_rows(renamer, rows))) }
}

spec fn has_rows(other: Reading?, swaps: Swaps, rows: [Row]) -> Bool {
  if other is some(reading) {
    identical(reading.renamer.swaps, swaps)
      and reading.likely.holds(undisputed(current_rows(reading.renamer, rows)))
  }
}

// Whether a script is implied is asked of rows that have kept all of theirs. Otherwise aliases from
// sr-Cyrl to sr and from sr-RS to sr-Latn would rewrite the very row that says sr is in Cyrl.
fn new_renamer(aliases: Aliases, swaps: Swaps, rows: [Row]) -> Renamer {
  claim succeeds and identical(result.aliases, aliases) and identical(result.swaps, swaps)

  draft = Renamer { aliases, swaps, keeping: :written_script }

  // A swapped script is kept either way, so if no other is dropped, the rows aren't needed.
  if aliases.dropping_scripts().all(old_name => swaps.upholds(old_name)) { return draft }
  Renamer { ..draft, keeping: :implied_script(Likely.new(undisputed(current_rows(draft, rows)))) }
}

// Returns the user's rows of likely parts and those that swaps imply. An implied row gives way to a
// key's own row, and outranks one that was for an old name.
fn current_rows(renamer: Renamer, rows: [Row]) -> List<Row> {
  spec given = merged(renamer, rows)
  spec from_swaps = merged(renamer, renamer.swaps.implied)
  claim every row in result {
    given.has(row) or (from_swaps.has(row) and not has_key(rows, row.0))
  }

  claim every row in given {
    result.has(row) or (has_key(from_swaps, row.0) and not has_key(rows, row.0))
  }

  claim every row in undisputed(from_swaps) { result.has(row) or has_key(rows, row.0) }

  // An implied row is never a reason to refuse the tables.
  claim if disagree(result) { disagree(given) }

  implied = without_keys_of(undisputed(merged(renamer, renamer.swaps.implied)), rows)
  rest = without_keys_of(merged(renamer, rows), implied)
  prove if disagree(rest) { disagree(given) }
  implied + rest
}

// Two old names may lend their rows to one new name. If one just says more, they don't disagree.
fn merged(renamer: Renamer, rows: [Row]) -> List<Row> { pooled(renamed(renamer, rows), rows) }

// A row of likely parts stays under its own key, since an alias from en to en-US leaves en-GB in
// need of the row for en. It also counts for the key's new names, unless they have their own rows.
fn renamed(renamer: Renamer, rows: [Row]) -> List<Row> {
  spec without_usual = renamer.aliases.without_usual_scripts().without_usual_regions()
  claim every row in rows { result.has((row.0, renamed_guess(renamer, row))) }
  claim every row in rows {
    every lent in copies(renamer, without_usual, row) { has_key(rows, lent.0) or result.has(lent) }
  }

  claim every (name, guess) in result {
    any row in rows {
      (name == row.0 and guess == renamed_guess(renamer, row))
        or (copies(renamer, without_usual, row).has((name, guess)) and not has_key(rows, name))
    }
  }

  keys = Set.of(rows.map(row => row.0))
  others = renamer.aliases.without_usual_scripts().without_usual_regions()
  var filed = List<Row>()
  for at, row in rows {
    // Each row so far is under its new names. Without this, the proof needs the longer search.
    invariant every done in rows[..at] {
      every lent in copies(renamer, others, done) { keys.has(lent.0) or filed.has(lent) }
    }

    filed.push((row.0, renamed_guess(renamer, row)))
    for lent in copies(renamer, others, row) {
      if not keys.has(lent.0) { filed.push(lent) }
    }
  }

  filed
}

// Returns a row under each new name of its key. A key with every part leaves nothing to guess, so
// its row says nothing about a shorter new name. Nor does a row follow a usual script or region to
// such a key, where it could only clash with another.
fn copies(renamer: Renamer, without_usual: Aliases, row: Row) -> List<Row> {
  names = renamer.aliases.names(row.0)
  if row.0.is_whole() or names.size == 1 { return [] }

  guess = lent_guess(renamer, row)
  partial = until_overruled(names, guess).filter(name => not name.is_whole())
  Set.of(until_overruled(without_usual.names(row.0), guess) + partial)
    .into_list()
    .filter(name => name != row.0)
    .map(name => {
      // A row for zh-Hant doesn't guess a script, though it implies one to a name that has none.
      has_script = row.0.script is not none and name.script is not none
      (name, if has_script { Locale { ..guess, script: none } } else { guess })
    })
}

// A row doesn't follow a name with every part to one that contradicts it, or any further. So one
// that puts zh-MO in Hant doesn't go on from zh-Hans-MO to zh-Hans.
fn until_overruled(names: [Locale], guess: Locale) -> [Locale] {
  for at in 1..names.size {
    (name, said) = (Locale { ..names[at], language: none }, Locale { ..guess, language: none })
    if names[at - 1].is_whole() and name.filled_from(said) != said.filled_from(name) {
      return names[..at]
    }
  }

  names
}

// An alias may rename the parts that a row guesses, but can't take them away. One from zh-Hant to
// zh-TW would otherwise erase the very row that says zh-TW is in Hant.
fn renamed_guess(renamer: Renamer, row: Row) -> Locale {
  claim row.1.script is none or result.script is not none
  claim row.1.region is none or row.0.region is not none or result.region is not none

  (key, guess) = row
  name = renamer.current(renamer.aliases.names(guess))

  // A region that's also in the key isn't a guess.
  guessed_region = if key.region is none { guess.region } else { none }
  Locale { ..name, script: name.script else guess.script, region: name.region else guessed_region }
}

// Returns what a row says of its key's new names. One for zh-HK doesn't guess a region, so it says
// nothing of zh-Hant's, whatever region the aliases give its guess.
fn lent_guess(renamer: Renamer, row: Row) -> Locale {
  guess = renamed_guess(renamer, row)
  region = row.0.region else return guess
  if (row.1.region else region) == region { Locale { ..guess, region: none } } else { guess }
}

// What a locale means, under its current name.
pub data Forms {
  // This has every part that can be guessed.
  full: Locale,

  // The spelling by which parents and distances know it. Its script is written out, so zh-TW and
  // zh-Hant-TW are one locale. Its region isn't guessed, so en stays more general than en-US.
  canonical: Locale,
}

fn Reading.names(self, locale: Locale) -> List<Locale> { @renamer.aliases.names(locale) }

fn Reading.forms(self, names: [Locale]) -> Forms {
  current = @renamer.current(names)
  full = @likely.fill(current)
  Forms { full, canonical: Locale { ..full, region: current.region } }
}

// Takes a locale's names in the plain reading. Says whether it has a script and no region, and a
// row for its language and script gives one in place of a usual region. The language may be
// guessed, but the script only if it's the one that was written.
fn Naming.has_own_region(self, plain: Reading, names: [Locale]) -> Bool {
  current = plain.renamer.current(names)
  script = current.script else names[0].script
  if script is none or current.region is not none { return false }

  is_complete = current.language is not none and current.script is not none
  home = if is_complete { current } else { Locale { ..plain.likely.fill(current), region: none } }
  home.script == script
    and (plain.likely.has_main_region(home)
      or (home != current and plain.likely.has_main_region(Locale { ..current, script })))
    and (names + [home]).any(name => @usual.renamer.aliases.has_usual_region(name.language))
}

// Returns the names that a locale goes by, and its forms, in the reading that it calls for.
fn Naming.read_locale(self, locale: Locale) -> (List<Locale>, Forms) {
  // The other readings have fewer aliases, so they don't rename a locale that this one doesn't.
  names = @usual.names(locale)
  is_renamed = names.size > 1
  if @plain is some(plain) and (is_renamed or locale.language is none) {
    plain_names = plain.names(locale)
    if @has_own_region(plain, plain_names) { return (plain_names, plain.forms(plain_names)) }
  }

  usual = @usual.forms(names)
  regional = @regional else return (names, usual)
  own_names = if is_renamed { regional.names(locale) } else { names }
  own = regional.forms(own_names)
  if regional.likely.regional_script(own.canonical) is not none
      or regional.renamer.has_swapped_script(own_names) {
    return (own_names, own)
  }

  // A region's row still counts if an alias has dropped that region, as from zh-HK to zh-Hant.
  if usual.full.script == own.full.script { return (names, usual) }
  by_rows = own_names.filter_map(name => regional.likely.regional_script(name))
  if by_rows.is_empty() or usual.full.script == by_rows[0] { return (names, usual) }

  // Where it can, the locale stays the same as its new name, which may be given a usual region.
  as_new_name = @usual.forms(@usual.names(regional.renamer.current(own_names)))
  (own_names, if as_new_name.full.script == own.full.script { as_new_name } else { own })
}

pub fn Naming.forms(self, locale: Locale) -> Forms {
  claim result.canonical == Locale { ..result.full, region: result.canonical.region }

  @read_locale(locale).1
}

pub fn Naming.fill_out(self, locale: Locale) -> Locale { @forms(locale).full }

pub fn Naming.canonical(self, locale: Locale) -> Locale { @forms(locale).canonical }

// Reads one side of a row of parents or distances. A region that an alias only added is left out,
// so with an alias from es to es-ES, a row for es still covers es-MX.
pub fn Naming.row_side(self, written: Locale) -> Side {
  // No alias turns a side that names a region into one for every region.
  claim written.region is none or (result.locale.region else result.dropped_region) is not none

  (names, forms) = @read_locale(written)
  exact = forms.canonical
  if written.region is none {
    general = Locale { ..exact, region: none }
    Side { locale: if names.any(name => general.patterns().has(name)) { general } else { exact } }
  } else if exact.region is none {
    Side {
      locale: exact,
      dropped_region: names.last_where(name => name.region is not none)?.region,
    }
  } else {
    Side { locale: exact }
  }
}
