// Says what a locale means, however it's spelled, by applying the aliases and the likely parts.

import ./aliases { Aliases }
import ./lending { current_rows }
import ./likely { Likely }
import ./renamer { Renamer }
import ./rows { Row, TableError, disagree, undisputed }
import ./sides { Side }
import ./swaps { Swaps }
import ./tags { Locale }

// An alias from zh to zh-Hans only gives a language's usual script, and one from zh to zh-CN its
// usual region. A locale that comes by that part in another way is read as if there were no such
// aliases.
pub type Naming {
  usual: Reading,

  // The tables without the usual scripts, or none if they have none. It's for a locale that has a
  // script from its region's row, or keeps one that's swapped.
  regional: Reading?,

  // The tables without either kind, or none if they have no usual regions. It's for a locale that
  // has a region from its script's row.
  plain: Reading?,
}

// Some aliases, and the likely parts under the names that they give.
type Reading { renamer: Renamer, likely: Likely }

pub fn Naming.new(alias_rows: [Row], likely_rows: [Row]) -> Naming fails TableError {
  spec all_swaps = Swaps.new(alias_rows, likely_rows)
  claim if succeeds {
    (full, without_usual) = (result.usual, result.usual.renamer.aliases.without_usual_parts())
    full.renamer.aliases.holds(alias_rows)
      and identical(full.renamer.swaps, all_swaps)
      and full.likely.holds(current_rows(full.renamer, without_usual, likely_rows))
  }

  claim if succeeds {
    without_usual = result.usual.renamer.aliases.without_usual_parts()
    has_rows(result.regional, all_swaps, without_usual, likely_rows)
      and has_rows(result.plain, all_swaps, without_usual, likely_rows)
  }

  claim if Aliases.new(alias_rows) returns aliases {
    without_usual = aliases.without_usual_parts()
    renamer = ReadingMaker { likely_rows, swaps: all_swaps, without_usual }.renamer_for(aliases)
    if disagree(current_rows(renamer, without_usual, likely_rows)) {
      fails :conflict(_)
    } else {
      succeeds
    }
  } else {
    fails :conflict(_) or fails :alias_loop(_)
  }

  aliases = Aliases.new(alias_rows)
  maker = ReadingMaker {
    likely_rows,
    swaps: Swaps.new(alias_rows, likely_rows),
    without_usual: aliases.without_usual_parts(),
  }

  renamer = maker.renamer_for(aliases)
  usual = Reading { renamer, likely: Likely.new(maker.rows_for(renamer)) }
  var naming = Naming { usual, regional: none, plain: none }
  if aliases.gives_usual_scripts() {
    naming.regional = maker.narrower_reading(aliases.without_usual_scripts())
  }

  if aliases.gives_usual_regions() { naming.plain = maker.narrower_reading(maker.without_usual) }

  naming
}

// Makes a reading from some of the aliases. It holds what all the readings share.
type ReadingMaker { likely_rows: [Row], swaps: Swaps, without_usual: Aliases }

fn ReadingMaker.rows_for(self, renamer: Renamer) -> List<Row> {
  current_rows(renamer, @without_usual, @likely_rows)
}

// Whether a script is implied is asked of rows that have kept all of theirs. Otherwise aliases from
// sr-Cyrl to sr and from sr-RS to sr-Latn would rewrite the very row that says sr is in Cyrl.
fn ReadingMaker.renamer_for(self, aliases: Aliases) -> Renamer {
  claim succeeds and identical(result.aliases, aliases) and identical(result.swaps, @swaps)

  draft = Renamer { aliases, swaps: @swaps, keeping: :written_script }

  // A swapped script is kept either way, so if no other is dropped, the rows aren't needed.
  if aliases.dropping_scripts().all(old_name => @swaps.upholds(old_name)) { return draft }
  Renamer { ..draft, keeping: :implied_script(Likely.new(undisputed(@rows_for(draft)))) }
}

// Returns a reading that lacks some of the aliases. It leaves out likely rows that disagree, since
// they may agree once they have the usual script, as zh-SG and zh-Hans-SG do.
fn ReadingMaker.narrower_reading(self, aliases: Aliases) -> Reading {
  claim succeeds and has_rows(result, @swaps, @without_usual, @likely_rows)

  renamer = @renamer_for(aliases)
  Reading { renamer, likely: Likely.new(undisputed(@rows_for(renamer))) }
}

spec fn has_rows(narrower: Reading?, swaps: Swaps, without_usual: Aliases, rows: [Row]) -> Bool {
  if narrower is some(reading) {
    identical(reading.renamer.swaps, swaps)
      and reading.likely.holds(undisputed(current_rows(reading.renamer, without_usual, rows)))
  }
}

// What a locale means, under its current name.
pub data Forms {
  // This has every part that can be guessed.
  full: Locale,

  // The spelling by which parents and distances know it. Its script is written out, so zh-TW and
  // zh-Hant-TW are one locale. Its region isn't guessed, so en stays more general than en-US.
  canonical: Locale,
}

fn Reading.names(self, locale: Locale) -> List<Locale> { @renamer.aliases.names(locale) }

fn Reading.forms(self, names: [Locale]) -> Forms {
  current = @renamer.current(names)
  full = @likely.fill(current)
  Forms { full, canonical: Locale { ..full, region: current.region } }
}

// Takes a locale's names in the plain reading. Says whether it has a script and no region, and a
// row for its language and script gives one in place of a usual region. The language may be
// guessed, but the script only if it's the one that was written.
fn Naming.has_own_region(self, plain: Reading, names: [Locale]) -> Bool {
  current = plain.renamer.current(names)
  script = current.script else names[0].script
  if script is none or current.region is not none { return false }

  is_complete = current.language is not none and current.script is not none
  home = if is_complete { current } else { Locale { ..plain.likely.fill(current), region: none } }
  home.script == script
    and (plain.likely.has_main_region(home)
      or (home != current and plain.likely.has_main_region(Locale { ..current, script })))
    and (names + [home]).any(name => @usual.renamer.aliases.gives_usual_region_to(name.language))
}

// Returns the names that a locale goes by, and its forms, in the reading that it calls for.
fn Naming.read_locale(self, locale: Locale) -> (List<Locale>, Forms) {
  // The other readings have fewer aliases, so they don't rename a locale that this one doesn't.
  names = @usual.names(locale)
  is_renamed = names.size > 1
  if @plain is some(plain) and (is_renamed or locale.language is none) {
    plain_names = plain.names(locale)
    if @has_own_region(plain, plain_names) { return (plain_names, plain.forms(plain_names)) }
  }

  usual = @usual.forms(names)
  regional = @regional else return (names, usual)
  own_names = if is_renamed { regional.names(locale) } else { names }
  own = regional.forms(own_names)
  if regional.likely.regional_script(own.canonical) is not none
      or regional.renamer.has_swapped_script(own_names) {
    return (own_names, own)
  }

  // A region's row still counts if an alias has dropped that region, as from zh-HK to zh-Hant.
  if usual.full.script == own.full.script { return (names, usual) }
  by_rows = own_names.filter_map(name => regional.likely.regional_script(name))
  if by_rows.is_empty() or usual.full.script == by_rows[0] { return (names, usual) }

  // Where it can, the locale stays the same as its new name, which may be given a usual region.
  as_new_name = @usual.forms(@usual.names(regional.renamer.current(own_names)))
  (own_names, if as_new_name.full.script == own.full.script { as_new_name } else { own })
}

pub fn Naming.forms(self, locale: Locale) -> Forms {
  claim result.canonical == Locale { ..result.full, region: result.canonical.region }

  @read_locale(locale).1
}

pub fn Naming.fill_out(self, locale: Locale) -> Locale { @forms(locale).full }

pub fn Naming.canonical(self, locale: Locale) -> Locale { @forms(locale).canonical }

// Reads one side of a row of parents or distances. A region that an alias only added is left out,
// so with an alias from es to es-ES, a row for es still covers es-MX.
pub fn Naming.row_side(self, written: Locale) -> Side {
  // No alias turns a side that names a region into one for every region.
  claim written.region is none or (result.locale.region else result.dropped_region) is not none

  (names, forms) = @read_locale(written)
  exact = forms.canonical
  if written.region is none {
    general = Locale { ..exact, region: none }
    Side { locale: if names.any(name => general.patterns().has(name)) { general } else { exact } }
  } else if exact.region is none {
    Side {
      locale: exact,
      dropped_region: names.last_where(name => name.region is not none)?.region,
    }
  } else {
    Side { locale: exact }
  }
}
