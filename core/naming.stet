// Says what a locale means, however it's spelled, by applying the aliases and the likely parts.

import ./aliases { Aliases }
import ./lending { current_rows }
import ./likely { Likely }
import ./renamer { Renamer }
import ./rows { Row, TableError, disagree, undisputed }
import ./swaps { Swaps }
import ./tags { Locale, Subtag }

// An alias from zh to zh-Hans only gives a language's usual script, and one from zh to zh-CN its
// usual region. A locale that has that part of its own is read as if there were no such aliases, so
// there are up to three readings of the tables.
pub type Naming {
  with_usual_parts: Reading,

  // This is none if no alias gives a usual script.
  without_usual_scripts: Reading?,

  // This has neither kind of alias. It's none if no alias gives a usual region.
  without_usual_parts: Reading?,
}

// Some of the aliases, and the likely parts under the names that they give.
type Reading { renamer: Renamer, likely: Likely }

pub fn Naming.new(alias_rows: [Row], likely_rows: [Row]) -> Naming fails TableError {
  spec all_swaps = Swaps.new(alias_rows, likely_rows)
  claim if succeeds {
    full = result.with_usual_parts
    without_usual = full.renamer.aliases.without_usual_parts()
    full.renamer.aliases.holds(alias_rows)
      and identical(full.renamer.swaps, all_swaps)
      and full.likely.holds(current_rows(full.renamer, without_usual, likely_rows))
  }

  claim if succeeds {
    without_usual = result.with_usual_parts.renamer.aliases.without_usual_parts()
    has_rows(result.without_usual_scripts, all_swaps, without_usual, likely_rows)
      and has_rows(result.without_usual_parts, all_swaps, without_usual, likely_rows)
  }

  claim if Aliases.new(alias_rows) returns aliases {
    without_usual = aliases.without_usual_parts()
    renamer = ReadingMaker { likely_rows, swaps: all_swaps, without_usual }.renamer_for(aliases)
    if disagree(current_rows(renamer, without_usual, likely_rows)) {
      fails :conflict(_)
    } else {
      succeeds
    }
  } else {
    fails :conflict(_) or fails :alias_loop(_)
  }

  aliases = Aliases.new(alias_rows)
  maker = ReadingMaker {
    likely_rows,
    swaps: Swaps.new(alias_rows, likely_rows),
    without_usual: aliases.without_usual_parts(),
  }

  renamer = maker.renamer_for(aliases)
  var naming = Naming {
    with_usual_parts: Reading { renamer, likely: Likely.new(maker.rows_for(renamer)) },
    without_usual_scripts: none,
    without_usual_parts: none,
  }

  if aliases.gives_usual_scripts() {
    naming.without_usual_scripts = maker.narrower_reading(aliases.without_usual_scripts())
  }

  if aliases.gives_usual_regions() {
    naming.without_usual_parts = maker.narrower_reading(maker.without_usual)
  }

  naming
}

// Makes a reading from some of the aliases. It holds what all the readings share.
type ReadingMaker { likely_rows: [Row], swaps: Swaps, without_usual: Aliases }

fn ReadingMaker.rows_for(self, renamer: Renamer) -> List<Row> {
  current_rows(renamer, @without_usual, @likely_rows)
}

// Whether a script is implied is asked of rows that have kept all of theirs. Otherwise aliases from
// sr-Cyrl to sr and from sr-RS to sr-Latn would rewrite the very row that says sr is in Cyrl.
fn ReadingMaker.renamer_for(self, aliases: Aliases) -> Renamer {
  claim succeeds and identical(result.aliases, aliases) and identical(result.swaps, @swaps)

  draft = Renamer { aliases, swaps: @swaps, keeping: :written_script }

  // A swapped script is kept either way, so if no other is dropped, the rows aren't needed.
  if aliases.dropping_scripts().all(old_name => @swaps.upholds(old_name)) { return draft }
  Renamer { ..draft, keeping: :implied_script(Likely.new(undisputed(@rows_for(draft)))) }
}

// Returns a reading that lacks some of the aliases. It leaves out likely rows that disagree, since
// they may agree once they have the usual script, as zh-SG and zh-Hans-SG do.
fn ReadingMaker.narrower_reading(self, aliases: Aliases) -> Reading {
  claim succeeds and has_rows(result, @swaps, @without_usual, @likely_rows)

  renamer = @renamer_for(aliases)
  Reading { renamer, likely: Likely.new(undisputed(@rows_for(renamer))) }
}

spec fn has_rows(narrower: Reading?, swaps: Swaps, without_usual: Aliases, rows: [Row]) -> Bool {
  if narrower is some(reading) {
    identical(reading.renamer.swaps, swaps)
      and reading.likely.holds(undisputed(current_rows(reading.renamer, without_usual, rows)))
  }
}

// What a locale means, under its current name.
pub data Forms {
  // This has every part that can be guessed.
  full: Locale,

  // The spelling by which parents and distances know it. Its script is written out, so zh-TW and
  // zh-Hant-TW are one locale. Its region isn't guessed, so en stays more general than en-US.
  canonical: Locale,
}

// A locale as one reading has it.
pub data Meaning {
  // The locale as it was written, and then each name that the aliases give it.
  names: List<Locale>,
  forms: Forms,
}

// A locale has its language's usual parts, unless it has a region of its own, or else a script.
pub fn Naming.meaning(self, locale: Locale) -> Meaning {
  names = @with_usual_parts.names(locale)
  if @with_own_region(names) is some(own) { return own }

  usual = Meaning { names, forms: @with_usual_parts.forms(names) }
  @with_own_script(usual) else usual
}

// A usual region gives way to the likely row for a locale's language and script. This takes the
// names that all the aliases give, and returns none if the rule doesn't apply.
fn Naming.with_own_region(self, usual_names: [Locale]) -> Meaning? {
  reading = try @without_usual_parts

  // If a locale's language had a usual region to give it, the locale would have been renamed.
  written = usual_names[0]
  if usual_names.size == 1 and written.language is not none { return none }

  names = reading.names(written)
  home = try reading.script_with_main_region(names)
  aliases = @with_usual_parts.renamer.aliases
  has_usual_region = aliases.gives_usual_region_to(home.language)
    or names.any(name => aliases.gives_usual_region_to(name.language))
  if has_usual_region { Meaning { names, forms: reading.forms(names) } } else { none }
}

// A usual script gives way to the likely row for a locale's language and region, and to a script
// that's swapped for a region. This takes what all the aliases make of the locale, and returns none
// if the rule doesn't apply.
fn Naming.with_own_script(self, usual: Meaning) -> Meaning? {
  reading = try @without_usual_scripts

  // Fewer aliases can't rename a locale that all of them leave alone.
  names: [Locale] = if usual.names.size == 1 { usual.names } else { reading.names(usual.names[0]) }
  (forms, usual_script) = (reading.forms(names), usual.forms.full.script)
  if reading.likely.regional_script(forms.canonical) is not none
      or reading.renamer.has_swapped_script(names) {
    Meaning { names, forms }
  } else if usual_script != forms.full.script and reading.has_row_against(usual_script, names) {
    Meaning { names, forms: @like_new_name(reading.renamer.current(names), forms) }
  } else {
    none
  }
}

// Where it can keep its script, a locale stays the same as its new name, which may be given a usual
// region.
fn Naming.like_new_name(self, new_name: Locale, own: Forms) -> Forms {
  forms = @with_usual_parts.forms(@with_usual_parts.names(new_name))
  if forms.full.script == own.full.script { forms } else { own }
}

fn Reading.names(self, locale: Locale) -> List<Locale> { @renamer.aliases.names(locale) }

fn Reading.forms(self, names: [Locale]) -> Forms {
  current = @renamer.current(names)
  full = @likely.fill(current)
  Forms { full, canonical: Locale { ..full, region: current.region } }
}

// Takes a locale's names. If it has a script and no region, and a likely row gives that script one,
// this returns its language and script.
fn Reading.script_with_main_region(self, names: [Locale]) -> Locale? {
  current = @renamer.current(names)
  script = try (current.script else names[0].script)
  if current.region is not none { return none }

  // The language may be guessed, but the script only if it's the one that was written.
  is_complete = current.language is not none and current.script is not none
  home = if is_complete { current } else { Locale { ..@likely.fill(current), region: none } }
  if home.script != script { return none }

  // With no language, it may also have a row such as one for und-Hant.
  has_row = @likely.has_main_region(home)
    or (current.language is none and @likely.has_main_region(Locale { script }))
  if has_row { home } else { none }
}

// A region's row still counts if an alias drops that region, as from zh-HK to zh-Hant. This says
// whether the first of a locale's regions to have a row is in some other script than this one.
fn Reading.has_row_against(self, script: Subtag?, names: [Locale]) -> Bool {
  names.filter_map(name => @likely.regional_script(name)).first() is some(by_row)
    and script != by_row
}

pub fn Naming.forms(self, locale: Locale) -> Forms {
  claim result.canonical == Locale { ..result.full, region: result.canonical.region }

  @meaning(locale).forms
}

pub fn Naming.fill_out(self, locale: Locale) -> Locale { @forms(locale).full }

pub fn Naming.canonical(self, locale: Locale) -> Locale { @forms(locale).canonical }
