// What the tests on generated tables share. It turns the model's tags and rows into the package's,
// and has a type for each kind of alias that's rare among generated rows, so that a test can ask
// for one.

import ./locales { Locale, TableError, Tables }
import ./model { Fault, Language, Region, Rows, Script, Tag }

pub fn as_locale(tag: Tag) -> Locale {
  Locale.parse(tag.text()) catch e { panic("{e}") }
}

pub fn as_locales(tags: [Tag]) -> List<Locale> { tags.map(tag => as_locale(tag)) }

pub fn as_tables(rows: Rows) -> Tables {
  Tables.new(
    aliases: as_text(rows.aliases),
    likely: as_text(rows.likely),
    parents: as_text(rows.parents),
    distances: rows.distances.map(
      ((from, to, distance)) => (from.text(), to.text(), Int(distance))
    ),
    scripts: rows.scripts.map(((from, to)) => (Text(from.name), Text(to.name))),
  )
}

fn as_text(pairs: [(Tag, Tag)]) -> List<(Text, Text)> {
  pairs.map(((key, value)) => (key.text(), value.text()))
}

// Returns the reason why the package refuses these rows, if it does.
pub fn refusal(rows: Rows) -> Fault? {
  _ = as_tables(rows) catch TableError(problem) {
    return match problem {
      :conflict(conflict) => Fault.conflict(conflict.table_name)
      :alias_loop(_) => Fault.alias_loop
      :parent_loop(_) => Fault.parent_loop
      :bad_script(side) => panic("the model has no script like {side}")
    }
  }

  none
}

// An alias that gives a bare language a script, as from zh to zh-Hans or zh-Hans-CN.
pub data UsualScript { language: Language, script: Script, region: Region? }

pub fn UsualScript.alias(self) -> (Tag, Tag) {
  (Tag { language: @language }, Tag { language: @language, script: @script, region: @region })
}

// An alias that gives a bare language a region, as from zh to zh-CN, and a likely row that gives
// one of its scripts a main region.
pub data UsualRegion { language: Language, region: Region, script: Script, main_region: Region }

pub fn UsualRegion.alias(self) -> (Tag, Tag) {
  (Tag { language: @language }, Tag { language: @language, region: @region })
}

pub fn UsualRegion.row(self) -> (Tag, Tag) {
  home = Tag { language: @language, script: @script }
  (home, Tag { ..home, region: @main_region })
}

// An alias that swaps a script for a region, as from zh-Hant to zh-TW.
pub data Swap { language: Language, script: Script, region: Region }

pub fn Swap.alias(self) -> (Tag, Tag) {
  (Tag { language: @language, script: @script }, Tag { language: @language, region: @region })
}

// An alias from a language and script to a name with no script, as from zh-Hans to zh.
pub data Respelling { language: Language, script: Script, new_language: Language, region: Region? }

// An alias that drops a region, as from pt-BR to pt, or from zh-HK to zh-Hant.
pub data Shortening { language: Language, region: Region, new_script: Script? }

pub fn Shortening.alias(self) -> (Tag, Tag) {
  (Tag { language: @language, region: @region }, Tag { language: @language, script: @new_script })
}
