// Replaces old names for languages, scripts and regions with the current ones.

import ./rows { Row, TableError, disagree, index_rows, is_index_of }
import ./tags { Locale, Subtag, undetermined }

pub type Aliases { rows: Map<Locale, Locale> }

pub fn Aliases.new(rows: [Row]) -> Aliases fails TableError {
  claim if succeeds { result.holds(rows) }
  claim if disagree(rows) {
    fails :conflict(_)
  } else {
    succeeds
      or (fails :alias_loop(cycle) and Aliases { rows: index_rows("aliases", rows) }.is_loop(cycle))
  }

  aliases = Aliases { rows: index_rows("aliases", rows) }
  for old_name, _ in aliases.rows {
    (names, repeated) = aliases.follow(old_name)
    if repeated is some(name) {
      start = names.find(name) else panic("a repeated name was seen before")
      fail :alias_loop(names[start..] + [name])
    }
  }

  aliases
}

// Returns the aliases without those that give a language its usual script, as from zh to zh-Hans.
pub fn Aliases.without_usual_scripts(self) -> Aliases {
  var rows = copy @rows
  rows.retain((old_name, new_name) => not is_usual(old_name, new_name) or new_name.script is none)
  Aliases { rows }
}

// Returns the aliases without those that give a language its usual script or its usual region, as
// from zh to zh-CN.
pub fn Aliases.without_usual_parts(self) -> Aliases {
  var rows = copy @rows
  rows.retain((old_name, new_name) => not is_usual(old_name, new_name))
  Aliases { rows }
}

pub fn Aliases.gives_usual_scripts(self) -> Bool {
  @rows.any((old_name, new_name) => is_usual(old_name, new_name) and new_name.script is not none)
}

pub fn Aliases.gives_usual_regions(self) -> Bool {
  @rows.any((old_name, new_name) => is_usual(old_name, new_name) and new_name.region is not none)
}

pub fn Aliases.gives_usual_region_to(self, language: Subtag?) -> Bool {
  new_name = @rows.get(Locale { language }) else return false
  is_usual(Locale { language }, new_name) and new_name.region is not none
}

// Whether an alias leads from a bare language to the same language.
fn is_usual(old_name: Locale, new_name: Locale) -> Bool {
  new_name.language is not none and old_name == Locale { language: new_name.language }
}

// Returns the old name of each alias that drops a script.
pub fn Aliases.dropping_scripts(self) -> List<Locale> {
  @rows.filter_map((old_name, new_name) => {
    if old_name.script is not none and new_name.script is none { old_name } else { none }
  })
}

// Returns the locale, and then each name that it's given on the way to its current one. `new`
// refuses any loop that a row's own key leads to. Rows could still combine to loop for some longer
// tag, which then keeps its last new name.
pub fn Aliases.names(self, locale: Locale) -> List<Locale> { @follow(locale).0 }

// Renames a locale until no row changes it. Returns each name that it has had, and the name that
// came round again if there's a loop.
fn Aliases.follow(self, locale: Locale) -> (List<Locale>, Locale?) {
  claim result.0.size > 0 and result.0[0] == locale and @is_renaming(result.0)
  claim result.1 == @rename_once(result.0[result.0.size - 1])
  claim if result.1 is some(name) { result.0.has(name) }

  // Most locales have no other name, and are spared the Set.
  var renamed: Locale? = @rename_once(locale) else return ([locale], none)
  var names = Set.of([locale]), current = locale
  while renamed is some(next) {
    invariant renamed == @rename_once(current)
    invariant names.size > 0
      and names.keys()[0] == locale
      and names.keys()[names.size - 1] == current
    invariant @is_renaming(names.keys())

    if not names.add(next) { return (names.into_list(), next) }
    current = next
    renamed = @rename_once(current)
  }

  (names.into_list(), none)
}

fn Aliases.rename_once(self, locale: Locale) -> Locale? { apply(try @row_for(locale), locale) }

// Returns the most specific row that changes the locale, if any does.
pub fn Aliases.row_for(self, locale: Locale) -> Row? {
  for language in [locale.language, none] {
    keys = Locale { ..locale, language }.patterns()
    for at, key in keys {
      // Any locale without a language has the pattern "und", but that row is for "und" alone.
      if key == undetermined and locale != undetermined { continue }
      if keys[..at].has(key) { continue }
      new_name = @rows.get(key) else continue
      if apply((key, new_name), locale) != locale { return (key, new_name) }
    }
  }

  none
}

fn apply(row: Row, locale: Locale) -> Locale {
  (key, new_name) = row
  Locale {
    language: rename_part(locale.language, key.language, new_name.language),
    script: rename_part(locale.script, key.script, new_name.script),
    region: rename_part(locale.region, key.region, new_name.region),
  }
}

// A row replaces the parts that its key names, and otherwise only fills gaps. So with a row from sh
// to sr-Latn, sh-Cyrl stays in Cyrillic.
fn rename_part(part: Subtag?, in_key: Subtag?, replacement: Subtag?) -> Subtag? {
  if in_key is not none { replacement } else { part else replacement }
}

pub spec fn Aliases.holds(self, rows: [Row]) -> Bool { is_index_of(@rows, rows) }

// Whether each name is followed by the one that a row changes it to.
spec fn Aliases.is_renaming(self, names: [Locale]) -> Bool {
  every at in 1..names.size { @rename_once(names[at - 1]) == names[at] }
}

spec fn Aliases.is_loop(self, names: [Locale]) -> Bool {
  names.size >= 2 and names[0] == names[names.size - 1] and @is_renaming(names)
}
