// Says which locale each one inherits its messages from. Every locale here is in canonical form.

import ./rows { Row, TableError, index_rows }
import ./tags { Locale, undetermined }

pub type Parents {
  rows: Map<Locale, Locale>,

  // How many ancestors a locale has. It covers each row's child, and all of their ancestors.
  depths: Map<Locale, Size>,
}

// A row gives a child and its parent, or "und" if it has none. A loop is refused even if only part
// of it is in the rows, as when en's parent is en-GB.
pub fn Parents.new(rows: [Row]) -> Parents fails TableError {
  index = index_rows("parents", rows)
  var depths = Map<Locale, Size>()
  for child, _ in index { add_depths(index, child, edit depths) }
  Parents { rows: index, depths }
}

// Returns the locale, then its parent, and so on.
pub fn Parents.lineage(self, locale: Locale) -> List<Locale> {
  var lineage: List<Locale> = [locale], current = locale
  while parent_of(@rows, current) is some(parent) {
    lineage.push(parent)
    current = parent
  }

  lineage
}

// Without a row, a locale's parent is the same language and script with no region. The script is
// never dropped, which is what keeps zh-Hant from inheriting from zh.
fn parent_of(rows: Map<Locale, Locale>, child: Locale) -> Locale? {
  if rows.get(child) is some(parent) {
    if parent == undetermined { none } else { parent }
  } else if child.region is not none {
    Locale { ..child, region: none }
  } else {
    none
  }
}

// Climbs from a locale until it reaches the top, or one whose depth is known, and records the
// depths on the way back.
fn add_depths(rows: Map<Locale, Locale>, start: Locale, edit depths: Map<Locale, Size>)
    fails TableError {
  var path = Set<Locale>(), next: Locale? = start
  while next is some(locale) and not depths.has(locale) {
    if path.position(locale) is some(at) { fail :parent_loop(path.keys()[at..] + [locale]) }
    path.add(locale)
    next = parent_of(rows, locale)
  }

  for locale in reverse path.into_list() {
    depths[locale] = if parent_of(rows, locale) is some(parent) { depths[parent] + 1 } else { 0 }
  }
}
