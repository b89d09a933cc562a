// The sides of the rows of parents and distances, once the aliases have renamed them.

import ./naming { Naming }
import ./tags { Locale, Subtag }

// A side whose region an alias dropped is narrow. With an alias from pt-BR to pt, the side pt-BR is
// spelled pt, but it's still only for pt and pt-BR, where the side pt is for every region.
pub data Side {
  // This is in canonical form.
  locale: Locale,
  dropped_region: Subtag? = none,
}

// Reads a side as it's written in a row. A region that an alias only added is left out, so with an
// alias from es to es-ES, a row for es still covers es-MX.
pub fn Side.new(naming: Naming, written: Locale) -> Side {
  // No alias turns a side that names a region into one for every region.
  claim written.region is none or (result.locale.region else result.dropped_region) is not none
  claim result.locale.region is none or result.dropped_region is none

  meaning = naming.meaning(written)
  (names, exact) = (meaning.names, meaning.forms.canonical)
  if written.region is none {
    general = Locale { ..exact, region: none }
    Side { locale: if names.any(name => general.patterns().has(name)) { general } else { exact } }
  } else if exact.region is none {
    Side {
      locale: exact,
      dropped_region: names.last_where(name => name.region is not none)?.region,
    }
  } else {
    Side { locale: exact }
  }
}

// A child and its parent, or "und" if it has none.
pub type ParentRow = (Side, Side)

// Keeps a narrow child's row from the other regions, which have that child as their parent only
// because of the way that it's spelled.
pub type Fence {
  // The children that only have narrow rows.
  narrow: Set<Locale>,

  // The locales that inherit those rows all the same: the dropped region itself, and any whose own
  // row names it as their parent.
  heirs: Set<Locale>,
}

pub fn Fence.new(rows: [ParentRow]) -> Fence {
  claim every child: Locale {
    every parent: Locale {
      result.stops(child, parent) == is_fenced(rows, child, parent)
    }
  }

  var narrow = Set<Locale>(), wide = Set<Locale>(), heirs = Set<Locale>()
  for at, (child, parent) in rows {
    invariant every locale: Locale {
      narrow.has(locale) == has_row(rows[..at], locale, is_narrow: true)
    }

    invariant every locale: Locale {
      wide.has(locale) == has_row(rows[..at], locale, is_narrow: false)
    }

    invariant every locale: Locale { heirs.has(locale) == is_heir(rows[..at], locale) }

    if child.dropped_region is none {
      wide.add(child.locale)
    } else {
      narrow.add(child.locale)
      heirs.add(Locale { ..child.locale, region: child.dropped_region })
    }

    if parent.dropped_region is not none { heirs.add(child.locale) }
  }

  Fence { narrow: narrow.difference(wide), heirs }
}

// Whether a child has this parent without inheriting the parent's own row.
pub fn Fence.stops(self, child: Locale, parent: Locale) -> Bool {
  child.region is not none
    and parent == Locale { ..child, region: none }
    and @narrow.has(parent)
    and not @heirs.has(child)
}

spec fn is_fenced(rows: [ParentRow], child: Locale, parent: Locale) -> Bool {
  child.region is not none
    and parent == Locale { ..child, region: none }
    and has_row(rows, parent, is_narrow: true)
    and not has_row(rows, parent, is_narrow: false)
    and not is_heir(rows, child)
}

spec fn has_row(rows: [ParentRow], child: Locale, is_narrow: Bool) -> Bool {
  any row in rows {
    row.0.locale == child and (row.0.dropped_region is not none) == is_narrow
  }
}

spec fn is_heir(rows: [ParentRow], locale: Locale) -> Bool {
  any (child, parent) in rows {
    (child.dropped_region is not none
        and locale == Locale { ..child.locale, region: child.dropped_region })
      or (parent.dropped_region is not none and locale == child.locale)
  }
}
