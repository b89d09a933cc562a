// The sides of the rows of parents and distances, once the aliases have renamed them.

import ./naming { Naming }
import ./tags { Locale, Subtag }

// A side whose region an alias dropped is narrow. With an alias from pt-BR to pt, the side pt-BR is
// spelled pt, but it's still only for pt and pt-BR, where the side pt is for every region.
pub data Side {
  // This is in canonical form.
  locale: Locale,
  dropped_region: Subtag? = none,
}

// Reads a side as it's written in a row. A region that an alias only added is left out, so with an
// alias from es to es-ES, a row for es still covers es-MX.
pub fn Side.new(naming: Naming, written: Locale) -> Side {
  // No alias turns a side that names a region into one for every region.
  claim written.region is none or (result.locale.region else result.dropped_region) is not none
  claim result.locale.region is none or result.dropped_region is none

  meaning = naming.meaning(written)
  (names, exact) = (meaning.names, meaning.forms.canonical)
  if written.region is none {
    general = Locale { ..exact, region: none }
    Side { locale: if names.any(name => general.patterns().has(name)) { general } else { exact } }
  } else if exact.region is none {
    Side {
      locale: exact,
      dropped_region: names.last_where(name => name.region is not none)?.region,
    }
  } else {
    Side { locale: exact }
  }
}
