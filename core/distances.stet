// Says how well someone who wants one locale gets on with another. Every locale here is in
// canonical form or filled out.

import ./rows { Conflict, TableError }
import ./tags { Locale }

// Zero is a perfect fit. A distance only means something beside the others and the options.
pub type Distance = Int where it >= 0

// The outer key is the locale that's wanted, and the inner one is the locale that's offered.
pub type Distances { rows: Map<Locale, Map<Locale, Distance>> }

pub fn Distances.new(rows: [(Locale, Locale, Distance)]) -> Distances fails TableError {
  var index = Map<Locale, Map<Locale, Distance>>()
  for (wanted, offered, distance) in rows {
    edit offers = index.get_or_insert(wanted, Map())
    if offers.get(offered) is some(earlier) and earlier != distance {
      fail :conflict(Conflict { table_name: "distances", key: "{wanted} -> {offered}" })
    }

    offers[offered] = distance
  }

  Distances { rows: index }
}

// Returns how far an offered locale is from a wanted one, or none if it's no use to that person.
pub fn Distances.between(
  self,
  wanted: Locale,
  offered: Locale,
  other_region: Distance,
) -> Distance? {
  if wanted == offered { return 0 }
  if @listed(wanted, offered) is some(distance) { return distance }

  if wanted.language is none or wanted.language != offered.language { return none }

  // An unknown script may well be the same one, and it's a better bet than another language.
  scripts_differ = wanted.script is some(a) and offered.script is some(b) and a != b
  if scripts_differ { none } else { other_region }
}

// A side of a row that has no region covers every region. If several rows apply, one that names
// the wanted region goes first, and then one that names the offered region.
fn Distances.listed(self, wanted: Locale, offered: Locale) -> Distance? {
  for key in [wanted, Locale { ..wanted, region: none }] {
    offers = @rows.get(key) else continue
    if (offers.get(offered) else offers.get(Locale { ..offered, region: none })) is some(distance) {
      return distance
    }
  }

  none
}
