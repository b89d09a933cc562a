// Says how well someone who wants one locale gets on with another. Every locale here is in
// canonical form or filled out.

import ./rows { Conflict, TableError }
import ./tags { Locale }

// Zero is a perfect fit. A distance only means something beside the others and the options.
pub type Distance = Int where it >= 0

// What's wanted, what's offered, and how far that is.
pub type DistanceRow = (Locale, Locale, Distance)

// The outer key is the locale that's wanted, and the inner one is the locale that's offered.
pub type Distances { rows: Map<Locale, Map<Locale, Distance>> }

pub fn Distances.new(rows: [DistanceRow]) -> Distances fails TableError {
  claim if succeeds { result.holds(rows) }
  claim if distances_disagree(rows) { fails :conflict(_) } else { succeeds }

  var index = Map<Locale, Map<Locale, Distance>>()
  for at, (wanted, offered, distance) in rows {
    invariant is_index_of(index, rows[..at])

    edit offers = index.get_or_insert(wanted, Map())
    if offers.get(offered) is some(earlier) and earlier != distance {
      fail :conflict(Conflict { table_name: "distances", key: "{wanted} -> {offered}" })
    }

    offers[offered] = distance
  }

  distances = Distances { rows: index }
  proof index_gives_distances(distances, rows)
  distances
}

// Returns how far an offered locale is from a wanted one, or none if it's no use to that person.
pub fn Distances.between(
  self,
  wanted: Locale,
  offered: Locale,
  other_region: Distance,
) -> Distance? {
  if wanted == offered { return 0 }
  if @listed(wanted, offered) is some(distance) { return distance }

  if wanted.language is none or wanted.language != offered.language { return none }

  // An unknown script may well be the same one, and it's a better bet than another language.
  scripts_differ = wanted.script is some(a) and offered.script is some(b) and a != b
  if scripts_differ { none } else { other_region }
}

// A side of a row that has no region covers every region. If several rows apply, one that names
// the wanted region goes first, and then one that names the offered region.
fn Distances.listed(self, wanted: Locale, offered: Locale) -> Distance? {
  for key in [wanted, Locale { ..wanted, region: none }] {
    offers = @rows.get(key) else continue
    if (offers.get(offered) else offers.get(Locale { ..offered, region: none })) is some(distance) {
      return distance
    }
  }

  none
}

// Whether the table gives every pair of locales the distance that these rows say.
pub spec fn Distances.holds(self, rows: [DistanceRow]) -> Bool {
  every wanted: Locale {
    every offered: Locale {
      every other_region: Distance {
        is_distance(@between(wanted, offered, other_region), rows, wanted, offered, other_region)
      }
    }
  }
}

pub spec fn is_distance(
  answer: Distance?,
  rows: [DistanceRow],
  wanted: Locale,
  offered: Locale,
  other_region: Distance,
) -> Bool {
  if wanted == offered {
    answer == 0
  } else if any row in rows { applies(row, wanted, offered) } {
    any row in rows {
      applies(row, wanted, offered) and answer == row.2 and every other in rows {
        if applies(other, wanted, offered) { precedence(other) <= precedence(row) }
      }
    }
  } else if wanted.language is not none
      and wanted.language == offered.language
      and (wanted.script is none or offered.script is none or wanted.script == offered.script) {
    answer == other_region
  } else {
    answer is none
  }
}

spec fn applies(row: DistanceRow, wanted: Locale, offered: Locale) -> Bool {
  covers(row.0, wanted) and covers(row.1, offered)
}

spec fn covers(side: Locale, locale: Locale) -> Bool {
  side.language == locale.language
    and side.script == locale.script
    and (side.region is none or side.region == locale.region)
}

spec fn precedence(row: DistanceRow) -> Int {
  2 * Int(row.0.region is not none) + Int(row.1.region is not none)
}

pub spec fn distances_disagree(rows: [DistanceRow]) -> Bool {
  any a in rows {
    any b in rows { a.0 == b.0 and a.1 == b.1 and a.2 != b.2 }
  }
}

spec fn is_index_of(index: Map<Locale, Map<Locale, Distance>>, rows: [DistanceRow]) -> Bool {
  (every row in rows { index.has(row.0) and index[row.0].get(row.1) == row.2 })
    and every wanted, offers in index {
      every offered, distance in offers { rows.has((wanted, offered, distance)) }
    }
}

proof fn index_gives_distances(distances: Distances, rows: [DistanceRow]) {
  require is_index_of(distances.rows, rows)
  claim distances.holds(rows)
}
