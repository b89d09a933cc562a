// Says how well someone who wants one locale gets on with another.

import ./naming { Forms }
import ./rows { Conflict, TableError }
import ./sides { Side }
import ./tags { Locale }

// Zero is a perfect fit. A distance only means something beside the others and the options.
pub type Distance = Int where it >= 0

// What's wanted, what's offered, and how far that is.
pub type DistanceRow = (Side, Side, Distance)

// The outer key is the locale that's wanted, and the inner one is the locale that's offered. Rows
// under the same two keys give one distance, and only differ in the regions that were dropped.
type Index = Map<Locale, Map<Locale, List<DistanceRow>>>

pub type Distances { rows: Index }

pub fn Distances.new(rows: [DistanceRow]) -> Distances fails TableError {
  claim if succeeds { result.holds(rows) }
  claim if distances_disagree(rows) { fails :conflict(_) } else { succeeds }

  var index = Index()
  for at, row in rows {
    invariant is_index_of(index, rows[..at]) and not distances_disagree(rows[..at])

    (wanted, offered) = (row.0.locale, row.1.locale)
    edit alike = index.get_or_insert(wanted, Map()).get_or_insert(offered, [])
    if alike.any(earlier => earlier.2 != row.2) {
      fail :conflict(Conflict { table_name: "distances", key: "{wanted} -> {offered}" })
    }

    alike.push_unique(row)
  }

  distances = Distances { rows: index }
  proof index_gives_distances(distances, rows)
  distances
}

// Returns how far an offered locale is from a wanted one, or none if it's no use to that person.
pub fn Distances.between(self, wanted: Forms, offered: Forms, other_region: Distance) -> Distance? {
  (mine, other) = (wanted.full, offered.full)
  if mine == other { return 0 }
  if @best_listing(wanted, offered) is some(found) { return found.distance }

  if mine.language is none or mine.language != other.language { return none }

  // An unknown script may well be the same one, and it's a better bet than another language.
  scripts_differ = mine.script is some(a) and other.script is some(b) and a != b
  if scripts_differ { none } else { other_region }
}

// Looks for rows under each locale with its region and without, and takes the one that fits best.
fn Distances.best_listing(self, wanted: Forms, offered: Forms) -> Listing? {
  claim result is none or any key, offers in @rows {
    any other, alike in offers {
      is_spelled_as(key, wanted)
        and is_spelled_as(other, offered)
        and any row in alike { result == listing(row, wanted, offered) }
    }
  }

  claim every key, offers in @rows {
    every other, alike in offers {
      if is_spelled_as(key, wanted) and is_spelled_as(other, offered) {
        every row in alike { is_as_good(result, listing(row, wanted, offered)) }
      }
    }
  }

  var best: Listing? = none
  for key in [wanted.full, Locale { ..wanted.full, region: none }] {
    offers = @rows.get(key) else continue
    for other in [offered.full, Locale { ..offered.full, region: none }] {
      if offers.get(other) is some(alike) { improve(edit best, alike, wanted, offered) }
    }
  }

  best
}

// A row's distance, and how well the row fits.
data Listing { rank: RowFit, distance: Distance }

// Each side's `Fit`, by its position. The greater one fits better, and the wanted side counts
// first.
data RowFit { wanted: Int, offered: Int }

RowFit is Ordered

// How closely a side names a locale. The cases are in order, from the loosest to the closest.
// - any_region: the side is for every region.
// - dropped_region: an alias dropped the side's region, and the locale is in that region.
// - same_region: the side has the locale's region, which may only be a guess.
// - new_name: an alias dropped the side's region, and the locale has the name that's left.
type Fit = any_region | dropped_region | same_region | new_name

fn improve(edit best: Listing?, rows: [DistanceRow], wanted: Forms, offered: Forms) {
  claim best == old best
    or any row in rows { best is not none and best == listing(row, wanted, offered) }
  claim is_as_good(best, old best)
  claim every row in rows { is_as_good(best, listing(row, wanted, offered)) }

  for row in rows {
    found = listing(row, wanted, offered) else continue
    if best is some(leader) and leader.rank >= found.rank { continue }
    best = found
  }
}

fn listing(row: DistanceRow, wanted: Forms, offered: Forms) -> Listing? {
  rank = RowFit { wanted: Int(try fit(row.0, wanted)), offered: Int(try fit(row.1, offered)) }
  Listing { rank, distance: row.2 }
}

// Takes a side that's spelled as the locale is, with or without its region. Returns none if it's
// for another region.
fn fit(side: Side, locale: Forms) -> Fit? {
  match (side.dropped_region, locale.canonical.region) {
    (none, _) => if side.locale.region is none { :any_region } else { :same_region }
    (some(_), none) => :new_name
    (some(dropped), some(region)) => if region == dropped { :dropped_region } else { none }
  }
}

spec fn is_spelled_as(key: Locale, locale: Forms) -> Bool {
  key == locale.full or key == Locale { ..locale.full, region: none }
}

spec fn is_as_good(best: Listing?, other: Listing?) -> Bool {
  if other is some(found) { best is some(leader) and leader.rank >= found.rank }
}

// Whether the table gives every pair of locales the distance that these rows say.
pub spec fn Distances.holds(self, rows: [DistanceRow]) -> Bool {
  every wanted: Forms {
    every offered: Forms {
      every other_region: Distance {
        is_distance(@between(wanted, offered, other_region), rows, wanted, offered, other_region)
      }
    }
  }
}

pub spec fn is_distance(
  answer: Distance?,
  rows: [DistanceRow],
  wanted: Forms,
  offered: Forms,
  other_region: Distance,
) -> Bool {
  (mine, theirs) = (wanted.full, offered.full)
  if mine == theirs {
    answer == 0
  } else if any row in rows { applies(row, wanted, offered) } {
    is_listed(answer, rows, wanted, offered)
  } else if mine.language is not none
      and mine.language == theirs.language
      and (mine.script is none or theirs.script is none or mine.script == theirs.script) {
    answer == other_region
  } else {
    answer is none
  }
}

// Whether an answer is from the first of the rows that apply, or is none if no row does.
spec fn is_listed(answer: Distance?, rows: [DistanceRow], wanted: Forms, offered: Forms) -> Bool {
  if answer is none {
    return every row in rows { not applies(row, wanted, offered) }
  }

  any row in rows {
    applies(row, wanted, offered) and answer == row.2 and every other in rows {
      if applies(other, wanted, offered) {
        precedence(other, wanted, offered) <= precedence(row, wanted, offered)
      }
    }
  }
}

spec fn applies(row: DistanceRow, wanted: Forms, offered: Forms) -> Bool {
  covers(row.0, wanted) and covers(row.1, offered)
}

// A side with no region covers every region, unless an alias dropped the one that it named.
spec fn covers(side: Side, locale: Forms) -> Bool {
  side.locale.language == locale.full.language
    and side.locale.script == locale.full.script
    and (side.locale.region is none or side.locale.region == locale.full.region)
    and (side.dropped_region is none
      or locale.canonical.region is none
      or locale.canonical.region == side.dropped_region)
}

spec fn precedence(row: DistanceRow, wanted: Forms, offered: Forms) -> (Int, Int) {
  (side_precedence(row.0, wanted), side_precedence(row.1, offered))
}

// A side that names a region goes before one that doesn't. Among those, one that's spelled as the
// locale's canonical form goes first.
spec fn side_precedence(side: Side, locale: Forms) -> Int {
  if side.dropped_region is none {
    2 * Int(side.locale.region is not none)
  } else {
    1 + 2 * Int(locale.canonical.region is none)
  }
}

pub spec fn distances_disagree(rows: [DistanceRow]) -> Bool {
  any a in rows {
    any b in rows {
      a.0.locale == b.0.locale and a.1.locale == b.1.locale and a.2 != b.2
    }
  }
}

spec fn is_index_of(index: Index, rows: [DistanceRow]) -> Bool {
  (every row in rows {
    index.has(row.0.locale)
      and index[row.0.locale].has(row.1.locale)
      and index[row.0.locale][row.1.locale].has(row)
  })
    and every wanted, offers in index {
      every offered, alike in offers {
        every row in alike {
          rows.has(row) and row.0.locale == wanted and row.1.locale == offered
        }
      }
    }
}

proof fn index_gives_distances(distances: Distances, rows: [DistanceRow]) {
  require is_index_of(distances.rows, rows)
  claim distances.holds(rows)

  prove every wanted: Forms {
    every offered: Forms {
      is_listed(distances.best_listing(wanted, offered)?.distance, rows, wanted, offered)
    }
  } by {
    finds_best_row(distances, rows, wanted, offered)
  }
}

proof fn finds_best_row(distances: Distances, rows: [DistanceRow], wanted: Forms, offered: Forms) {
  require is_index_of(distances.rows, rows)
  claim is_listed(distances.best_listing(wanted, offered)?.distance, rows, wanted, offered)

  spec best = distances.best_listing(wanted, offered)
  prove every row in rows {
    if applies(row, wanted, offered) {
      best is some(found)
        and precedence(row, wanted, offered) <= (found.rank.wanted, found.rank.offered)
    }
  }
}
