// Reads a user's five tables, and puts their rows in one spelling.

import ./distances { Distance, DistanceRow, Distances, distances_disagree }
import ./naming { Naming }
import ./parents { ParentRow, Parents, has_loop, is_loop, parents_disagree, reads_alike }
import ./rows { Row, TableError }
import ./scripts { Scripts }
import ./sides { Side }
import ./tags { BadTag, Locale, undetermined }

// Tables that have been checked. Several matchers can be made from one.
pub type Tables {
  internal readonly naming: Naming,
  internal readonly parents: Parents,
  internal readonly distances: Distances,
  internal readonly scripts: Scripts,
}

// Any table may be left out. In an alias, "und" with a script or region stands for any language. In
// the other tables it stands for a tag that names no language, and a side of a row of parents or
// distances is filled out like any such tag. So if und-CH is guessed to be English, it covers
// en-CH.
// - aliases: an old name and its replacement, as in ("iw", "he") or ("und-DD", "und-DE").
// - likely: a locale and its likely parts, as in ("zh-TW", "zh-Hant-TW").
// - parents: a child and its parent, as in ("es-MX", "es-419"), or "root" if it has none.
// - distances: what's wanted, what's offered, and how far that is, as in ("ca", "es", 20).
// - scripts: a script, and another that a personal chain may fall back to, as in ("Arab", "Latn").
pub fn Tables.new(
  aliases: [(Text, Text)] = [],
  likely: [(Text, Text)] = [],
  parents: [(Text, Text)] = [],
  distances: [(Text, Text, Distance)] = [],
  scripts: [(Text, Text)] = [],
) -> Tables fails BadTag | TableError {
  // Accepted tables have all the given rows and no others, and their parents don't loop.
  claim if succeeds {
    identical(result.naming, Naming.new(parse_rows(aliases), parse_rows(likely)))
      and result.parents.holds(read_parents(result.naming, parents))
      and result.distances.holds(read_distances(result.naming, distances))
      and result.scripts.holds(scripts)
      and not has_loop(read_parents(result.naming, parents))
  }

  // Once the rows are read, they're only refused for a loop that's in them, or two that disagree.
  claim if parse_rows(aliases) returns alias_rows
      and parse_rows(likely) returns likely_rows
      and Naming.new(alias_rows, likely_rows) returns naming
      and read_parents(naming, parents) returns parent_rows
      and read_distances(naming, distances) returns distance_rows
      and Scripts.new(scripts) succeeds {
    has_conflict = parents_disagree(parent_rows) or distances_disagree(distance_rows)
    fails == (has_conflict or has_loop(parent_rows))
      and if fails {
        (fails :conflict(_) and has_conflict)
          or (fails :parent_loop(cycle) and is_loop(parent_rows, cycle))
      }
  } else {
    fails and not (fails :parent_loop(_))
  }

  naming = Naming.new(parse_rows(aliases), parse_rows(likely))
  parent_rows = read_parents(naming, parents)
  distance_rows = read_distances(naming, distances)
  script_table = Scripts.new(scripts)
  Tables {
    naming,
    parents: Parents.new(parent_rows),
    distances: Distances.new(distance_rows),
    scripts: script_table,
  }
}

// Returns the locale under its current name, with every part that the tables can guess.
pub fn Tables.fill_out(self, locale: Locale) -> Locale { @naming.fill_out(locale) }

// Returns the locale with its script written out, then its parent, and so on.
pub fn Tables.lineage(self, locale: Locale) -> List<Locale> {
  claim @parents.is_lineage(result, @naming.canonical(locale))
  claim every ancestor in result {
    reads_alike(ancestor, @fill_out(locale)) or @parents.has_row_into(ancestor, result)
  }

  @parents.lineage(@naming.canonical(locale))
}

// Returns the canonical forms in which to look for a locale's messages, in order. Each ancestor is
// followed by its main region, so de-AT falls back to de-DE even without a de. An ancestor that
// names a region is just listed twice.
internal fn Tables.fallbacks(self, locale: Locale) -> List<Locale> {
  spec lineage = @lineage(locale)
  claim result.size == 2 * lineage.size
  claim every at, form in result {
    ancestor = lineage[at / 2]
    if at % 2 == 0 or ancestor.region is not none {
      form == ancestor
    } else {
      form == Locale { ..ancestor, region: @fill_out(ancestor).region }
    }
  }

  claim every form in result {
    reads_alike(form, @fill_out(locale)) or @parents.has_row_into(form, lineage)
  }

  var forms = List<Locale>()
  for ancestor in @lineage(locale) {
    forms.push(ancestor)
    forms.push(Locale { ..ancestor, region: ancestor.region else @fill_out(ancestor).region })
  }

  forms
}

// Whether a locale is in the choice's language and script, or in those that a row of parents leads
// to from the choice or its ancestors.
internal spec fn Tables.may_mix(self, chosen: Locale, locale: Locale) -> Bool {
  reads_alike(@fill_out(locale), @fill_out(chosen))
    or @parents.has_row_into(@fill_out(locale), @lineage(chosen))
}

fn read_parents(naming: Naming, rows: [(Text, Text)]) -> List<ParentRow> fails BadTag {
  claim succeeds == (parse_rows(rows) succeeds)
  claim if succeeds {
    result.size == rows.size and every at, row in rows {
      (child, parent) = (Locale.parse(row.0), Locale.parse(row.1))
      result[at].0 == Side.new(naming, child)
        and result[at].1
          == if parent == undetermined {
            Side { locale: undetermined }
          } else {
            Side.new(naming, parent)
          }
    }
  }

  parse_rows(rows).map(((child, parent)) => {
    // Root isn't a language, so an alias for "und" mustn't turn it into one.
    (
      Side.new(naming, child),
      if parent == undetermined { Side { locale: parent } } else { Side.new(naming, parent) },
    )
  })
}

fn read_distances(naming: Naming, rows: [(Text, Text, Distance)]) -> List<DistanceRow>
    fails BadTag {
  claim fails == any row in rows { Locale.parse(row.0) fails or Locale.parse(row.1) fails }
  claim if succeeds {
    result.size == rows.size and every at, row in rows {
      result[at]
        == (Side.new(naming, Locale.parse(row.0)), Side.new(naming, Locale.parse(row.1)), row.2)
    }
  }

  rows.map(((wanted, offered, distance)) => {
    (Side.new(naming, Locale.parse(wanted)), Side.new(naming, Locale.parse(offered)), distance)
  })
}

fn parse_rows(rows: [(Text, Text)]) -> List<Row> fails BadTag {
  claim fails == any row in rows { Locale.parse(row.0) fails or Locale.parse(row.1) fails }
  claim if succeeds {
    result.size == rows.size
      and every at, row in rows { result[at] == (Locale.parse(row.0), Locale.parse(row.1)) }
  }

  rows.map(((key, value)) => (Locale.parse(key), Locale.parse(value)))
}
