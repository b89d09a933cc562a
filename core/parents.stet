// Says which locale each one inherits its messages from. Every locale here is in canonical form.

import ./rows { Conflict, TableError }
import ./sides { Side }
import ./tags { Locale, undetermined }

// A child and its parent, or "und" if it has none.
pub type ParentRow = (Side, Side)

pub type Parents {
  index: Index,

  // How far a locale can climb. It covers each row's child, and all that they climb to.
  depths: Map<Locale, Size>,
}
  claim every child, _ in @index.parents { @depths.has(child) }
  claim depths_agree(@index, @depths)

// A loop is refused even if only part of it is in the rows, as when en's parent is en-GB.
pub fn Parents.new(rows: [ParentRow]) -> Parents fails TableError {
  claim terminates
  claim if succeeds { result.holds(rows) and not has_loop(rows) }
  claim if parents_disagree(rows) {
    fails :conflict(_)
  } else {
    succeeds or (fails :parent_loop(cycle) and is_loop(rows, cycle))
  }

  index = Index.new(rows)
  prove every child: Locale {
    every parent: Locale {
      (index.next(child) == parent)
        == (is_parent(rows, child, parent) and not is_last_ancestor(rows, child, parent))
    }
  }

  var depths = Map<Locale, Size>()
  for child, _ in index.parents { add_depths(index, child, edit depths) }
  parents = Parents { index, depths }
  proof rules_out_loops(parents, rows)
  parents
}

// Returns the locale, then its parent, and so on.
pub fn Parents.lineage(self, locale: Locale) -> List<Locale> {
  claim terminates
  claim @is_lineage(result, locale)
  claim every ancestor in result {
    reads_alike(ancestor, locale) or @has_row_into(ancestor, result)
  }

  var lineage: List<Locale> = [locale], current = locale
  loop {
    invariant lineage.size > 0 and lineage[lineage.size - 1] == current and @is_climb(lineage)

    decreases @depth(current)

    match @index.step(current) {
      :through(parent) => {
        lineage.push(parent)
        current = parent
      }
      :only_to(parent) => {
        // With an alias from en-GB to en, en climbs to en-001, whose parent is en again.
        lineage.push_unique(parent)
        return lineage
      }
      :top => return lineage
    }
  }
}

// Where a climb goes from a locale.
// - through: to its parent, and on to that one's ancestors.
// - only_to: to its parent and no further, since the parent's rows are for other regions.
// - top: nowhere, since it has no parent.
type Step = through(Locale) | only_to(Locale) | top

type Index {
  // Each child's parent. A child's rows may spell it in several ways, and one that names a dropped
  // region goes before the others.
  parents: Map<Locale, Side>,
  children: Set<Side>,
}

// A row may be repeated, but not contradicted.
fn Index.new(rows: [ParentRow]) -> Index fails TableError {
  claim if succeeds { result.holds(rows) }
  claim if parents_disagree(rows) { fails :conflict(_) } else { succeeds }

  var index = Index { parents: Map(), children: Set() }
  for at, (child, parent) in rows {
    invariant index.holds(rows[..at]) and not parents_disagree(rows[..at])

    edit known = index.parents.get_or_insert(child.locale, parent)
    if known.locale != parent.locale {
      fail :conflict(Conflict { table_name: "parents", key: "{child.locale}" })
    }

    if parent.dropped_region is not none { known = parent }
    index.children.add(child)
  }

  index
}

// Without a row, a locale's parent is the same language and script with no region. The script is
// never dropped, which is what keeps zh-Hant from inheriting from zh.
fn Index.step(self, child: Locale) -> Step {
  ordinary = Side { locale: Locale { ..child, region: none } }
  if @parents.get(child) is some(parent) {
    if parent.locale == undetermined { return :top }

    // A row may only spell out the ordinary parent, as one from pt-AO to pt does.
    if parent != ordinary or child.region is none { return :through(parent.locale) }
  } else if child.region is none {
    return :top
  }

  if @inherits_rows(child) { :through(ordinary.locale) } else { :only_to(ordinary.locale) }
}

// Whether a region climbs on from its ordinary parent. With an alias from pt-BR to pt, a row for
// pt-BR is filed under pt, but pt-AO doesn't inherit it.
fn Index.inherits_rows(self, child: Locale) -> Bool {
  parent = Locale { ..child, region: none }
  not @parents.has(parent)
    or @children.has(Side { locale: parent })
    or @children.has(Side { locale: parent, dropped_region: child.region })
}

// Returns a locale's parent, if the locale inherits that parent's ancestors too.
fn Index.next(self, child: Locale) -> Locale? {
  if @step(child) is :through(parent) { parent } else { none }
}

// Climbs from a locale until it reaches the top, or one whose depth is known, and records the
// depths on the way back.
fn add_depths(index: Index, start: Locale, edit depths: Map<Locale, Size>) fails TableError {
  proved require depths_agree(index, depths)
  claim if succeeds { depths_agree(index, depths) and depths.has(start) }

  // Only a real loop is refused.
  claim if fails {
    fails :parent_loop(cycle)
      and cycle.size >= 2
      and cycle[0] == cycle[cycle.size - 1]
      and every at in 1..cycle.size { index.next(cycle[at - 1]) == cycle[at] }
  }

  claim every locale, _ in old depths { depths.has(locale) }

  var path = List<Locale>(), positions = Map<Locale, Size>(), next: Locale? = start
  while next is some(locale) and not depths.has(locale) {
    invariant if path.is_empty() {
      next == start
    } else {
      path[0] == start and next == index.next(path[path.size - 1])
    }

    invariant every at in 1..path.size { index.next(path[at - 1]) == path[at] }
    invariant every seen, at in positions { at < path.size and path[at] == seen }

    // Each step uses a new row, or else drops a region or reaches the top.
    decreases (
      index.parents.keys().count(child => not positions.has(child)),
      if next is some(step) { 1 + Int(step.region is not none) } else { 0 },
    )

    if positions.get(locale) is some(at) { fail :parent_loop(path[at..] + [locale]) }
    positions[locale] = path.size
    path.push(locale)
    next = index.next(locale)
  }

  var depth: Size = if next is some(known) { depths[known] + 1 } else { 0 }
  for at, locale in reverse path {
    invariant at == 0
      or if index.next(path[at - 1]) is some(parent) {
        depths.has(parent) and depths[parent] < depth
      }

    invariant every later in path[..at] { not depths.has(later) }

    depths[locale] = depth
    depth += 1
  }
}

// Whether these rows make one locale the parent of another, by a row or for lack of one.
pub spec fn is_parent(rows: [ParentRow], child: Locale, parent: Locale) -> Bool {
  if any row in rows { row.0.locale == child } {
    has_row(rows, child, parent) and parent != undetermined
  } else {
    child.region is not none and parent == Locale { ..child, region: none }
  }
}

// Whether these rows stop a child's climb at this parent. That's so if it's the ordinary parent,
// its rows are all for other dropped regions, and no row of the child's names it by such a region.
pub spec fn is_last_ancestor(rows: [ParentRow], child: Locale, parent: Locale) -> Bool {
  child.region is not none
    and parent == Locale { ..child, region: none }
    and (any row in rows { row.0.locale == parent })
    and (every row in rows {
      if row.0.locale == parent {
        row.0.dropped_region is not none and row.0.dropped_region != child.region
      }
    })
    and every row in rows {
      if row.0.locale == child { row.1.dropped_region is none }
    }
}

// Whether a path climbs by these rows, and comes back to where it began.
pub spec fn is_loop(rows: [ParentRow], path: [Locale]) -> Bool {
  path.size >= 2 and path[0] == path[path.size - 1] and every at in 1..path.size {
    is_parent(rows, path[at - 1], path[at]) and not is_last_ancestor(rows, path[at - 1], path[at])
  }
}

pub spec fn has_loop(rows: [ParentRow]) -> Bool {
  any path: List<Locale> { is_loop(rows, path) }
}

pub spec fn parents_disagree(rows: [ParentRow]) -> Bool {
  any a in rows {
    any b in rows { a.0.locale == b.0.locale and a.1.locale != b.1.locale }
  }
}

spec fn has_row(rows: [ParentRow], child: Locale, parent: Locale) -> Bool {
  any row in rows { row.0.locale == child and row.1.locale == parent }
}

// Whether the index has all of these rows, and no others.
spec fn Index.holds(self, rows: [ParentRow]) -> Bool {
  (every (child, parent) in rows {
    @children.has(child)
      and @parents.has(child.locale)
      and @parents[child.locale].locale == parent.locale
      and (parent.dropped_region is none or @parents[child.locale].dropped_region is not none)
  })
    and (every child, parent in @parents {
      any row in rows { row.0.locale == child and row.1 == parent }
    })
    and every child in @children {
      any row in rows { row.0 == child }
    }
}

// Whether the table has just these rows, gives each locale the parent that they say, and stops its
// climb there just when they say.
pub spec fn Parents.holds(self, rows: [ParentRow]) -> Bool {
  @index.holds(rows) and every child: Locale {
    every parent: Locale {
      (@parent(child) == parent) == is_parent(rows, child, parent)
        and @stops_at(child, parent)
          == (is_parent(rows, child, parent) and is_last_ancestor(rows, child, parent))
    }
  }
}

// The parent that the table's own row gives, if it has one.
pub spec fn Parents.row_for(self, child: Locale) -> Locale? { @index.parents.get(child)?.locale }

pub spec fn Parents.parent(self, child: Locale) -> Locale? {
  match @index.step(child) {
    :through(parent) | :only_to(parent) => parent
    :top => none
  }
}

// Whether a child has this parent, but not the parent's ancestors.
pub spec fn Parents.stops_at(self, child: Locale, parent: Locale) -> Bool {
  @index.step(child) == :only_to(parent)
}

// Whether each locale in a path is followed by its parent, and the climb never stops there.
pub spec fn Parents.is_climb(self, path: [Locale]) -> Bool {
  every at in 1..path.size {
    @parent(path[at - 1]) == path[at] and not @stops_at(path[at - 1], path[at])
  }
}

// Whether a path climbs from this locale all the way to the top, or to a parent that it stops at.
pub spec fn Parents.is_lineage(self, path: [Locale], start: Locale) -> Bool {
  if path.size == 0 or path[0] != start { return false }

  last = path[path.size - 1]
  if path.size >= 2 and @stops_at(path[path.size - 2], last) {
    @is_climb(path[..path.size - 1])
  } else {
    @is_climb(path)
      and if @parent(last) is some(parent) { @stops_at(last, parent) and path.has(parent) }
  }
}

pub spec fn reads_alike(a: Locale, b: Locale) -> Bool {
  a.language == b.language and a.script == b.script
}

// Whether a step of the lineage follows a row to the target's language and script.
pub spec fn Parents.has_row_into(self, target: Locale, lineage: [Locale]) -> Bool {
  any at in 1..lineage.size {
    @row_for(lineage[at - 1]) == lineage[at] and reads_alike(lineage[at], target)
  }
}

spec fn depths_agree(index: Index, depths: Map<Locale, Size>) -> Bool {
  every child, depth in depths {
    if index.next(child) is some(parent) { depths.has(parent) and depths[parent] < depth }
  }
}

// A locale that `depths` lacks has no row, so its parent can only be itself without a region.
spec fn Parents.depth(self, locale: Locale) -> Int {
  if @depths.get(locale) is some(depth) { return depth }
  if locale.region is none {
    0
  } else {
    1 + (@depths.get(Locale { ..locale, region: none }) else 0)
  }
}

// In a table that was accepted, no climb comes back to where it began.
pub proof fn never_loops(parents: Parents, path: [Locale]) {
  require path.size >= 2, parents.is_climb(path)
  claim path[path.size - 1] != path[0]

  climbing_lowers_depth(parents, path)
}

proof fn rules_out_loops(parents: Parents, rows: [ParentRow]) {
  require parents.holds(rows)
  claim not has_loop(rows)

  prove every path: List<Locale> { not is_loop(rows, path) } by {
    if is_loop(rows, path) { never_loops(parents, path) }
  }
}

proof fn climbing_lowers_depth(parents: Parents, path: [Locale]) {
  require path.size >= 2, parents.is_climb(path)
  claim parents.depth(path[path.size - 1]) < parents.depth(path[0])

  if path.size > 2 { climbing_lowers_depth(parents, path[..path.size - 1]) }
}
