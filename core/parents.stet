// Says which locale each one inherits its messages from. Every locale here is in canonical form.

import ./rows { Row, TableError, disagree, index_rows, is_index_of }
import ./sides { Fence }
import ./tags { Locale, undetermined }

pub type Parents {
  rows: Map<Locale, Locale>,
  pub readonly fence: Fence,

  // How far a locale can climb. It covers each row's child, and all that they climb to.
  depths: Map<Locale, Size>,
}
  claim every child, _ in @rows { @depths.has(child) }
  claim depths_agree(@rows, @fence, @depths)

// A row gives a child and its parent, or "und" if it has none. A loop is refused even if only part
// of it is in the rows, as when en's parent is en-GB.
pub fn Parents.new(rows: [Row], fence: Fence) -> Parents fails TableError {
  claim terminates
  claim if succeeds {
    result.holds(rows) and identical(result.fence, fence) and not has_loop(rows, fence)
  }

  claim if disagree(rows) {
    fails :conflict(_)
  } else {
    succeeds or (fails :parent_loop(cycle) and is_loop(rows, fence, cycle))
  }

  index = index_rows("parents", rows)
  var depths = Map<Locale, Size>()
  for child, _ in index { add_depths(index, fence, child, edit depths) }
  parents = Parents { rows: index, fence, depths }
  proof rules_out_loops(parents, rows)
  parents
}

// Returns the locale, then its parent, and so on. It ends at a parent that the fence stops it at.
pub fn Parents.lineage(self, locale: Locale) -> List<Locale> {
  claim terminates
  claim @is_lineage(result, locale)
  claim every ancestor in result {
    reads_alike(ancestor, locale) or @has_row_into(ancestor, result)
  }

  var lineage: List<Locale> = [locale], current = locale
  while step_up(@rows, @fence, current) is some(parent) {
    invariant lineage.size > 0 and lineage[lineage.size - 1] == current and @is_climb(lineage)

    decreases @depth(current)

    lineage.push(parent)
    current = parent
  }

  // That parent may be there already. With an alias from en-GB to en, en-GB climbs to en-001, whose
  // parent is en.
  if parent_of(@rows, current) is some(parent) { lineage.push_unique(parent) }
  lineage
}

// Returns a locale's parent, if the locale inherits that parent's ancestors too.
fn step_up(rows: Map<Locale, Locale>, fence: Fence, child: Locale) -> Locale? {
  parent = try parent_of(rows, child)
  if fence.stops(child, parent) { none } else { parent }
}

// Without a row, a locale's parent is the same language and script with no region. The script is
// never dropped, which is what keeps zh-Hant from inheriting from zh.
fn parent_of(rows: Map<Locale, Locale>, child: Locale) -> Locale? {
  if rows.get(child) is some(parent) {
    if parent == undetermined { none } else { parent }
  } else if child.region is not none {
    Locale { ..child, region: none }
  } else {
    none
  }
}

// Climbs from a locale until it reaches the top, or one whose depth is known, and records the
// depths on the way back.
fn add_depths(
  rows: Map<Locale, Locale>,
  fence: Fence,
  start: Locale,
  edit depths: Map<Locale, Size>,
) fails TableError {
  proved require depths_agree(rows, fence, depths)
  claim if succeeds { depths_agree(rows, fence, depths) and depths.has(start) }

  // Only a real loop is refused.
  claim if fails {
    fails :parent_loop(cycle)
      and cycle.size >= 2
      and cycle[0] == cycle[cycle.size - 1]
      and every at in 1..cycle.size { step_up(rows, fence, cycle[at - 1]) == cycle[at] }
  }

  claim every locale, _ in old depths { depths.has(locale) }

  var path = List<Locale>(), positions = Map<Locale, Size>(), next: Locale? = start
  while next is some(locale) and not depths.has(locale) {
    invariant if path.is_empty() {
      next == start
    } else {
      path[0] == start and next == step_up(rows, fence, path[path.size - 1])
    }

    invariant every at in 1..path.size { step_up(rows, fence, path[at - 1]) == path[at] }
    invariant every seen, at in positions { at < path.size and path[at] == seen }

    // Each step uses a new row, or else drops a region or reaches the top.
    decreases (
      rows.keys().count(child => not positions.has(child)),
      if next is some(step) { 1 + Int(step.region is not none) } else { 0 },
    )

    if positions.get(locale) is some(at) { fail :parent_loop(path[at..] + [locale]) }
    positions[locale] = path.size
    path.push(locale)
    next = step_up(rows, fence, locale)
  }

  for locale in reverse path {
    depths[locale] = if step_up(rows, fence, locale) is some(parent) {
      depths[parent] + 1
    } else {
      0
    }
  }
}

// Whether these rows make one locale the parent of another, by a row or for lack of one.
pub spec fn is_parent(rows: [Row], child: Locale, parent: Locale) -> Bool {
  if any row in rows { row.0 == child } {
    rows.has((child, parent)) and parent != undetermined
  } else {
    child.region is not none and parent == Locale { ..child, region: none }
  }
}

// Whether a path climbs by these rows, and comes back to where it began.
pub spec fn is_loop(rows: [Row], fence: Fence, path: [Locale]) -> Bool {
  path.size >= 2 and path[0] == path[path.size - 1] and every at in 1..path.size {
    is_parent(rows, path[at - 1], path[at]) and not fence.stops(path[at - 1], path[at])
  }
}

pub spec fn has_loop(rows: [Row], fence: Fence) -> Bool {
  any path: List<Locale> { is_loop(rows, fence, path) }
}

// Whether the table has just these rows, and gives each locale the parent that they say.
pub spec fn Parents.holds(self, rows: [Row]) -> Bool {
  is_index_of(@rows, rows) and every child: Locale {
    every parent: Locale { (@parent(child) == parent) == is_parent(rows, child, parent) }
  }
}

// The parent that the table's own row gives, if it has one.
pub spec fn Parents.row_for(self, child: Locale) -> Locale? { @rows.get(child) }

pub spec fn Parents.parent(self, child: Locale) -> Locale? { parent_of(@rows, child) }

// Whether each locale in a path is followed by its parent, with no fence between them.
pub spec fn Parents.is_climb(self, path: [Locale]) -> Bool {
  every at in 1..path.size {
    @parent(path[at - 1]) == path[at] and not @fence.stops(path[at - 1], path[at])
  }
}

// Whether a path climbs from this locale all the way to the top, or to a parent behind the fence.
pub spec fn Parents.is_lineage(self, path: [Locale], start: Locale) -> Bool {
  if path.size == 0 or path[0] != start { return false }

  last = path[path.size - 1]
  if path.size >= 2 and @fence.stops(path[path.size - 2], last) {
    @is_climb(path[..path.size - 1]) and @parent(path[path.size - 2]) == last
  } else {
    @is_climb(path)
      and if @parent(last) is some(parent) { @fence.stops(last, parent) and path.has(parent) }
  }
}

pub spec fn reads_alike(a: Locale, b: Locale) -> Bool {
  a.language == b.language and a.script == b.script
}

// Whether a step of the lineage follows a row to the target's language and script.
pub spec fn Parents.has_row_into(self, target: Locale, lineage: [Locale]) -> Bool {
  any at in 1..lineage.size {
    @row_for(lineage[at - 1]) == lineage[at] and reads_alike(lineage[at], target)
  }
}

spec fn depths_agree(rows: Map<Locale, Locale>, fence: Fence, depths: Map<Locale, Size>) -> Bool {
  every child, depth in depths {
    if step_up(rows, fence, child) is some(parent) { depths.has(parent) and depths[parent] < depth }
  }
}

// A locale that `depths` lacks has no row, so its parent can only be itself without a region.
spec fn Parents.depth(self, locale: Locale) -> Int {
  if @depths.get(locale) is some(depth) { return depth }
  if locale.region is none {
    0
  } else {
    1 + (@depths.get(Locale { ..locale, region: none }) else 0)
  }
}

// In a table that was accepted, no climb comes back to where it began.
pub proof fn never_loops(parents: Parents, path: [Locale]) {
  require path.size >= 2, parents.is_climb(path)
  claim path[path.size - 1] != path[0]

  climbing_lowers_depth(parents, path)
}

proof fn rules_out_loops(parents: Parents, rows: [Row]) {
  require parents.holds(rows)
  claim not has_loop(rows, parents.fence)

  prove every path: List<Locale> { not is_loop(rows, parents.fence, path) } by {
    if is_loop(rows, parents.fence, path) { never_loops(parents, path) }
  }
}

proof fn climbing_lowers_depth(parents: Parents, path: [Locale]) {
  require path.size >= 2, parents.is_climb(path)
  claim parents.depth(path[path.size - 1]) < parents.depth(path[0])

  if path.size > 2 { climbing_lowers_depth(parents, path[..path.size - 1]) }
}
