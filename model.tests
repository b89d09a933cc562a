// A slow, plain model of the package, written from README.md and NOTES.md. It only scans rows, and
// imports nothing, so that a bug in the package can't be in the model too.
//
// It's built up in four layers, which come in this order below:
// - Rows is the five tables as they were written, and gives a tag its new names.
// - Reading is one way to fill a tag out, by some of the aliases and the likely rows.
// - Readings has all three of those, and picks the one that a tag calls for.
// - Model keeps what the readings say of every tag and row, and gives choices and chains.

// There are few subtags, so that rows and requests often meet.
pub type Language = aa | bb | cc
pub type Script = latn | cyrl
pub type Region = us | gb | ca
pub data Tag { language: Language? = none, script: Script? = none, region: Region? = none }

// As a parent, this is "root".
pub const und = Tag {}

pub fn Tag.text(self) -> Text {
  script: Text = if @script is some(part) { "-{part.name}" } else { "" }
  region: Text = if @region is some(part) { "-{part.name}" } else { "" }
  "{@language?.name else "und"}{script}{region}"
}

pub fn all_tags() -> List<Tag> {
  var all = List<Tag>()
  for language in or_none(Language.all) {
    for script in or_none(Script.all) {
      for region in or_none(Region.all) { all.push(Tag { language, script, region }) }
    }
  }

  all
}

pub fn or_none<T: Plain>(parts: [T]) -> List<T?> { parts.map(part => some(part)) + [none] }

fn Tag.without_region(self) -> Tag { Tag { ..self, region: none } }

// Whether the tag has each part that a row's key names.
fn Tag.fits(self, key: Tag) -> Bool {
  (key.language is none or key.language == @language)
    and (key.script is none or key.script == @script)
    and (key.region is none or key.region == @region)
}

// The most specific key has the smallest value.
fn Tag.vagueness(self) -> (Bool, Bool, Bool) {
  (@language is none, @script is none, @region is none)
}

fn Tag.is_whole(self) -> Bool { @vagueness() == (false, false, false) }

fn Tag.without_parts_of(self, key: Tag) -> Tag {
  Tag {
    language: if key.language is none { @language } else { none },
    script: if key.script is none { @script } else { none },
    region: if key.region is none { @region } else { none },
  }
}

pub fn Tag.filled_from(self, other: Tag) -> Tag {
  Tag {
    language: @language else other.language,
    script: @script else other.script,
    region: @region else other.region,
  }
}

// Rows: the tables as they were written.

// A longer list would nearly always let each script lead to the other.
pub type ScriptRows = List<(Script, Script)> where it.size <= 2

pub data Rows {
  aliases: List<(Tag, Tag)> = [],
  likely: List<(Tag, Tag)> = [],
  parents: List<(Tag, Tag)> = [],
  distances: List<(Tag, Tag, u8)> = [],
  scripts: ScriptRows = [],
}

fn Tag.renamed_by(self, alias: (Tag, Tag)) -> Tag {
  @without_parts_of(alias.0).filled_from(alias.1)
}

// Returns the most specific alias that changes a tag, if any does.
fn Rows.alias_for(self, tag: Tag) -> (Tag, Tag)? {
  @aliases
    .filter(((key, _)) => tag.fits(key) and (key != und or tag == und))
    .sorted_by(((key, _)) => key.vagueness())
    .first_where(alias => tag.renamed_by(alias) != tag)
}

fn Rows.renamed(self, tag: Tag) -> Tag? { tag.renamed_by(try @alias_for(tag)) }

// Returns a tag and its new names. The last can only be renamed again if the aliases loop.
fn Rows.names(self, tag: Tag) -> List<Tag> {
  var names: List<Tag> = [tag]
  while @renamed(names[names.size - 1]) is some(name) and not names.has(name) { names.push(name) }
  names
}

fn Rows.current(self, tag: Tag) -> Tag { @names(tag).last() else tag }

// Whether an alias is from a bare language to the same language.
fn is_usual(alias: (Tag, Tag)) -> Bool {
  alias.0 != und and alias.0 == Tag { language: alias.1.language }
}

pub fn Rows.without_usual_scripts(self) -> Rows {
  Rows { ..self, aliases: @aliases.filter(alias => not is_usual(alias) or alias.1.script is none) }
}

fn Rows.without_usual_regions(self) -> Rows {
  Rows { ..self, aliases: @aliases.filter(alias => not is_usual(alias) or alias.1.region is none) }
}

// Returns the new name and the old script of each alias that swaps a script for a region.
pub fn Rows.swaps(self) -> List<(Tag, Tag)> {
  @aliases
    .filter(((key, name)) => key.language == name.language)
    .filter(((key, _)) => key.vagueness() == (false, false, true))
    .filter(((_, name)) => name.vagueness() == (false, true, false))
    .map(((key, name)) => (name, Tag { ..name, script: key.script }))
}

// Whether an alias swaps this tag's script for a region that uses it. The likely table says which
// script a region uses, or else the swaps do.
fn Rows.is_swapped(self, tag: Tag) -> Bool {
  (_, name) = @aliases.first_where(row => row.0 == tag.without_region()) else return false
  said = (name, Tag { ..name, script: tag.script })
  if tag.language != name.language or not @swaps().has(said) { return false }

  given = @likely
    .filter(((key, guess)) => key == name and guess.script is not none)
    .map(((key, guess)) => (key, Tag { ..key, script: guess.script }))
  if agreed(given).is_empty() { agreed(@swaps()).has(said) } else { given.has(said) }
}

// Returns each of a tag's names whose script the next name lacks.
fn Rows.losing_script(self, tag: Tag) -> List<Tag> {
  names = @names(tag)
  names[..names.size - 1].filter(name => name.script is not none and @renamed(name)?.script is none)
}

// Whether these likely rows put the new name of the alias that drops a tag's script in that script,
// or else a new name of that script in the language that was written.
fn Rows.is_implied(self, written: Tag, tag: Tag, likely: [(Tag, Tag)]) -> Bool {
  (key, name) = @alias_for(tag) else return false
  new_name = Tag { language: tag.language }.renamed_by((key, name))
  (@names(new_name) + @names(Tag { language: written.language, script: tag.script })).any(
    other => other.script is none and guess_parts(likely, other).script == tag.script
  )
}

// A tag under its current name, in the first script that it lost to a swap, or to a name that
// implies it. With no rows to say what's implied, that goes for the script that it was written in.
fn Rows.respelled(self, tag: Tag, implying: List<(Tag, Tag)>?) -> Tag {
  kept = @losing_script(tag).first_where(name => {
    @is_swapped(name) or match implying {
      some(likely) => @is_implied(tag, name, likely)
      none => name.script == tag.script
    }
  })

  Tag { script: kept?.script }.filled_from(@current(tag))
}

fn Rows.under_current_names(
  self,
  likely: [(Tag, Tag)],
  implying: List<(Tag, Tag)>?,
) -> List<(Tag, Tag)> {
  own = likely.map(((key, guess)) => {
    kept = Tag { script: guess.script, region: guess.without_parts_of(key).region }
    (key, @respelled(guess, implying).filled_from(kept))
  })

  without_usual = @without_usual_scripts().without_usual_regions()
  var inherited = List<(Tag, Tag)>()
  for at, (key, written) in likely {
    if key.is_whole() { continue }

    // A row that only repeats its key's region lends none.
    is_repeated = key.region is not none and written.filled_from(key).region == key.region
    guess = if is_repeated { own[at].1.without_region() } else { own[at].1 }
    partial = @names_for_row(key, guess).filter(name => not name.is_whole())
    inherited += (without_usual.names_for_row(key, guess) + partial).map(name => {
      (
        name,
        if key.script is none or name.script is none {
          guess
        } else {
          Tag { ..guess, script: none }
        },
      )
    })
  }

  own + completing_each_other(giving_way_to(own, inherited))
}

// A row goes no further than a name that has every part, if the next has another script or region
// than the guess.
fn Rows.names_for_row(self, key: Tag, guess: Tag) -> List<Tag> {
  var names = List<Tag>()
  for name in @names(key) {
    agrees = name.filled_from(guess).fits(Tag { ..guess, language: none })
    if names.last() is some(last) and last.is_whole() and not agrees { break }
    names.push(name)
  }

  names
}

fn completing_each_other(rows: [(Tag, Tag)]) -> List<(Tag, Tag)> {
  rows.map(((key, guess)) => {
    var fuller = guess
    for other in rows {
      if other.0 == key { fuller = fuller.filled_from(other.1) }
    }

    (key, fuller)
  })
}

fn Rows.current_likely(self, implying: List<(Tag, Tag)>?) -> List<(Tag, Tag)> {
  said = giving_way_to(@likely, agreed(@swaps()))
  implied = giving_way_to(@likely, agreed(@under_current_names(said, implying)))
  implied + giving_way_to(implied, @under_current_names(@likely, implying))
}

fn giving_way_to(others: [(Tag, Tag)], rows: [(Tag, Tag)]) -> List<(Tag, Tag)> {
  rows.filter(row => not others.any(other => other.0 == row.0))
}

fn agreed(rows: [(Tag, Tag)]) -> List<(Tag, Tag)> {
  rows.filter(row => rows.all(other => other.0 != row.0 or other.1 == row.1))
}

fn guess_parts(likely: [(Tag, Tag)], start: Tag) -> Tag {
  var tag = start
  if tag == und { return und }
  loop {
    (_, guess) = likely
        .filter(((key, _)) => key.language == tag.language and tag.fits(key))
        .filter(((_, guess)) => tag.filled_from(guess) != tag)
        .min_by(((key, _)) => key.vagueness())
      else return tag
    tag = tag.filled_from(guess)
  }
}

// Reading: one way to fill a tag out.

// `written` may lack some of the aliases, and `likely` is its likely rows under current names.
// `implying` is those rows too, but no alias has taken a script from a guess.
data Reading { written: Rows, implying: List<(Tag, Tag)>, likely: List<(Tag, Tag)> }

fn Reading.new(written: Rows) -> Reading {
  implying = agreed(written.current_likely(none))
  Reading { written, implying, likely: written.current_likely(implying) }
}

fn Reading.undisputed(self) -> Reading { Reading { ..self, likely: agreed(@likely) } }

fn Reading.fill_out(self, tag: Tag) -> Tag {
  guess_parts(@likely, @written.respelled(tag, @implying))
}

fn Reading.row_script(self, tag: Tag) -> Script? {
  if tag.region is none { return none }
  @likely.first_where(row => row.0 == Tag { ..tag, script: none })?.1.script
}

fn Reading.has_main_region(self, tag: Tag) -> Bool {
  name = @written.respelled(tag, @implying).filled_from(Tag { script: tag.script })
  homes = [name, Tag { ..name, language: @fill_out(tag).language }]
  name.script is not none
    and name.script == @fill_out(tag).script
    and name.region is none
    and @likely.any(((key, guess)) => homes.has(key) and guess.region is not none)
}

// Readings: which way a tag calls for.

// The ways to read a tag: by all the aliases, as if none gave a bare language a script, and as if
// none gave it a region either. Its methods pick one of them for a tag, and answer by that.
data Readings {
  with_usual_parts: Reading,
  without_usual_scripts: Reading,
  without_usual_parts: Reading,
}

fn Rows.readings(self) -> Readings {
  Readings {
    with_usual_parts: Reading.new(self),
    without_usual_scripts: Reading.new(@without_usual_scripts()).undisputed(),
    without_usual_parts: Reading.new(@without_usual_scripts().without_usual_regions()).undisputed(),
  }
}

fn Readings.reading_for(self, tag: Tag) -> read Reading {
  if @has_own_region(tag) { return @without_usual_parts }
  if @has_own_script(tag) or @loses_row(tag) { @without_usual_scripts } else { @with_usual_parts }
}

// Returns the reading by which to fill a tag out, and its spelling. One that would lose its row is
// read as its new name, if that has the right script.
fn Readings.reading_and_spelling(self, tag: Tag) -> (read Reading, Tag) {
  if @loses_row(tag) and not @has_own_region(tag) and not @has_own_script(tag) {
    new_name = @without_usual_scripts.written.respelled(tag, @without_usual_scripts.implying)
    if @with_usual_parts.fill_out(new_name).script == @without_usual_scripts.fill_out(tag).script {
      return (@with_usual_parts, new_name)
    }
  }

  (@reading_for(tag), tag)
}

// The usual region has no say where a likely row for a tag's language and script gives one.
fn Readings.has_own_region(self, tag: Tag) -> Bool {
  names = @without_usual_parts.written.names(tag) + [@without_usual_parts.fill_out(tag)]
  languages = names.map(name => name.language)
  @without_usual_parts.has_main_region(tag) and @with_usual_parts.written.aliases.any(alias => {
    is_usual(alias) and alias.1.region is not none and languages.has(alias.0.language)
  })
}

// The usual script has no say where a likely row for a tag's language and region gives one, or the
// tag keeps its own.
fn Readings.has_own_script(self, tag: Tag) -> Bool {
  written = @without_usual_scripts.written
  home = Tag {
    language: @without_usual_scripts.fill_out(tag).language,
    region: written.current(tag).region,
  }

  @without_usual_scripts.row_script(home) is not none
    or written.losing_script(tag).any(name => written.is_swapped(name))
}

// Whether a usual script overrules the row of the first region on a tag's way that has one.
fn Readings.loses_row(self, tag: Tag) -> Bool {
  by_row = @without_usual_scripts.written.names(tag)
    .filter_map(name => @without_usual_scripts.row_script(name))
    .first()
  script = @with_usual_parts.fill_out(tag).script
  by_row is not none and script != by_row and script != @without_usual_scripts.fill_out(tag).script
}

fn Readings.fill_out(self, tag: Tag) -> Tag {
  (reading, spelling) = @reading_and_spelling(tag)
  reading.fill_out(spelling)
}

// A tag under its current name, with its language and script filled in but not its region.
fn Readings.with_script(self, tag: Tag) -> Tag {
  (reading, spelling) = @reading_and_spelling(tag)
  Tag { ..reading.fill_out(spelling), region: reading.written.current(spelling).region }
}

// A side of a row under its current name, and the region that it named if an alias dropped that.
data Side { tag: Tag, dropped: Region? = none }

// The rows of parents and distances under current names.
data Sides { parents: List<(Side, Side)>, distances: List<(Side, Side, u8)> }

// A side that's written with no region has none, if it had none under some name in its final
// language and script.
fn Readings.side(self, written: Tag) -> Side {
  tag = @with_script(written)
  names = @reading_for(written).written.names(written)
  if written.region is not none {
    regions = names.filter_map(name => name.region)
    return Side { tag, dropped: if tag.region is none { regions.last() } else { none } }
  }

  is_general = names.any(name => name.language == tag.language and tag.without_region().fits(name))
  Side { tag: if is_general { tag.without_region() } else { tag } }
}

fn Readings.sides(self) -> Sides {
  written = @with_usual_parts.written
  Sides {
    parents: written.parents.map(((child, parent)) => {
      (@side(child), if parent == und { Side { tag: und } } else { @side(parent) })
    }),
    distances: written.distances.map(((from, to, distance)) => (@side(from), @side(to), distance)),
  }
}

// Model: ancestors, choices and chains.

// The tables once they've been read, which is what the tests ask for answers. There are few tags
// and reading one is slow, so each is read just once.
pub type Model {
  filled_out: Map<Tag, Tag>,
  with_scripts: Map<Tag, Tag>,
  rows: Sides,
  scripts: ScriptRows,
}

pub fn Rows.model(self) -> Model {
  readings = @readings()
  Model {
    filled_out: Map.of(all_tags(), tag => (tag, readings.fill_out(tag))),
    with_scripts: Map.of(all_tags(), tag => (tag, readings.with_script(tag))),
    rows: readings.sides(),
    scripts: @scripts,
  }
}

pub fn Model.fill_out(self, tag: Tag) -> Tag { @filled_out[tag] }

fn Model.with_script(self, tag: Tag) -> Tag { @with_scripts[tag] }

// A tag in a climb, and the region that it was reached from if it's that region's ordinary parent.
data Step { tag: Tag, from: Region? = none }

// A row for a dropped region doesn't apply where the climb has come from another region.
fn parent_in(rows: [(Side, Side)], step: Step) -> Step? {
  applying = rows.filter(((child, _)) => {
    child.tag == step.tag
      and (child.dropped is none or (step.from else child.dropped) == child.dropped)
  })

  tag = match applying.first() {
    some((_, parent)) => if parent.tag == und { return none } else { parent.tag }
    none => if step.tag.region is none { return none } else { step.tag.without_region() }
  }

  is_ordinary = tag == step.tag.without_region() and applying.all(row => row.1.dropped is none)
  Step { tag, from: if is_ordinary { step.tag.region } else { none } }
}

pub fn Model.lineage(self, tag: Tag) -> List<Tag> {
  var step = Step { tag: @with_script(tag) }
  var lineage: List<Tag> = [step.tag]
  while parent_in(@rows.parents, step) is some(parent) {
    lineage.push_unique(parent.tag)
    step = parent
  }

  lineage
}

// The three numbers of `Options`, with the defaults that README.md gives.
pub data Costs { other_region: u8 = 4, later_request: u8 = 5, max_distance: u8 = 50 }

fn Model.distance(self, request: Tag, offer: Tag, other_region: u8) -> u8? {
  (wanted, offered) = (@fill_out(request), @fill_out(offer))
  if wanted == offered { return 0 }
  applying =
    @rows.distances.filter(((from, to, _)) => @covers(from, request) and @covers(to, offer))
  best = applying.min_by(((from, to, _)) => (@looseness(from, request), @looseness(to, offer)))
  if best is some(row) { return row.2 }

  is_same_language = wanted.language is not none and wanted.language == offered.language
  could_be_same_script =
    wanted.script == offered.script or wanted.script is none or offered.script is none
  if is_same_language and could_be_same_script { other_region } else { none }
}

fn Model.covers(self, side: Side, tag: Tag) -> Bool {
  if side.dropped is none {
    [@fill_out(tag), @fill_out(tag).without_region()].has(side.tag)
  } else {
    [side.tag, Tag { ..side.tag, region: side.dropped }].has(@with_script(tag))
  }
}

// A side that names a region goes first, and most of all if it has the tag's own current name.
fn Model.looseness(self, side: Side, tag: Tag) -> (Bool, Bool) {
  names_region = (side.tag.region else side.dropped) is not none
  (not names_region, names_region and side.tag != @with_script(tag))
}

// The confidences of a match, from the best to the worst.
pub type Fit = exact | equivalent | high | low

fn Model.fit(self, request: Tag, offer: Tag) -> Fit {
  (wanted, offered) = (@fill_out(request), @fill_out(offer))
  if request == offer {
    :exact
  } else if wanted == offered {
    :equivalent
  } else if wanted.without_region() == offered.without_region() {
    :high
  } else {
    :low
  }
}

// Returns the fewest steps up from the request, and then down to the offer.
fn Model.steps_between(self, request: Tag, offer: Tag) -> (Int, Int)? {
  (ups, downs) = (@lineage(request), @lineage(offer))
  ups.filter_map(tag => (try ups.find(tag), try downs.find(tag))).min()
}

// The fields are in the order in which NOTES.md breaks ties, and the smaller value wins.
pub data Rank {
  total: Int,
  position: Int,
  fit: Int,
  is_unlisted: Bool,
  listed_at: Int,
  is_unrelated: Bool,
  steps: (Int, Int),
  is_abroad: Bool,
  is_minor_region: Bool,
}

pub Rank is Ordered

pub data Match { offer: Tag, position: Int, distance: u8, fit: Fit, rank: Rank }

// Returns each pair of a request and a supported locale in its reach, the best first.
pub fn Model.matches(self, supported: [Tag], requests: [Tag], costs: Costs) -> List<Match> {
  var matches = List<Match>()
  for offer in supported {
    offered = @fill_out(offer)
    listed_at = requests.find_where(tag => tag.region is not none and @fill_out(tag) == offered)
    for position, request in requests {
      distance = @distance(request, offer, costs.other_region) else continue
      if distance > costs.max_distance { continue }
      fit = @fit(request, offer)
      steps = @steps_between(request, offer)
      rank = Rank {
        total: position * costs.later_request + distance,
        position,
        fit: Int(fit),
        is_unlisted: listed_at is none,
        listed_at: listed_at else 0,
        is_unrelated: steps is none,
        steps: steps else (0, 0),
        is_abroad: offered.region != @fill_out(request).region,
        is_minor_region: offered != @fill_out(@with_script(offer).without_region()),
      }

      matches.push(Match { offer, position, distance, fit, rank })
    }
  }

  // The sort is stable, so the order of the supported list breaks the last tie.
  matches.sorted_by(found => found.rank)
}

pub fn Model.chain(self, supported: [Tag], chosen: Tag, default_tag: Tag) -> List<Tag> {
  var found: List<Tag> = [chosen]
  for step in @lineage(chosen) {
    found += supported.filter(tag => @with_script(tag) == step)
    if step.region is none {
      main_region = Tag { ..step, region: @fill_out(step).region }
      found += supported.filter(tag => @with_script(tag) == main_region)
    }
  }

  Set.of(found[..found.find(default_tag) else found.size]).into_list() + [default_tag]
}

fn Model.passes_script_rule(self, chosen: Tag, tag: Tag) -> Bool {
  (mine, other) = (@fill_out(chosen), @fill_out(tag))
  if mine.script is none and other.script is none {
    return mine.language is not none and mine.language == other.language
  }

  mine.script == other.script
    or @scripts.any(((from, to)) => mine.script == from and other.script == to)
}

// Follows the steps that README.md gives. `matches` is what `Model.matches` returns for the
// supported locales, so its first entry for any of them is the choice among just those.
pub fn Model.personal_chain(
  self,
  supported: [Tag],
  matches: [Match],
  default_tag: Tag,
) -> List<Tag> {
  chosen = matches.first()?.offer else default_tag
  if chosen == default_tag { return [default_tag] }

  passing = supported.filter(tag => @passes_script_rule(chosen, tag))
  var chain = @chain(supported, chosen, default_tag).filter(tag => tag != default_tag)
  loop {
    candidates = passing.filter(tag => not chain.has(tag)) + [default_tag]
    next = matches.first_where(found => candidates.has(found.offer))?.offer else default_tag
    if next == default_tag { return chain + [default_tag] }
    chain += @chain(supported, next, default_tag)
      .filter(tag => tag != default_tag and candidates.has(tag))
  }
}

// Returns what a limit leaves of a personal chain. Rule 7 of NOTES.md spares the ordinary one.
pub fn shortened(personal: [Tag], ordinary: [Tag], limit: Size) -> List<Tag> {
  var chain = copy personal
  while chain.size > max(limit, 2) and not ordinary.has(chain[chain.size - 2]) {
    _ = chain.remove(chain.size - 2)
  }

  chain
}

// Which tables are refused, and which ones a test should use.

pub type Fault = conflict(Text) | alias_loop | parent_loop

// Returns every reason to refuse the rows.
pub fn Rows.faults(self) -> List<Fault> {
  // Sifting tries the aliases and likely rows first, and those only need one reading.
  has_sides = not (@parents.is_empty() and @distances.is_empty())
  current = if has_sides { @readings().sides() } else { Sides { parents: [], distances: [] } }
  parents = current.parents.map(((child, parent)) => (child.tag, parent.tag))
  distances = current.distances.map(((from, to, distance)) => ((from.tag, to.tag), distance))
  var faults = List<Fault>()
  if disagree(@aliases) { faults.push(:conflict("aliases")) }
  if disagree(Reading.new(self).likely) { faults.push(:conflict("likely")) }
  if disagree(parents) { faults.push(:conflict("parents")) }
  if disagree(distances) { faults.push(:conflict("distances")) }
  if @aliases.any(((key, _)) => @renamed(@current(key)) is not none) { faults.push(:alias_loop) }
  if parents.any(((child, _)) => climbs_forever(current.parents, child)) {
    faults.push(:parent_loop)
  }

  faults
}

fn disagree<K: Equal, V: Equal>(rows: [(K, V)]) -> Bool {
  rows.any(a => rows.any(b => a.0 == b.0 and a.1 != b.1))
}

// A climb that ends uses each row at most once, and drops at most one region before and after it.
fn climbs_forever(parents: [(Side, Side)], start: Tag) -> Bool {
  var step = Step { tag: start }
  for _ in 0..2 * parents.size + 2 { step = parent_in(parents, step) else return false }
  true
}

// Most generated tables have a loop or a conflict. This adds their rows one at a time, and returns
// the good ones, and each table that a bad one would have made.
pub fn Rows.sift(self) -> (Rows, List<Rows>) {
  var good = Rows { scripts: @scripts }, bad = List<Rows>()
  for row in @aliases {
    good.grow_to(Rows { ..good, aliases: good.aliases + [row] }, edit bad)
  }

  for row in @likely {
    good.grow_to(Rows { ..good, likely: good.likely + [row] }, edit bad)
  }

  for row in @parents {
    good.grow_to(Rows { ..good, parents: good.parents + [row] }, edit bad)
  }

  for row in @distances {
    good.grow_to(Rows { ..good, distances: good.distances + [row] }, edit bad)
  }

  (good, bad)
}

fn Rows.grow_to(edit self, take larger: Rows, edit bad: List<Rows>) {
  if larger.faults().is_empty() { self = larger } else { bad.push(larger) }
}

pub fn Rows.without_bad_rows(self) -> Rows { @sift().0 }

// Whether, in any reading, a row that a swap implies meets an old name's row under a further name,
// and outranks something that it says. Two written rows would add up there, or disagree.
pub fn Rows.outranks_a_row(self) -> Bool {
  readings = @readings()
  said = giving_way_to(@likely, agreed(@swaps()))
  [readings.with_usual_parts, readings.without_usual_scripts, readings.without_usual_parts].any(
    reading => {
      [none, some(reading.implying)].any(implying => {
        lent = giving_way_to(said + @likely, reading.written.under_current_names(said, implying))
        reading.written.under_current_names(@likely, implying).any(((key, guess)) => {
          lent.any(row => row.0 == key and guess.filled_from(row.1) != row.1)
        })
      })
    }
  )
}
