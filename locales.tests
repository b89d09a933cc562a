// Tries the whole package on generated tables, against a model that just scans their rows. The
// model takes `fill_out` as given, since the tests of aliases and likely parts cover that.

// There are few subtags, so that rows and requests often meet.
type Language = aa | bb | cc
type Script = latn | cyrl
type Region = us | gb
data Tag { language: Language, script: Script?, region: Region? }

data World {
  aliases: List<(Language, Language)>,
  likely: List<(Tag, Script, Region)>,
  parents: List<(Tag, Tag?)>,
  distances: List<(Tag, Tag, u8)>,
  supported: List<Tag>,
  default_tag: Tag,
}

fn Tag.text(self) -> Text {
  script: Text = if @script is some(part) { "-{part.name}" } else { "" }
  region: Text = if @region is some(part) { "-{part.name}" } else { "" }
  "{@language.name}{script}{region}"
}

fn Tag.locale(self) -> Locale {
  Locale.parse(@text()) catch e { panic("{e}") }
}

fn World.tables(self) -> Tables {
  Tables.new(
    aliases: @aliases.map(((from, to)) => (Text(from.name), Text(to.name))),
    likely: @likely.map(
      ((key, script, region)) => (key.text(), Tag { ..key, script, region }.text())
    ),
    parents: @parents.map(((child, parent)) => (child.text(), parent?.text() else "root")),
    distances: @distances.map(((from, to, distance)) => (from.text(), to.text(), Int(distance))),
  )
}

// Most generated tables have a loop or a conflict, so this keeps just the rows that can be added.
fn World.without_bad_rows(self) -> World {
  var kept = World { ..self, aliases: [], likely: [], parents: [], distances: [] }
  for row in @aliases {
    kept.keep_if_valid(World { ..kept, aliases: kept.aliases + [row] })
  }

  for row in @likely {
    kept.keep_if_valid(World { ..kept, likely: kept.likely + [row] })
  }

  for row in @parents {
    kept.keep_if_valid(World { ..kept, parents: kept.parents + [row] })
  }

  for row in @distances {
    kept.keep_if_valid(World { ..kept, distances: kept.distances + [row] })
  }

  kept
}

fn World.keep_if_valid(edit self, take larger: World) {
  _ = larger.tables() catch TableError(_) { return }
  self = larger
}

fn World.locales(self) -> List<Locale> { (@supported + [@default_tag]).map(tag => tag.locale()) }

// A locale with its script filled in, and its region as it was written.
fn with_script(filler: Tables, locale: Locale) -> Locale {
  Locale { ..filler.fill_out(locale), region: locale.region }
}

fn World.model_distance(self, filler: Tables, request: Locale, offer: Locale) -> Int? {
  (wanted, offered) = (filler.fill_out(request), filler.fill_out(offer))
  if wanted == offered { return 0 }
  applying = @distances.filter(((from, to, _)) => {
    covers(with_script(filler, from.locale()), wanted)
      and covers(with_script(filler, to.locale()), offered)
  })

  if applying.min_by(((from, to, _)) => (from.region is none, to.region is none)) is some(row) {
    return if row.2 <= 50 { Int(row.2) } else { none }
  }

  could_be_same_script =
    wanted.script == offered.script or wanted.script is none or offered.script is none
  if wanted.language == offered.language and could_be_same_script { 4 } else { none }
}

fn covers(side: Locale, locale: Locale) -> Bool {
  side == locale or side == Locale { ..locale, region: none }
}

fn World.model_chain(self, filler: Tables, chosen: Locale) -> List<Locale> {
  var found: List<Locale> = [chosen], next: Locale? = with_script(filler, chosen)
  while next is some(step) {
    found += @locales().filter(locale => with_script(filler, locale) == step)
    if step.region is none {
      main_region = Locale { ..step, region: filler.fill_out(step).region }
      found += @locales().filter(locale => with_script(filler, locale) == main_region)
    }

    next = match @parents.first_where(row => with_script(filler, row.0.locale()) == step) {
      some((_, parent)) => parent.map(tag => with_script(filler, tag.locale()))
      none => if step.region is none { none } else { Locale { ..step, region: none } }
    }
  }

  last = @default_tag.locale()
  Set.of(found[..found.find(last) else found.size]).into_list() + [last]
}

test "the choice and its chain agree with the model" (generated: World, requests: List<Tag>) {
  world = generated.without_bad_rows()
  filler = world.tables()
  requested = requests.map(tag => tag.locale())
  choice = Matcher.new(filler, world.locales(), world.default_tag.locale()).choose(requested)

  // Each is a cost, a request's position and a distance.
  var reachable = List<(Int, Int, Int)>()
  for position, request in requested {
    for offer in world.locales() {
      distance = world.model_distance(filler, request, offer) else continue
      reachable.push((5 * position + distance, position, distance))
    }
  }

  if reachable.min() is some((_, position, distance)) {
    expect choice.reason == Reason { position, distance }
    expect world.model_distance(filler, requested[position], choice.locale) == distance
  } else {
    expect choice.confidence == :no_match and choice.locale == world.default_tag.locale()
  }

  expect choice.chain == world.model_chain(filler, choice.locale)
}

test "without rows of parents, a chain has one language and one script" (generated: World) {
  world = World { ..generated, parents: [] }.without_bad_rows()
  filler = world.tables()
  chooser = Matcher.new(filler, world.locales(), world.default_tag.locale())
  for locale in world.locales() {
    chain = chooser.choose([locale]).chain
    expect chain[0] == locale
    for link in chain[..chain.size - 1] {
      expect filler.fill_out(link).language == filler.fill_out(locale).language
      expect filler.fill_out(link).script == filler.fill_out(locale).script
    }
  }
}
