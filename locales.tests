// Tries the whole package on generated tables, against the model in model.tests.

import random
import ./model { Costs, Fault, Language, Region, Rows, Script, Tag, all_tags, or_none }

fn Tag.locale(self) -> Locale {
  Locale.parse(@text()) catch e { panic("{e}") }
}

fn as_locales(list: [Tag]) -> List<Locale> { list.map(tag => tag.locale()) }

fn as_text(pairs: [(Tag, Tag)]) -> List<(Text, Text)> {
  pairs.map(((key, value)) => (key.text(), value.text()))
}

fn Rows.tables(self) -> Tables {
  Tables.new(
    aliases: as_text(@aliases),
    likely: as_text(@likely),
    parents: as_text(@parents),
    distances: @distances.map(((from, to, distance)) => (from.text(), to.text(), Int(distance))),
    scripts: @scripts.map(((from, to)) => (Text(from.name), Text(to.name))),
  )
}

fn Rows.refusal(self) -> Fault? {
  _ = @tables() catch TableError(problem) {
    return match problem {
      :conflict(conflict) => Fault.conflict(conflict.table_name)
      :alias_loop(_) => Fault.alias_loop
      :parent_loop(_) => Fault.parent_loop
      :bad_script(side) => panic("the model has no script like {side}")
    }
  }

  none
}

test "tables are refused only for a fault that the model finds, and always then" (generated: Rows) {
  set_time_limit(120s)
  _ = expect_refusals(generated)
}

// Returns the good rows, since sifting them is slow.
fn expect_refusals(generated: Rows) -> Rows {
  (good, bad) = generated.sift()
  expect good.refusal() is none

  // Sifting never tries a row that mends an earlier one, so whole tables are tried too.
  for given in bad + [generated, Rows { ..good, parents: generated.parents }] {
    if given.refusal() is some(fault) {
      expect given.faults().has(fault)
    } else {
      expect given.faults().is_empty()
    }
  }

  good
}

test "every tag is filled out, and has its ancestors, as in the model" (generated: Rows) {
  expect_names(generated.without_bad_rows())
}

fn expect_names(given: Rows) {
  built = given.tables()
  plain = given.model()
  for tag in all_tags() {
    expect built.fill_out(tag.locale()) == plain.fill_out(tag).locale()
    expect built.lineage(tag.locale()) == as_locales(plain.lineage(tag))
  }
}

// With no costs, `Options` is left as it is.
fn as_options(costs: Costs?) -> Options {
  Costs { other_region, later_request, max_distance } = costs else return Options {}
  Options { other_region, later_request, max_distance }
}

// Compares the choice with the model's. It then stops supporting the winner and chooses again,
// until the default wins, so that ties further down are tried too.
fn expect_choices(given: Rows, offers: [Tag], default_tag: Tag, requests: [Tag], costs: Costs?) {
  built = given.tables()
  settings = as_options(costs)
  plain = given.model()
  matches = plain.matches(offers, requests, costs else Costs {})
  var supported = copy offers
  loop {
    chooser = Matcher.new(built, as_locales(supported), default_tag.locale(), settings)
    choice = chooser.choose(as_locales(requests))
    best = matches.first_where(found => supported.has(found.offer))
    winner = best?.offer else default_tag
    expect choice.locale == winner.locale()
    expect choice.confidence.name == (best?.fit.name else "no_match")
    expect choice.reason
      == best.map(found => Reason { position: found.position, distance: found.distance })
    expect choice.chain == as_locales(plain.chain(supported, winner, default_tag))
    if winner == default_tag { return }
    supported.retain(tag => tag != winner)
  }
}

test "each choice and its chain agree with the model" (
  generated: Rows,
  others: List<Tag>,
  default_tag: Tag,
  requests: List<Tag>,
  costs: Costs?,
) {
  set_time_limit(120s)
  expect_choices(generated.without_bad_rows(), others + [default_tag], default_tag, requests, costs)
}

type FewTags = List<Tag> where it.size <= 3

// With so many offers, most choices are ties and most chains are long.
test "they agree when every tag is supported" (
  generated: Rows,
  seed: u64,
  requests: FewTags,
  costs: Costs?,
) {
  set_time_limit(120s)
  var supported = all_tags(), rng = random.new(seed)
  rng.shuffle(edit supported)
  default_tag = supported[rng.below(supported.size)]
  expect_choices(generated.without_bad_rows(), supported, default_tag, requests, costs)
}

// Compares the personal chain with the model's, and each link with the choice of that locale alone.
// It then tries every limit, up to one that's longer than the chain.
fn expect_personal(given: Rows, offers: [Tag], default_tag: Tag, requests: [Tag], costs: Costs?) {
  (built, settings, requested) = (given.tables(), as_options(costs), as_locales(requests))
  chooser = Matcher.new(built, as_locales(offers), default_tag.locale(), settings)
  (ordinary, personal) = (chooser.choose(requested), chooser.choose_personal(requested))
  expect (personal.locale, personal.confidence, personal.reason)
    == (ordinary.locale, ordinary.confidence, ordinary.reason)

  plain = given.model()
  matches = plain.matches(offers, requests, costs else Costs {})
  whole = plain.personal_chain(offers, matches, default_tag)
  expect personal.chain.map(link => link.locale) == as_locales(whole)

  for link in personal.chain {
    alone = Matcher.new(built, [link.locale], link.locale, settings).choose(requested)
    expect (link.confidence, link.reason) == (alone.confidence, alone.reason)
  }

  spared = plain.chain(offers, whole[0], default_tag)
  for limit in 0..=whole.size + 1 {
    with_limit = Options { ..settings, max_personal_chain: limit }
    limited = Matcher.new(built, as_locales(offers), default_tag.locale(), with_limit)
    kept = as_locales(model.shortened(whole, spared, limit))
    chain = personal.chain.filter(link => kept.has(link.locale))
    expect limited.choose_personal(requested) == PersonalChoice { ..personal, chain }
    expect limited.choose(requested) == ordinary
  }
}

test "each personal chain agrees with the model" (
  generated: Rows,
  before: List<Tag>,
  default_tag: Tag,
  after: List<Tag>,
  requests: List<Tag>,
  costs: Costs?,
) {
  set_time_limit(120s)
  supported = before + [default_tag] + after
  expect_personal(generated.without_bad_rows(), supported, default_tag, requests, costs)
}

// The seed draws the requests too, since generated ones lean toward a few tags.
test "personal chains agree when most tags are supported" (
  generated: Rows,
  seed: u64,
  costs: Costs?,
) {
  set_time_limit(120s)
  given = generated.without_bad_rows()
  var rng = random.new(seed), tags = all_tags()
  for count in 1..=4 {
    rng.shuffle(edit tags)
    supported = tags[..tags.size * 2 / 3]
    requests = List.filled_by(count, _ => tags[rng.below(tags.size)])
    expect_personal(given, supported, supported[rng.below(supported.size)], requests, costs)
  }
}

test "without rows of parents, a chain has one language and one script" (
  generated: Rows,
  others: List<Tag>,
  default_tag: Tag,
) {
  filler = Rows { ..generated, parents: [] }.without_bad_rows().tables()
  supported = as_locales(others + [default_tag])
  chooser = Matcher.new(filler, supported, default_tag.locale())
  for locale in supported {
    chain = chooser.choose([locale]).chain
    expect chain[0] == locale
    for link in chain[..chain.size - 1] {
      expect filler.fill_out(link).language == filler.fill_out(locale).language
      expect filler.fill_out(link).script == filler.fill_out(locale).script
    }
  }
}

// The tests below compare the package with itself, with and without an alias. They don't rest on
// the model's reading of aliases, which could be as wrong as the code's.

// Returns rows with no aliases, whose likely parts agree with their own keys.
fn Rows.without_aliases(self) -> Rows {
  likely = @likely.map(((key, guess)) => (key, key.filled_from(guess)))
  Rows { ..self, aliases: [], likely }.without_bad_rows()
}

test "rows for a language's old name change nothing where its new name has rows" (
  generated: Rows,
  old_guesses: List<Tag>,
) {
  aliases: List<(Tag, Tag)> = [(Tag { language: Language.cc }, Tag { language: Language.aa })]
  likely = generated.without_aliases().likely.filter(((key, _)) => key.language != Language.cc)
  var with_old_rows = copy likely
  for at, (key, _) in likely {
    if key.language == Language.aa and old_guesses.get(at) is some(guess) {
      old_key = Tag { ..key, language: Language.cc }
      if not with_old_rows.any(row => row.0 == old_key) { with_old_rows.push((old_key, guess)) }
    }
  }

  (plain, built) =
    (Rows { aliases, likely }.tables(), Rows { aliases, likely: with_old_rows }.tables())
  for locale in as_locales(all_tags()) { expect built.fill_out(locale) == plain.fill_out(locale) }
}

test "an alias that gives a language a region changes nothing for locales that name their own" (
  generated: Rows,
  language: Language,
  region: Region,
) {
  given = generated.without_aliases()
  (bare, regional) = (Tag { language }, Tag { language, region })
  plain = given.tables()

  // An alias from zh to zh-TW does change what rows for zh are about.
  if plain.fill_out(bare.locale()).script != plain.fill_out(regional.locale()).script { return }

  built = Rows { ..given, aliases: [(bare, regional)] }.tables()
  named = as_locales(all_tags().filter(tag => tag.region is not none))
  for locale in named {
    expect built.fill_out(locale) == plain.fill_out(locale)
    expect built.lineage(locale) == plain.lineage(locale)
  }

  for offer in named {
    (before, after) = (Matcher.new(plain, [offer], offer), Matcher.new(built, [offer], offer))
    for request in named { expect after.choose([request]) == before.choose([request]) }
  }
}

// Such an alias, like one from zh-Hant to zh-TW, says nothing that the likely parts didn't.
test "an alias to another spelling with no script changes no locale's script" (
  generated: Rows,
  language: Language,
) {
  given = Rows { likely: generated.likely }.without_aliases()
  plain = given.tables()
  spellings = all_tags().filter(tag => tag.language == language)
  for old_name in spellings {
    for new_name in spellings.filter(tag => tag.script is none) {
      if plain.fill_out(old_name.locale()) != plain.fill_out(new_name.locale()) { continue }
      built = Rows { ..given, aliases: [(old_name, new_name)] }.tables()
      for locale in as_locales(all_tags()) {
        expect built.fill_out(locale).script == plain.fill_out(locale).script
      }
    }
  }
}

// Aliases that add or swap a script are rare among generated rows, so these tests ask for them.
data UsualScript { language: Language, script: Script, region: Region? }

fn UsualScript.alias(self) -> (Tag, Tag) {
  (Tag { language: @language }, Tag { language: @language, script: @script, region: @region })
}

// An alias from a bare language to the same language with a region, and a likely row that gives one
// of its scripts a main region.
data UsualRegion { language: Language, region: Region, script: Script, main_region: Region }

fn UsualRegion.alias(self) -> (Tag, Tag) {
  (Tag { language: @language }, Tag { language: @language, region: @region })
}

fn UsualRegion.row(self) -> (Tag, Tag) {
  home = Tag { language: @language, script: @script }
  (home, Tag { ..home, region: @main_region })
}

type FewUsualScripts = List<UsualScript> where it.size <= 4
type FewSwaps = List<Swap> where it.size <= 6

test "tables that add and swap scripts agree with the model" (
  generated: Rows,
  usual: FewUsualScripts,
  swaps: FewSwaps,
) {
  set_time_limit(120s)
  aliases = swaps.map(row => row.alias()) + usual.map(row => row.alias()) + generated.aliases
  given = Rows { ..generated, aliases }
  expect_names(expect_refusals(given))
}

test "tables that add and drop regions agree with the model" (
  generated: Rows,
  usual: UsualRegion,
  shortening: Shortening,
  requests: FewTags,
) {
  set_time_limit(120s)
  aliases = [usual.alias(), shortening.alias()] + generated.aliases
  given = Rows { ..generated, aliases, likely: [usual.row()] + generated.likely }
  good = expect_refusals(given)
  expect_names(good)
  expect_choices(good, all_tags(), Tag {}, requests, none)
}

test "a region has its likely row's script, and otherwise its language's usual one" (
  generated: Rows,
  usual: UsualScript,
) {
  likely = Rows { likely: generated.likely }.without_aliases().likely
  built = Rows { aliases: [usual.alias()], likely }.tables()
  for region in Region.all {
    tag = Tag { language: usual.language, region }
    script = likely.first_where(row => row.0 == tag)?.1.script else usual.script
    expect built.fill_out(tag.locale()) == Tag { ..tag, script }.locale()
  }
}

test "giving a language a script changes nothing in a region that has its own, under any name" (
  generated: Rows,
  usual: UsualScript,
  region: Region,
  script: Script,
) {
  home = Tag { language: usual.language, region }
  likely = [(home, Tag { ..home, script })] + generated.likely
  others = generated.aliases.filter(((key, name)) => key != Tag { language: name.language })
  given = Rows { aliases: [usual.alias()] + others, likely }.without_bad_rows()
  without = Rows { ..given, aliases: given.aliases[1..] }
  if without.refusal() is not none { return }

  (plain, built) = (without.tables(), given.tables())
  for locale in as_locales(all_tags()) {
    if Locale { ..plain.lineage(locale)[0], script: none } == home.locale() {
      expect built.fill_out(locale) == plain.fill_out(locale)
    }
  }
}

test "a usual script never takes from a region the script that its row gives" (
  generated: Rows,
  usual: UsualScript,
  region: Region,
  script: Script,
  shortening: Shortening,
) {
  home = Tag { language: usual.language, region }
  likely = [(home, Tag { ..home, script })] + generated.likely
  dropping = Shortening { ..shortening, language: usual.language }.alias()
  others = generated.aliases.filter(((key, name)) => key != Tag { language: name.language })
  without = Rows { likely }.with_good_aliases([dropping] + others)
  given = Rows { ..without, aliases: [usual.alias()] + without.aliases }

  // Another alias may give the region another script, or rename its row's, but this one mustn't.
  (plain, guess) = (without.tables(), likely[0].1.locale())
  is_intact = [home.locale(), guess].all(locale => plain.fill_out(locale).script == guess.script)
  if is_intact and given.refusal() is none {
    expect given.tables().fill_out(home.locale()).script == guess.script
  }
}

data Swap { language: Language, script: Script, region: Region }

fn Swap.alias(self) -> (Tag, Tag) {
  (Tag { language: @language, script: @script }, Tag { language: @language, region: @region })
}

// Returns the rows with this alias, and without those that could contradict it: another swap for
// its region, an alias for its script in one region, or a likely row that gives its region another.
fn Swap.among(self, rows: Rows, usual: UsualScript?) -> Rows {
  (old_name, new_name) = @alias()
  var aliases: List<(Tag, Tag)> = [@alias()]
  if usual is some(row) {
    aliases.push(UsualScript { ..row, language: @language }.alias())
  }

  for (key, name) in rows.aliases {
    is_rival = name == new_name and key.language == @language and key.script is not none
    if not is_rival and Tag { ..key, region: none } != old_name { aliases.push((key, name)) }
  }

  likely = rows.likely.filter(((key, guess)) => {
    key != new_name or (guess.script else @script) == @script
  })

  Rows { aliases, likely }.without_bad_rows()
}

test "an alias that swaps my script for a region never has me read another script" (
  generated: Rows,
  swap: Swap,
  usual: UsualScript?,
  others: List<Tag>,
  default_tag: Tag,
) {
  built = swap.among(generated, usual).tables()
  chooser = Matcher.new(built, as_locales(others + [default_tag]), default_tag.locale())
  for region in or_none(Region.all) {
    mine = Tag { language: swap.language, script: swap.script, region }.locale()
    expect built.fill_out(mine).script == mine.script
    chain = chooser.choose([mine]).chain
    for link in chain[..chain.size - 1] {
      expect built.fill_out(link).script is none or built.fill_out(link).script == mine.script
    }
  }
}

test "such an alias counts as a likely row for its region" (
  generated: Rows,
  swap: Swap,
  usual: UsualScript?,
) {
  given = swap.among(generated, usual)
  unwritten = given.swaps().filter(said => given.likely.all(row => row.0 != said.0))
  spelled_out = Rows { ..given, likely: given.likely + unwritten }

  // Rows that disagree, even where a usual script hides it, don't say what the answer is.
  if (spelled_out.refusal() else spelled_out.without_usual_scripts().refusal()) is not none {
    return
  }

  if given.outranks_a_row() { return }

  (implied, written) = (given.tables(), spelled_out.tables())
  for locale in as_locales(all_tags()) {
    expect implied.fill_out(locale) == written.fill_out(locale)
  }
}

// Adds each alias that leaves the tables good, so that no other row has to give way to one.
fn Rows.with_good_aliases(self, aliases: [(Tag, Tag)]) -> Rows {
  var good = @without_bad_rows()
  for alias in aliases {
    larger = Rows { ..good, aliases: good.aliases + [alias] }
    if larger.refusal() is none { good = larger }
  }

  good
}

// An alias from a language and script to a name with no script, as from zh-Hans to zh.
data Respelling { language: Language, script: Script, new_language: Language, region: Region? }

test "no further alias takes a script that one drops because its new name implies it" (
  generated: Rows,
  respelling: Respelling,
  main_region: Region?,
) {
  Respelling { language, script, new_language, region } = respelling
  (old_name, new_name) = (Tag { language, script }, Tag { language: new_language, region })

  // An alias that names the script is free to change it.
  others = generated.aliases.filter(((key, _)) => key.script != script)
  row = (new_name, Tag { ..new_name, script, region: region else main_region })
  likely = [row] + generated.likely.filter(((key, _)) => key != new_name)

  built = Rows { aliases: [(old_name, new_name)], likely }.with_good_aliases(others).tables()
  for my_region in or_none(Region.all) {
    mine = Tag { ..old_name, region: my_region }.locale()
    expect built.fill_out(mine).script == mine.script
  }
}

// An alias that drops a region, as from pt-BR to pt, or from zh-HK to zh-Hant.
data Shortening { language: Language, region: Region, new_script: Script? }

fn Shortening.alias(self) -> (Tag, Tag) {
  (Tag { language: @language, region: @region }, Tag { language: @language, script: @new_script })
}

type InReach = u8 where it <= 50

// Returns the reason for choosing a locale if it alone is supported.
fn reason_for(built: Tables, request: Tag, offer: Tag) -> Reason? {
  Matcher.new(built, [offer.locale()], offer.locale()).choose([request.locale()]).reason
}

test "a row for a region that an alias drops covers that locale, and no other region" (
  generated: Rows,
  shortening: Shortening,
  script: Script?,
  region: Region?,
  distance: InReach,
) {
  // The rows join it to a tag in another language, so that nothing else leads from one to the
  // other.
  (old_name, new_name) = shortening.alias()
  language = Language.all[(Int(shortening.language) + 1) % Language.all.size]
  other = Tag { language, script, region }
  given = Rows {
    aliases: [shortening.alias()],
    likely: Rows { likely: generated.likely }.without_aliases().likely,
  }

  plain = given.tables()
  with_parent = Rows { ..given, parents: [(old_name, other)] }.tables()
  distances: List<(Tag, Tag, u8)> = [(old_name, other, distance), (other, old_name, distance)]
  with_distances = Rows { ..given, distances }.tables()

  for tag in [old_name, new_name] {
    expect with_parent.lineage(tag.locale())[1..] == plain.lineage(other.locale())
    expect reason_for(with_distances, tag, other)?.distance == Int(distance)
    expect reason_for(with_distances, other, tag)?.distance == Int(distance)
  }

  for tag in all_tags() {
    if tag.language != old_name.language or tag.region is none or tag.region == old_name.region {
      continue
    }

    expect with_parent.lineage(tag.locale()) == plain.lineage(tag.locale())
    expect reason_for(with_distances, tag, other) is none
    expect reason_for(with_distances, other, tag) is none
  }
}

test "giving a language a region changes nothing in a script that has its own, under any name" (
  generated: Rows,
  language: Language,
  usual_script: Script?,
  usual_region: Region,
  script: Script,
  main_region: Region,
) {
  (bare, home) = (Tag { language }, Tag { language, script })
  likely = [(home, Tag { ..home, region: main_region })] + generated.likely
  others = generated.aliases.filter(((key, name)) => key != Tag { language: name.language })
  without = Rows { likely }.with_good_aliases(others)
  alias = (bare, Tag { language, script: usual_script, region: usual_region })
  given = Rows { ..without, aliases: [alias] + without.aliases }
  if given.refusal() is not none { return }

  (plain, built) = (without.tables(), given.tables())
  for tag in all_tags().filter(tag => tag.script == script) {
    if plain.lineage(tag.locale())[0] == home.locale() {
      expect built.fill_out(tag.locale()) == plain.fill_out(tag.locale())
    }
  }

  // The bare language still gets the alias's region.
  alone = Rows { aliases: [alias], likely: likely[..1] }.tables()
  expect alone.fill_out(bare.locale()).region == alias.1.locale().region
  expect alone.fill_out(home.locale()) == likely[0].1.locale()
}

test "likely rows that give the very same locale are accepted beside any good aliases" (
  generated: Rows,
  keys: List<Tag>,
  guess: Tag,
) {
  aliases = Rows { aliases: generated.aliases }.without_bad_rows().aliases
  expect Rows { aliases, likely: keys.map(key => (key, guess)) }.refusal() is none
}
