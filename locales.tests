// Compares the whole package with the model in model.tests, on generated tables.

import random
import ./generated {
  Shortening, Swap, UsualRegion, UsualScript, as_locale, as_locales, as_tables, refusal,
}
import ./model { Costs, Rows, Tag, all_tags }

type FewTags = List<Tag> where it.size <= 3
type FewUsualScripts = List<UsualScript> where it.size <= 4
type FewSwaps = List<Swap> where it.size <= 6

// Tables.

// Returns the good rows, since sifting them is slow.
fn expect_refusals(generated: Rows) -> Rows {
  (good, bad) = generated.sift()
  expect refusal(good) is none

  // Sifting never tries a row that mends an earlier one, so whole tables are tried too.
  for given in bad + [generated, Rows { ..good, parents: generated.parents }] {
    if refusal(given) is some(fault) {
      expect given.faults().has(fault)
    } else {
      expect given.faults().is_empty()
    }
  }

  good
}

test "tables are refused only for a fault that the model finds, and always then" (generated: Rows) {
  set_time_limit(120s)
  _ = expect_refusals(generated)
}

fn expect_names(given: Rows) {
  built = as_tables(given)
  modeled = given.model()
  for tag in all_tags() {
    expect built.fill_out(as_locale(tag)) == as_locale(modeled.fill_out(tag))
    expect built.lineage(as_locale(tag)) == as_locales(modeled.lineage(tag))
  }
}

test "every tag is filled out, and has its ancestors, as in the model" (generated: Rows) {
  expect_names(generated.without_bad_rows())
}

// Ordinary choices.

// With no costs, `Options` is left as it is.
fn as_options(costs: Costs?) -> Options {
  Costs { other_region, later_request, max_distance } = costs else return Options {}
  Options { other_region, later_request, max_distance }
}

// Compares the choice with the model's. It then stops supporting the winner and chooses again,
// until the default wins, so that ties further down are tried too.
fn expect_choices(given: Rows, offers: [Tag], default_tag: Tag, requests: [Tag], costs: Costs?) {
  built = as_tables(given)
  settings = as_options(costs)
  modeled = given.model()
  matches = modeled.matches(offers, requests, costs else Costs {})
  var supported = copy offers
  loop {
    chooser = Matcher.new(built, as_locales(supported), as_locale(default_tag), settings)
    choice = chooser.choose(as_locales(requests))
    best = matches.first_where(found => supported.has(found.offer))
    winner = best?.offer else default_tag
    expect choice.locale == as_locale(winner)
    expect choice.confidence.name == (best?.fit.name else "no_match")
    expect choice.reason
      == best.map(found => Reason { position: found.position, distance: found.distance })
    expect choice.chain == as_locales(modeled.chain(supported, winner, default_tag))
    if winner == default_tag { return }
    supported.retain(tag => tag != winner)
  }
}

test "each choice and its chain agree with the model" (
  generated: Rows,
  others: List<Tag>,
  default_tag: Tag,
  requests: List<Tag>,
  costs: Costs?,
) {
  set_time_limit(120s)
  expect_choices(generated.without_bad_rows(), others + [default_tag], default_tag, requests, costs)
}

// With so many offers, most choices are ties and most chains are long.
test "choices agree with the model when every tag is supported" (
  generated: Rows,
  seed: u64,
  requests: FewTags,
  costs: Costs?,
) {
  set_time_limit(120s)
  var supported = all_tags(), rng = random.new(seed)
  rng.shuffle(edit supported)
  default_tag = supported[rng.below(supported.size)]
  expect_choices(generated.without_bad_rows(), supported, default_tag, requests, costs)
}

// Personal chains.

// Compares the personal chain with the model's, and each link with the choice of that locale alone.
// It then tries every limit, up to one that's longer than the chain.
fn expect_personal(given: Rows, offers: [Tag], default_tag: Tag, requests: [Tag], costs: Costs?) {
  (built, settings, requested) = (as_tables(given), as_options(costs), as_locales(requests))
  chooser = Matcher.new(built, as_locales(offers), as_locale(default_tag), settings)
  (ordinary, personal) = (chooser.choose(requested), chooser.choose_personal(requested))
  expect (personal.locale, personal.confidence, personal.reason)
    == (ordinary.locale, ordinary.confidence, ordinary.reason)

  modeled = given.model()
  matches = modeled.matches(offers, requests, costs else Costs {})
  whole = modeled.personal_chain(offers, matches, default_tag)
  expect personal.chain.map(link => link.locale) == as_locales(whole)

  for link in personal.chain {
    alone = Matcher.new(built, [link.locale], link.locale, settings).choose(requested)
    expect (link.confidence, link.reason) == (alone.confidence, alone.reason)
  }

  spared = modeled.chain(offers, whole[0], default_tag)
  for limit in 0..=whole.size + 1 {
    with_limit = Options { ..settings, max_personal_chain: limit }
    limited = Matcher.new(built, as_locales(offers), as_locale(default_tag), with_limit)
    kept = as_locales(model.shortened(whole, spared, limit))
    chain = personal.chain.filter(link => kept.has(link.locale))
    expect limited.choose_personal(requested) == PersonalChoice { ..personal, chain }
    expect limited.choose(requested) == ordinary
  }
}

test "each personal chain agrees with the model" (
  generated: Rows,
  before: List<Tag>,
  default_tag: Tag,
  after: List<Tag>,
  requests: List<Tag>,
  costs: Costs?,
) {
  set_time_limit(120s)
  supported = before + [default_tag] + after
  expect_personal(generated.without_bad_rows(), supported, default_tag, requests, costs)
}

// The seed draws the requests too, since generated ones lean toward a few tags.
test "personal chains agree when most tags are supported" (
  generated: Rows,
  seed: u64,
  costs: Costs?,
) {
  set_time_limit(120s)
  given = generated.without_bad_rows()
  var rng = random.new(seed), tags = all_tags()
  for count in 1..=4 {
    rng.shuffle(edit tags)
    supported = tags[..tags.size * 2 / 3]
    requests = List.filled_by(count, _ => tags[rng.below(tags.size)])
    expect_personal(given, supported, supported[rng.below(supported.size)], requests, costs)
  }
}

// Kinds of alias that are rare among generated rows.

test "tables that add and swap scripts agree with the model" (
  generated: Rows,
  usual: FewUsualScripts,
  swaps: FewSwaps,
) {
  set_time_limit(120s)
  aliases = swaps.map(row => row.alias()) + usual.map(row => row.alias()) + generated.aliases
  given = Rows { ..generated, aliases }
  expect_names(expect_refusals(given))
}

test "tables that add and drop regions agree with the model" (
  generated: Rows,
  usual: UsualRegion,
  shortening: Shortening,
  requests: FewTags,
) {
  set_time_limit(120s)
  aliases = [usual.alias(), shortening.alias()] + generated.aliases
  given = Rows { ..generated, aliases, likely: [usual.row()] + generated.likely }
  good = expect_refusals(given)
  expect_names(good)
  expect_choices(good, all_tags(), Tag {}, requests, none)
}
