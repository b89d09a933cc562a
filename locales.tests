// Tries the whole package on generated tables, against the model in model.tests.

import ./model { Fault, Language, Region, Rows, Script, Tag }

fn Tag.locale(self) -> Locale {
  Locale.parse(@text()) catch e { panic("{e}") }
}

fn as_locales(list: [Tag]) -> List<Locale> { list.map(tag => tag.locale()) }

fn as_text(pairs: [(Tag, Tag)]) -> List<(Text, Text)> {
  pairs.map(((key, value)) => (key.text(), value.text()))
}

fn Rows.tables(self) -> Tables {
  Tables.new(
    aliases: as_text(@aliases),
    likely: as_text(@likely),
    parents: as_text(@parents),
    distances: @distances.map(((from, to, distance)) => (from.text(), to.text(), Int(distance))),
  )
}

fn Rows.refusal(self) -> Fault? {
  _ = @tables() catch TableError(problem) {
    return match problem {
      :conflict(conflict) => Fault.conflict(conflict.table_name)
      :alias_loop(_) => Fault.alias_loop
      :parent_loop(_) => Fault.parent_loop
    }
  }

  none
}

test "tables are refused only for a fault that the model finds, and always then" (generated: Rows) {
  (good, bad) = generated.sift()
  expect good.refusal() is none

  // Sifting never tries a row that mends an earlier one, so whole tables are tried too.
  for given in bad + [generated, Rows { ..good, parents: generated.parents }] {
    if given.refusal() is some(fault) {
      expect given.faults().has(fault)
    } else {
      expect given.faults().is_empty()
    }
  }
}

fn all_tags() -> List<Tag> {
  var all = List<Tag>()
  for language in or_none(Language.all) {
    for script in or_none(Script.all) {
      for region in or_none(Region.all) { all.push(Tag { language, script, region }) }
    }
  }

  all
}

fn or_none<T: Plain>(parts: [T]) -> List<T?> { parts.map(part => some(part)) + [none] }

test "every tag is filled out, and has its ancestors, as in the model" (generated: Rows) {
  given = generated.without_bad_rows()
  built = given.tables()
  for tag in all_tags() {
    expect built.fill_out(tag.locale()) == given.fill_out(tag).locale()
    expect built.lineage(tag.locale()) == as_locales(given.lineage(tag))
  }
}

test "the choice and its chain agree with the model" (
  generated: Rows,
  others: List<Tag>,
  default_tag: Tag,
  requests: List<Tag>,
) {
  given = generated.without_bad_rows()
  supported = others + [default_tag]
  choice = Matcher.new(given.tables(), as_locales(supported), default_tag.locale())
    .choose(as_locales(requests))
  chosen = supported.first_where(tag => tag.locale() == choice.locale) else panic("it's supported")

  // Each is a cost, a request's position and a distance.
  var reachable = List<(Int, Int, Int)>()
  for position, request in requests {
    for offer in supported {
      distance = given.distance(request, offer) else continue
      reachable.push((5 * position + distance, position, distance))
    }
  }

  if reachable.min() is some((_, position, distance)) {
    expect choice.reason == Reason { position, distance }
    expect given.distance(requests[position], chosen) == distance
  } else {
    expect choice.confidence == :no_match and chosen == default_tag
  }

  expect choice.chain == as_locales(given.chain(supported, chosen, default_tag))
}

test "without rows of parents, a chain has one language and one script" (
  generated: Rows,
  others: List<Tag>,
  default_tag: Tag,
) {
  filler = Rows { ..generated, parents: [] }.without_bad_rows().tables()
  supported = as_locales(others + [default_tag])
  chooser = Matcher.new(filler, supported, default_tag.locale())
  for locale in supported {
    chain = chooser.choose([locale]).chain
    expect chain[0] == locale
    for link in chain[..chain.size - 1] {
      expect filler.fill_out(link).language == filler.fill_out(locale).language
      expect filler.fill_out(link).script == filler.fill_out(locale).script
    }
  }
}
