// Tries the package's rules on generated tables, often by comparing it with itself, with and
// without an alias. The model only helps to pick the tables here. No expected answer comes from its
// reading of aliases, which could be as wrong as the code's.

import ./generated {
  Respelling, Shortening, Swap, UsualScript, as_locale, as_locales, as_tables, refusal,
}
import ./locales { Locale, Matcher, Reason, Tables }
import ./model { Language, Region, Rows, Script, Tag, all_tags, or_none }

// Returns rows with no aliases, whose likely parts agree with their own keys.
fn Rows.without_aliases(self) -> Rows {
  likely = @likely.map(((key, guess)) => (key, key.filled_from(guess)))
  Rows { ..self, aliases: [], likely }.without_bad_rows()
}

// Adds each alias that leaves the tables good, so that no other row has to give way to one.
fn Rows.with_good_aliases(self, aliases: [(Tag, Tag)]) -> Rows {
  var good = @without_bad_rows()
  for alias in aliases {
    larger = Rows { ..good, aliases: good.aliases + [alias] }
    if refusal(larger) is none { good = larger }
  }

  good
}

// Returns the aliases without those from a bare language to the same language.
fn Rows.aliases_except_usual(self) -> List<(Tag, Tag)> {
  @aliases.filter(((key, name)) => key != Tag { language: name.language })
}

// Chains.

test "without rows of parents, a chain has one language and one script" (
  generated: Rows,
  others: List<Tag>,
  default_tag: Tag,
) {
  filler = as_tables(Rows { ..generated, parents: [] }.without_bad_rows())
  supported = as_locales(others + [default_tag])
  chooser = Matcher.new(filler, supported, as_locale(default_tag))
  for locale in supported {
    chain = chooser.choose([locale]).chain
    expect chain[0] == locale
    for link in chain[..chain.size - 1] {
      expect filler.fill_out(link).language == filler.fill_out(locale).language
      expect filler.fill_out(link).script == filler.fill_out(locale).script
    }
  }
}

// Likely rows for old names.

test "rows for a language's old name change nothing where its new name has rows" (
  generated: Rows,
  old_guesses: List<Tag>,
) {
  aliases: List<(Tag, Tag)> = [(Tag { language: Language.cc }, Tag { language: Language.aa })]
  likely = generated.without_aliases().likely.filter(((key, _)) => key.language != Language.cc)
  var more_rows = copy likely
  for at, (key, _) in likely {
    if key.language == Language.aa and old_guesses.get(at) is some(guess) {
      old_key = Tag { ..key, language: Language.cc }
      if not more_rows.any(row => row.0 == old_key) { more_rows.push((old_key, guess)) }
    }
  }

  (without_old_rows, with_old_rows) =
    (as_tables(Rows { aliases, likely }), as_tables(Rows { aliases, likely: more_rows }))
  for locale in as_locales(all_tags()) {
    expect with_old_rows.fill_out(locale) == without_old_rows.fill_out(locale)
  }
}

test "likely rows that give the very same locale are accepted beside any good aliases" (
  generated: Rows,
  keys: List<Tag>,
  guess: Tag,
) {
  aliases = Rows { aliases: generated.aliases }.without_bad_rows().aliases
  expect refusal(Rows { aliases, likely: keys.map(key => (key, guess)) }) is none
}

// Usual scripts.

test "a region has its likely row's script, and otherwise its language's usual one" (
  generated: Rows,
  usual: UsualScript,
) {
  likely = Rows { likely: generated.likely }.without_aliases().likely
  built = as_tables(Rows { aliases: [usual.alias()], likely })
  for region in Region.all {
    tag = Tag { language: usual.language, region }
    script = likely.first_where(row => row.0 == tag)?.1.script else usual.script
    expect built.fill_out(as_locale(tag)) == as_locale(Tag { ..tag, script })
  }
}

test "giving a language a script changes nothing in a region that has its own, under any name" (
  generated: Rows,
  usual: UsualScript,
  region: Region,
  script: Script,
) {
  home = Tag { language: usual.language, region }
  likely = [(home, Tag { ..home, script })] + generated.likely
  others = generated.aliases_except_usual()
  given = Rows { aliases: [usual.alias()] + others, likely }.without_bad_rows()
  other_rows = Rows { ..given, aliases: given.aliases[1..] }
  if refusal(other_rows) is not none { return }

  (without_alias, with_alias) = (as_tables(other_rows), as_tables(given))
  for locale in as_locales(all_tags()) {
    if Locale { ..without_alias.lineage(locale)[0], script: none } == as_locale(home) {
      expect with_alias.fill_out(locale) == without_alias.fill_out(locale)
    }
  }
}

test "a usual script never takes from a region the script that its row gives" (
  generated: Rows,
  usual: UsualScript,
  region: Region,
  script: Script,
  shortening: Shortening,
) {
  home = Tag { language: usual.language, region }
  likely = [(home, Tag { ..home, script })] + generated.likely
  dropping = Shortening { ..shortening, language: usual.language }.alias()
  others = generated.aliases_except_usual()
  other_rows = Rows { likely }.with_good_aliases([dropping] + others)
  given = Rows { ..other_rows, aliases: [usual.alias()] + other_rows.aliases }

  // Another alias may give the region another script, or rename its row's, but this one mustn't.
  (without_alias, guess) = (as_tables(other_rows), as_locale(likely[0].1))
  is_intact =
    [as_locale(home), guess].all(locale => without_alias.fill_out(locale).script == guess.script)
  if is_intact and refusal(given) is none {
    expect as_tables(given).fill_out(as_locale(home)).script == guess.script
  }
}

// Usual regions.

test "an alias that gives a language a region changes nothing for locales that name their own" (
  generated: Rows,
  language: Language,
  region: Region,
) {
  given = generated.without_aliases()
  (bare, regional) = (Tag { language }, Tag { language, region })
  without_alias = as_tables(given)

  // An alias from zh to zh-TW does change what rows for zh are about.
  if without_alias.fill_out(as_locale(bare)).script
      != without_alias.fill_out(as_locale(regional)).script {
    return
  }

  with_alias = as_tables(Rows { ..given, aliases: [(bare, regional)] })
  named = as_locales(all_tags().filter(tag => tag.region is not none))
  for locale in named {
    expect with_alias.fill_out(locale) == without_alias.fill_out(locale)
    expect with_alias.lineage(locale) == without_alias.lineage(locale)
  }

  for offer in named {
    (before, after) =
      (Matcher.new(without_alias, [offer], offer), Matcher.new(with_alias, [offer], offer))
    for request in named { expect after.choose([request]) == before.choose([request]) }
  }
}

test "giving a language a region changes nothing in a script that has its own, under any name" (
  generated: Rows,
  language: Language,
  usual_script: Script?,
  usual_region: Region,
  script: Script,
  main_region: Region,
) {
  (bare, home) = (Tag { language }, Tag { language, script })
  likely = [(home, Tag { ..home, region: main_region })] + generated.likely
  others = generated.aliases_except_usual()
  other_rows = Rows { likely }.with_good_aliases(others)
  alias = (bare, Tag { language, script: usual_script, region: usual_region })
  given = Rows { ..other_rows, aliases: [alias] + other_rows.aliases }
  if refusal(given) is not none { return }

  (without_alias, with_alias) = (as_tables(other_rows), as_tables(given))
  for tag in all_tags().filter(tag => tag.script == script) {
    if without_alias.lineage(as_locale(tag))[0] == as_locale(home) {
      expect with_alias.fill_out(as_locale(tag)) == without_alias.fill_out(as_locale(tag))
    }
  }

  // The bare language still gets the alias's region.
  alone = as_tables(Rows { aliases: [alias], likely: likely[..1] })
  expect alone.fill_out(as_locale(bare)).region == as_locale(alias.1).region
  expect alone.fill_out(as_locale(home)) == as_locale(likely[0].1)
}

// Swaps, and other aliases that drop a script.

// Returns the rows with this alias, and without those that could contradict it: another swap for
// its region, an alias for its script in one region, or a likely row that gives its region another.
fn Swap.among(self, rows: Rows, usual: UsualScript?) -> Rows {
  (old_name, new_name) = @alias()
  var aliases: List<(Tag, Tag)> = [@alias()]
  if usual is some(row) {
    aliases.push(UsualScript { ..row, language: @language }.alias())
  }

  for (key, name) in rows.aliases {
    is_rival = name == new_name and key.language == @language and key.script is not none
    if not is_rival and Tag { ..key, region: none } != old_name { aliases.push((key, name)) }
  }

  likely = rows.likely.filter(((key, guess)) => {
    key != new_name or (guess.script else @script) == @script
  })

  Rows { aliases, likely }.without_bad_rows()
}

test "an alias that swaps my script for a region never has me read another script" (
  generated: Rows,
  swap: Swap,
  usual: UsualScript?,
  others: List<Tag>,
  default_tag: Tag,
) {
  built = as_tables(swap.among(generated, usual))
  chooser = Matcher.new(built, as_locales(others + [default_tag]), as_locale(default_tag))
  for region in or_none(Region.all) {
    mine = as_locale(Tag { language: swap.language, script: swap.script, region })
    expect built.fill_out(mine).script == mine.script
    chain = chooser.choose([mine]).chain
    for link in chain[..chain.size - 1] {
      expect built.fill_out(link).script is none or built.fill_out(link).script == mine.script
    }
  }
}

test "a swap counts as a likely row for its region" (
  generated: Rows,
  swap: Swap,
  usual: UsualScript?,
) {
  given = swap.among(generated, usual)
  unwritten = given.swaps().filter(said => given.likely.all(row => row.0 != said.0))
  spelled_out = Rows { ..given, likely: given.likely + unwritten }

  // Rows that disagree, even where a usual script hides it, don't say what the answer is.
  if (refusal(spelled_out) else refusal(spelled_out.without_usual_scripts())) is not none { return }

  if given.outranks_a_row() { return }

  (implied, written) = (as_tables(given), as_tables(spelled_out))
  for locale in as_locales(all_tags()) {
    expect implied.fill_out(locale) == written.fill_out(locale)
  }
}

// Such an alias, like one from zh-Hant to zh-TW, says nothing that the likely parts didn't.
test "an alias to another spelling with no script changes no locale's script" (
  generated: Rows,
  language: Language,
) {
  given = Rows { likely: generated.likely }.without_aliases()
  without_alias = as_tables(given)
  spellings = all_tags().filter(tag => tag.language == language)
  for old_name in spellings {
    for new_name in spellings.filter(tag => tag.script is none) {
      if without_alias.fill_out(as_locale(old_name))
          != without_alias.fill_out(as_locale(new_name)) {
        continue
      }

      with_alias = as_tables(Rows { ..given, aliases: [(old_name, new_name)] })
      for locale in as_locales(all_tags()) {
        expect with_alias.fill_out(locale).script == without_alias.fill_out(locale).script
      }
    }
  }
}

test "no further alias takes a script that one drops because its new name implies it" (
  generated: Rows,
  respelling: Respelling,
  main_region: Region?,
) {
  Respelling { language, script, new_language, region } = respelling
  (old_name, new_name) = (Tag { language, script }, Tag { language: new_language, region })

  // An alias that names the script is free to change it.
  others = generated.aliases.filter(((key, _)) => key.script != script)
  row = (new_name, Tag { ..new_name, script, region: region else main_region })
  likely = [row] + generated.likely.filter(((key, _)) => key != new_name)

  built = as_tables(Rows { aliases: [(old_name, new_name)], likely }.with_good_aliases(others))
  for my_region in or_none(Region.all) {
    mine = as_locale(Tag { ..old_name, region: my_region })
    expect built.fill_out(mine).script == mine.script
  }
}

// Aliases that drop a region.

type InReach = u8 where it <= 50

// Returns the reason for choosing a locale if it alone is supported.
fn reason_for(built: Tables, request: Tag, offer: Tag) -> Reason? {
  Matcher.new(built, [as_locale(offer)], as_locale(offer)).choose([as_locale(request)]).reason
}

test "a row for a region that an alias drops covers that locale, and no other region" (
  generated: Rows,
  shortening: Shortening,
  script: Script?,
  region: Region?,
  distance: InReach,
) {
  // The rows join it to a tag in another language, so that nothing else leads from one to the
  // other.
  (old_name, new_name) = shortening.alias()
  language = Language.all[(Int(shortening.language) + 1) % Language.all.size]
  other = Tag { language, script, region }
  given = Rows {
    aliases: [shortening.alias()],
    likely: Rows { likely: generated.likely }.without_aliases().likely,
  }

  alias_only = as_tables(given)
  with_parent = as_tables(Rows { ..given, parents: [(old_name, other)] })
  distances: List<(Tag, Tag, u8)> = [(old_name, other, distance), (other, old_name, distance)]
  with_distances = as_tables(Rows { ..given, distances })

  for tag in [old_name, new_name] {
    expect with_parent.lineage(as_locale(tag))[1..] == alias_only.lineage(as_locale(other))
    expect reason_for(with_distances, tag, other)?.distance == Int(distance)
    expect reason_for(with_distances, other, tag)?.distance == Int(distance)
  }

  for tag in all_tags() {
    if tag.language != old_name.language or tag.region is none or tag.region == old_name.region {
      continue
    }

    expect with_parent.lineage(as_locale(tag)) == alias_only.lineage(as_locale(tag))
    expect reason_for(with_distances, tag, other) is none
    expect reason_for(with_distances, other, tag) is none
  }
}
