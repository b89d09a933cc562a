// Likely rows whose keys or guesses have new names.

import random
import ./helpers { filled, matcher_for, outcome, row_list, tables_of, tag }
import ./naming { Naming }

// Which names a row is lent to.

test "a row of likely parts may use old names" {
  tables = tables_of("iw>he und-DD>und-DE", "iw>iw-Hebr-IL de>de-Latn-DD")
  expect tables.fill_out(tag("he")) == tag("he-Hebr-IL")
  expect tables.fill_out(tag("de")) == tag("de-Latn-DE")
}

// These rows are from CLDR 42.
test "a row of likely parts for an old name gives way to the new name's own" {
  likely = "drh>drh-Mong-CN ji>ji-Hebr-UA mn>mn-Cyrl-MN yi>yi-Hebr-001"
  tables = tables_of("drh>mn ji>yi", likely)
  expect tables.fill_out(tag(each("drh", "mn"))) == tag("mn-Cyrl-MN")
  expect tables.fill_out(tag(each("ji", "yi"))) == tag("yi-Hebr-001")
}

test "a row with nothing to guess lends no script to its key's new name" {
  tables = tables_of("zh-Hant>zh-TW", "zh>zh-Hans-CN zh-Hant-SG>zh-Hant-SG")
  expect tables.fill_out(tag("zh-SG")) == tag("zh-Hans-SG")
}

test "a likely row doesn't follow a whole name to one that contradicts it" {
  aliases = "zh>zh-Hans und-MO>und-HK zh-HK>zh-Hant"
  expect filled(aliases, "zh>zh-Hans-CN zh-MO>zh-Hant-MO", "zh") == "zh-Hans-CN"
  expect filled("cmn>zh-CN zh-Hant>zh-TW", "zh>zh-Hans cmn-Hant>cmn-Hant-TW", "zh-CN")
    == "zh-Hans-CN"
  expect filled("yue>zh-Hant-HK zh-Hant>zh-TW", "zh>zh-Hans yue>yue-Hant-HK", "zh-HK")
    == "zh-Hant-HK"
}

test "a row for a script still reaches the names that agree with it" {
  aliases = "cmn>zh-CN zh-CN>zh zh-Hant>zh-Hant-TW zh-Hant-TW>zh-TW"
  expect filled(aliases, "zh>zh-Hans cmn-Hant>cmn-Hant-TW", "cmn-Hant") == "zh-Hant-TW"
}

// When rows that meet under a new name disagree.

test "rows that meet under a new name agree unless they guess different values for one part" {
  expect filled("iw>he heb>he", "iw>iw-Hebr heb>heb-IL", "he") == "he-Hebr-IL"
  expect filled("zh>zh-CN zh-HK>zh-Hant cmn>zh", "zh-HK>zh-Hant-HK cmn-Hant>cmn-Hant-TW", "zh-HK")
    == "zh-Hant-TW"
  expect filled("sr>sr-RS sh>sr-Latn", "sh>sh-BA sr-Latn>sr-Latn-ME", "sh") == "sr-Latn-ME"

  (aliases, likely) = each(
    ("iw>he heb>he", "iw>iw-Hebr-US heb>heb-Hebr-IL"),
    ("zh-HK>zh-Hant zh-MO>zh-Hant", "zh-HK>zh-Hant-HK zh-MO>zh-Hans-MO"),
    ("iw>he", "he>he-Hebr he>he-Hebr-IL"),
  )

  expect tables_of(aliases, likely) fails :conflict(_)
}

test "rows that disagree are refused if neither outranks the other" {
  likely = each("iw>iw-Latn heb>heb-Hebr", "iw>iw-Latn iw>iw-Hebr he>he-Hebr")
  expect tables_of("iw>he heb>he", likely) fails :conflict(_)
}

test "several regions may be old names for one script" {
  tables = tables_of("zh-TW>zh-Hant zh-HK>zh-Hant", "zh-TW>zh-Hant-TW zh-HK>zh-Hant-HK")
  expect tables.fill_out(tag(each("zh-TW", "zh-HK"))) == tag("zh-Hant")
}

test "likely rows that agree are accepted when their keys have one new name" {
  (aliases, likely) = ("zh>zh-Hans zh-CN>zh-Hans", "zh>zh-Hans-CN zh-CN>zh-Hans-CN")
  shop = matcher_for("en zh-Hans", tables_of(aliases, likely))
  expect outcome(shop, each("zh", "zh-CN")) == "equivalent at 0: zh-Hans en"

  at_odds = each("{likely} zh-TW>zh-Hant-TW zh-TW>zh-Hans-TW", "zh>zh-Hans-CN zh-CN>zh-Hant-CN")
  expect tables_of(aliases, at_odds) fails :conflict(_)
}

test "likely rows that agree are accepted when a usual region leads them to one name" {
  tables = tables_of("zh>zh-CN zh-HK>zh-Hant", "zh-HK>zh-Hant-HK zh-Hant>zh-Hant-TW")
  shop = matcher_for("en zh-CN zh-Hant", tables)
  expect outcome(shop, "zh") == "equivalent at 0: zh-CN en"
  expect outcome(shop, "zh-HK") == "equivalent at 0: zh-Hant en"
}

test "a row for a script doesn't clash with another over a script that an alias gave its guess" {
  aliases = "cmn>zh zh>zh-Hans zh-Hant-TW>zh-TW zh-MO>zh-Hant"
  expect filled(aliases, "cmn-Hant>cmn-Hant-TW zh-MO>zh-Hant-MO", "zh-MO") == "zh-Hant-TW"
}

// Each of these aliases and rows is true of Chinese, so no set of them disagrees.
const true_aliases =
  "zh>zh-Hans zh>zh-CN zh>zh-Hans-CN zh-CN>zh-Hans zh-SG>zh-Hans zh-CN>zh zh-Hans>zh zh-Hans>zh-CN "
    + "zh-TW>zh-Hant zh-HK>zh-Hant zh-MO>zh-Hant zh-MO>zh-HK und-MO>und-HK zh-Hant>zh-TW "
    + "zh-Hant-TW>zh-TW zh-TW>zh-Hant-TW zh-Hant>zh-Hant-TW cmn>zh cmn>zh-CN cmn-Hant>zh-TW"

const true_rows =
  "zh>zh-Hans-CN zh-CN>zh-Hans-CN zh-SG>zh-Hans-SG zh-TW>zh-Hant-TW zh-HK>zh-Hant-HK "
    + "zh-MO>zh-Hant-MO zh-Hans>zh-Hans-CN zh-Hant>zh-Hant-TW cmn>cmn-Hans-CN cmn-Hant>cmn-Hant-TW"

test "true rows are accepted beside any true aliases, and their tags have their scripts" (
  seed: u64,
) {
  var rng = random.new(seed), aliases = row_list(true_aliases), likely = row_list(true_rows)
  for _ in 0..20 {
    rng.shuffle(edit aliases)
    rng.shuffle(edit likely)
    (some_aliases, some_rows) = (aliases[..rng.below(7)], likely[..rng.below(likely.size + 1)])
    _ = Aliases.new(some_aliases) catch _ { continue }

    naming = Naming.new(some_aliases, some_rows)
    for (key, guess) in some_rows { expect naming.fill_out(key).script == guess.script }
  }
}
