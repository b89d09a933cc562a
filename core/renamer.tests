// Aliases that drop a script, as from zh-Hans to zh. A tag keeps it if the new name implies it.

import ./helpers { chain_for, filled, matcher_for, outcome, personal_chain_for, tables_of, tag }

// Which scripts are implied.

test "an alias drops a script only if its new name doesn't imply it" {
  tables = tables_of(
    "zh-Hant>zh-TW sr-Latn>sr und-Zzzz>und",
    "zh>zh-Hans-CN zh-TW>zh-Hant-TW sr>sr-Cyrl-RS",
  )

  expect tables.fill_out(tag("zh-Hant-US")) == tag("zh-Hant-US")
  expect tables.fill_out(tag("zh-Zzzz-TW")) == tag("zh-Hant-TW")
  expect tables.fill_out(tag("sr-Latn")) == tag("sr-Cyrl-RS")
}

test "a row for the tag's own region doesn't make its script implied" {
  // The alias's new name is sr, so the row for sr-ME doesn't make Latn implied.
  expect filled("sr-Latn>sr sr-ME>sr-Cyrl-ME", "sr>sr-Cyrl sr-ME>sr-Latn", "sr-Latn-ME")
    == "sr-Cyrl-ME"
}

test "a row for the old name doesn't make its script implied" {
  expect filled("sr-Latn>sr sr>sr-Cyrl", "sr>sr-Cyrl-RS sr-Latn>sr-Latn-RS", "sr-Latn")
    == "sr-Cyrl-RS"
}

test "a script is implied by a new name that it has in the language that was written" {
  // Without its region, cmn-Hans-HK would be zh-CN, which implies its script.
  expect filled("cmn>zh-CN zh-Hans>zh", "zh-CN>zh-Hans-CN", "cmn-Hans-HK") == "zh-Hans-HK"
}

test "a row still implies its script if the aliases rename that and then drop it" {
  aliases = "bb-Cyrl>und und-Latn-US>und-Cyrl und-Latn>und " + each("", "bb>bb-US")
  expect filled(aliases, "bb-Latn>bb-Latn-US", "bb-Latn") == "bb-Latn-US"
}

// What further aliases leave of an implied script.

test "an implied script is kept, wherever the alias that adds another comes in" {
  (aliases, likely, name) = each(
    ("zh-Hans>zh zh-HK>zh-Hant zh-Hant>zh-TW", "zh>zh-Hans", "zh-Hans-HK"),
    ("zh-Hans>zh zh-CN>zh-Hant-CN", "zh>zh-Hans-CN", "zh-Hans"),
    ("zh-Hans>zh zh>zh-Hant", "zh>zh-Hans-CN", "zh-Hans-SG"),
    ("und-Hans>und zh-HK>zh-Hant", "zh>zh-Hans", "zh-Hans-HK"),
    ("zh-Hans-SG>zh-SG zh-SG>zh-Hant", "zh-SG>zh-Hans-SG", "zh-Hans-SG"),
    ("cmn-Hans>zh zh-HK>zh-Hant", "zh>zh-Hans", "cmn-Hans-HK"),
    ("cmn>zh-Hans zh-Hans>zh zh-HK>zh-Hant", "zh>zh-Hans", "cmn-HK"),
  )

  expect tag(filled(aliases, likely, name)).script == tag("zh-Hans").script
}

test "a script that an alias only respells isn't replaced by a further alias" {
  tables = tables_of("zh-Hans>zh zh-HK>zh-Hant", "zh>zh-Hans-CN zh-HK>zh-Hant-HK")
  shop = matcher_for("en zh zh-Hant", tables)
  expect outcome(shop, "zh-Hans-HK") == "equivalent at 0: zh en"
  expect outcome(shop, "zh-HK") == "equivalent at 0: zh-Hant en"

  wider = matcher_for("en zh zh-Hant zh-Hans-HK", tables)
  (request, chain) = each(("zh-Hans-HK", "zh-Hans-HK zh en"), ("zh-Hant", "zh-Hant en"))
  expect chain_for(wider, request) == chain
  expect personal_chain_for(wider, request) == chain
}

test "a reader of Cyrillic in Montenegro isn't given Latin" {
  tables = tables_of("sr-Cyrl>sr sr-ME>sr-Latn", "sr>sr-Cyrl-RS")
  shop = matcher_for("en sr sr-Latn", tables)
  expect outcome(shop, "sr-Cyrl-ME") == "equivalent at 0: sr en"
  expect outcome(shop, "sr-ME") == "equivalent at 0: sr-Latn en"
}
