// Aliases that swap a script for a region, as from zh-Hant to zh-TW.

import ./helpers { chain_for, filled, matcher_for, outcome, tables_of }

const swaps = "zh-Hant>zh-TW zh-Hans>zh-CN"

test "only an alias within one language, from a script alone to a region alone, is a swap" {
  expect filled(each("cmn-Hant>zh-TW", "und-Hant>und-TW", "zh-Hant-HK>zh-TW"), "", "zh-TW")
    == "zh-TW"
}

// The likely row that a swap implies.

test "an alias from zh-Hant to zh-TW says that zh-TW is Traditional" {
  tables = tables_of(swaps)
  shop = matcher_for("en zh-CN zh-TW", tables)
  expect outcome(shop, "zh-Hant-HK") == "high at 4: zh-TW en"
  expect outcome(shop, "zh-Hans-SG") == "high at 4: zh-CN en"
  expect outcome(shop, "zh-Hant") == "equivalent at 0: zh-TW en"
}

test "a swap outranks the likely row for the bare language" {
  tables = tables_of("zh-Hant>zh-TW", "zh>zh-Hans-CN")
  expect outcome(matcher_for("en zh zh-TW", tables), "zh-Hant") == "equivalent at 0: zh-TW en"
}

test "a swap outranks the language's usual script" {
  tables = tables_of("zh>zh-Hans zh-Hant>zh-TW")
  shop = matcher_for("en zh-Hans zh-TW", tables)
  expect outcome(shop, "zh-Hant") == "equivalent at 0: zh-TW en"
  expect outcome(shop, "zh-Hant-HK") == "high at 4: zh-TW en"
  expect outcome(shop, "zh-SG") == "high at 4: zh-Hans en"
}

test "the row that a swap implies outranks those of old names, and counts for new ones" {
  expect filled("zh-Hant>zh-TW zh>zh-TW", "zh>zh-Hans-CN", "zh-TW") == "zh-Hant-TW"
  expect filled("zh-Hant>zh-TW", "zh-Hant>zh-TW", "zh-TW") == "zh-Hant-TW"
  expect filled("zh-Hant>zh-TW zh>cmn", "", "zh-TW") == "cmn-Hant-TW"
}

test "a swap implies no row if its new name has one, or another swap disagrees" {
  expect filled("zh-Hant>zh-TW", "zh-TW>zh-Hans-TW", each("zh-TW", "zh-Hant")) == "zh-Hans-TW"
  expect filled("zh-Hant>zh-TW", "zh-TW>zh-TW", "zh-TW") == "zh-TW"
  expect filled("zh-Hant>zh-TW zh-Hans>zh-TW", "", each("zh-TW", "zh-Hant", "zh-Hans")) == "zh-TW"
  expect filled("zh-Hant>zh-TW zh-Hans>zh-CN zh-TW>zh-HK zh-CN>zh-HK", "", "zh-HK") == "zh-HK"
}

test "implied rows that agree on a new name's script count, as written ones do" {
  aliases = "zh-Hant>zh-TW cmn-Hant>cmn-TW zh>yue cmn>yue zh-Hant-TW>zh-HK"
  expect filled(aliases, each("", "zh-TW>zh-Hant-TW cmn-TW>cmn-Hant-TW"), "yue-TW") == "yue-Hant-TW"
}

test "implied rows that would be refused if they were written out count for nothing" {
  aliases = "zh-Hant>zh-TW cmn-Hans>cmn-TW zh>yue cmn>yue"
  written = "zh-TW>zh-Hant-TW cmn-TW>cmn-Hans-TW"
  expect tables_of(aliases, written) fails :conflict(_)
  expect filled(aliases, "", "yue-TW") == "yue-TW"
}

// The script that a swap keeps.

test "a script that's swapped for a region is kept, whatever other aliases and rows would add" {
  (aliases, likely, name) = each(
    ("zh-HK>zh-Hans-HK", "", "zh-Hant-HK"),
    ("zh-Hant-HK>zh-HK zh>zh-Hans", "", "zh-Hant-HK"),
    ("zh>zh-Hans zh-Hans-HK>zh-Hans-CN", "", "zh-Hant-HK"),
    ("cmn>zh", "", "cmn-Hant-HK"),
    ("yue>zh-Hant", "zh>zh-Hans", "yue-HK"),
    ("zh>zh-Hans", "zh-HK>zh-Hans", "zh-Hant-HK"),
    ("zh>zh-Hans", "zh-HK>zh-Hant-HK", "zh-HK"),
    ("zh>zh-Hans", "und-HK>zh-Hant-HK", "und-HK"),
    ("", "zh>zh-Hans zh-TW>zh-TW", "zh-Hant-HK"),
  )

  expect filled("zh-Hant>zh-TW {aliases}", likely, name) == "zh-Hant-HK"
}

test "swaps keep two scripts of one region out of each other's chains" {
  request = each("zh-Hans-HK", "zh-Hant-HK")
  shop = matcher_for("en zh-Hans-HK zh-Hant-HK", tables_of(swaps))
  expect outcome(shop, request) == "exact at 0: {request} en"
}

// Many applications name their Chinese catalogs zh-TW and zh-CN.
test "swaps don't mix the scripts in a chain" {
  tables = tables_of("zh-Hant>zh-TW zh-Hans>zh-CN", "zh>zh-Hans-CN zh-TW>zh-Hant-TW")
  (chosen, expected) = each(
    ("zh-TW", "zh-TW en"),
    ("zh-Hant-HK", "zh-Hant-HK zh-TW en"),
    ("zh-Hans-HK", "zh-Hans-HK zh-CN en"),
  )

  expect chain_for(matcher_for("zh-CN zh-TW zh-Hans-HK zh-Hant-HK en", tables), chosen) == expected
}
