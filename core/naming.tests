// Aliases that give a bare language its usual script or region, as from zh to zh-Hans or zh-CN.

import ./helpers { filled, matcher_for, outcome, tables_of, tag }

const chinese_rows = "zh>zh-Hans-CN zh-TW>zh-Hant-TW zh-HK>zh-Hant-HK zh-Hant>zh-Hant-TW"

test "aliases apply before the gaps are filled" {
  tables = tables_of("sh>sr-Latn", "sr>sr-Cyrl-RS")
  expect tables.fill_out(tag("sh")) == tag("sr-Latn-RS")
  expect tables.naming.canonical(tag("sh")) == tag("sr-Latn")
  expect tables.naming.canonical(tag("sr-BA")) == tag("sr-Cyrl-BA")
}

// A usual script.

test "a language's usual script gives way to a likely row for the region" {
  (name, full) =
    each(("sr-ME", "sr-Latn-ME"), ("sr-BA", "sr-Cyrl-BA"), ("sr-Cyrl-ME", "sr-Cyrl-ME"))
  expect filled(each("sr>sr-Cyrl", "sr>sr-Cyrl-RS"), "sr-ME>sr-Latn-ME", name) == full
}

test "a usual script gives way however the tag or the row comes by its language and region" {
  (aliases, likely, name) = each(
    ("cmn>zh", "zh-TW>zh-Hant", "cmn-TW"),
    ("cmn>zh", "cmn-TW>cmn-Hant", "zh-TW"),
    ("und-158>und-TW", "zh-TW>zh-Hant", "zh-158"),
    ("und-158>und-TW", "zh-158>zh-Hant", "zh-TW"),
    ("und-Zzzz>und", "zh-TW>zh-Hant", "zh-Zzzz-TW"),
    ("zh-Hans-TW>zh-Hans-CN", "zh-TW>zh-Hant", "zh-TW"),
    ("", "und>zh zh-TW>zh-Hant", "und-TW"),
  )

  expect filled("zh>zh-Hans {aliases}", likely, name) == "zh-Hant-TW"
}

test "an alias from zh to zh-Hans leaves Traditional regions their script" {
  tables = tables_of("zh>zh-Hans", "zh-TW>zh-Hant-TW")
  expect outcome(matcher_for("en zh-Hans zh-Hant", tables), "zh-TW") == "high at 4: zh-Hant en"
  expect outcome(matcher_for("en zh-Hans zh-TW", tables), "zh-TW") == "exact at 0: zh-TW en"
}

test "likely rows choose between the scripts, and a usual script covers other regions" {
  tables = tables_of("zh>zh-Hans", chinese_rows)
  shop = matcher_for("en zh-Hans zh-Hant", tables)
  expect outcome(shop, "zh-TW") == "equivalent at 0: zh-Hant en"
  expect outcome(shop, "zh-HK") == "high at 4: zh-Hant en"
  expect outcome(shop, "zh") == "equivalent at 0: zh-Hans en"
  expect outcome(shop, "zh-SG") == "high at 4: zh-Hans en"
  expect outcome(matcher_for("en zh-Hans zh-TW", tables), "zh-TW") == "exact at 0: zh-TW en"
  expect outcome(matcher_for("en zh-Hans zh-TW", tables), "zh-Hant") == "equivalent at 0: zh-TW en"
}

test "a usual script stands where no row for the region gives a script" {
  expect filled("zh>zh-Hans", "zh>zh-Hant-TW zh-SG>zh-SG", "zh-SG") == "zh-Hans-SG"
  expect filled("zh>zh-Hans", "und>zh zh-TW>zh-Hant", "und-SG") == "zh-Hans-SG"
  expect filled("zh>zh-Hans zh-Hans-SG>zh-Hans-CN", "zh-TW>zh-Hant", "zh-SG") == "zh-Hans-CN"
  expect filled("sr>sr-Latn-RS", "sr-RS>sr-Cyrl-RS", "sr") == "sr-Latn-RS"
}

test "an alias that changes the language, names a region or only drops a script beats a row" {
  aliases = "sh>sr-Latn zh-SG>zh-Hant-SG und-Zzzz>und " + each("", "sr>sr-Cyrl zh>zh-Hans")
  (name, full) = each(("sh-RS", "sr-Latn-RS"), ("zh-SG", "zh-Hant-SG"), ("en-Zzzz-GB", "en-GB"))
  expect filled(aliases, "sr-RS>sr-Cyrl-RS zh-SG>zh-Hans-SG", name) == full
}

test "rows that only differ by the usual script don't disagree" {
  expect filled("zh>zh-Hans", "zh-SG>zh-SG zh-SG>zh-Hans-SG", "zh-SG") == "zh-Hans-SG"
}

test "the usual script doesn't set one likely row against another" {
  expect filled("sr>sr-Latn-RS", "sr>sr-Latn sr-RS>sr-Cyrl-RS", "sr-RS") == "sr-Cyrl-RS"
  expect filled("zh>zh-Hant-TW", "zh>zh-Hans-CN zh-Hant>zh-Hant-TW", "zh") == "zh-Hant-TW"
  expect filled("zh>zh-Hans cmn>zh", "cmn-TW>cmn-Hans zh-TW>zh-Hant", "zh-TW") == "zh-Hant-TW"
}

// A usual script, where further aliases drop the region.

test "a usual script gives way to the row of any region that a tag has on the way" {
  (aliases, likely) = each(
    ("und-MO>und-HK zh-HK>zh-Hant", "zh-MO>zh-Hant"),
    ("und-MO>und-HK zh-HK>zh-Hant", "zh-HK>zh-Hant"),
    ("und-MO>und-HK zh-HK>zh-Hant zh-Hant>zh-Hant-TW", "zh-MO>zh-Hant"),
    ("und-MO>und-HK zh-HK>zh-Hant es>es-ES", "zh-MO>zh-Hant zh-Hans>zh-Hans-CN"),
    ("zh-MO>zh", "zh-MO>zh-Hant"),
  )

  expect tag(filled("zh>zh-Hans {aliases}", likely, "zh-MO")).script == tag("zh-Hant").script
}

test "Macao keeps its likely script when further aliases drop its region" {
  aliases = each("zh>zh-Hans", "zh>zh-Hans-CN") + " und-MO>und-HK zh-HK>zh-Hant"
  tables = tables_of(aliases, "zh-MO>zh-Hant-MO zh-HK>zh-Hant-HK")
  shop = matcher_for("en zh-Hans zh-Hant", tables)
  expect outcome(shop, each("zh-MO", "zh-HK")) == "equivalent at 0: zh-Hant en"
  expect outcome(shop, "zh") == "equivalent at 0: zh-Hans en"
  expect outcome(shop, "zh-SG") == "high at 4: zh-Hans en"
}

test "a usual script stands if the dropped region's row agrees with it" {
  expect filled("zh>zh-Hans und-MO>und-HK zh-HK>zh-Hant", "zh-MO>zh-Hans", "zh-MO") == "zh-Hans"
}

// A usual region.

test "a usual region gives way to a script's row, however the tag or the row comes by its name" {
  (aliases, likely, name) = each(
    ("cmn>zh", "zh-Hant>zh-Hant-TW", "cmn-Hant"),
    ("cmn>zh", "cmn-Hant>cmn-Hant-TW", "zh-Hant"),
    ("zh-TW>zh-Hant", "zh-Hant>zh-Hant-TW", "zh-Hant-TW"),
    ("yue>zh-Hant", "zh-Hant>zh-Hant-TW", "yue"),
    ("zh-Hant>zh", "zh-Hant>zh-Hant-TW", "zh-Hant"),
    ("sr>sr-Cyrl", "zh>zh-Hans-CN zh-Hant>zh-Hant-TW", "zh-Hant"),
    ("", "und>zh zh-Hant>zh-Hant-TW", "und-Hant"),
  )

  expect filled(each("zh>zh-CN ", "zh>zh-Hans-CN ") + aliases, likely, name) == "zh-Hant-TW"
}

test "an alias from zh to zh-CN leaves Traditional Chinese its main region" {
  tables = tables_of(each("zh>zh-CN", "zh>zh-Hans-CN"), chinese_rows)
  shop = matcher_for("en zh-CN zh-HK zh-TW", tables)
  expect outcome(shop, "zh-HK") == "exact at 0: zh-HK zh-TW en"
  expect outcome(shop, "zh-Hant") == "equivalent at 0: zh-TW en"
  expect outcome(shop, "zh-Hant-MO") == "high at 4: zh-TW en"
  expect outcome(shop, each("zh", "zh-Hans")) == "equivalent at 0: zh-CN en"
}

test "a usual region gives way if the aliases drop the script and its row guesses it again" {
  expect filled("cc>cc-US und-Latn>und-Cyrl und-Cyrl>und", "cc-Latn>cc-Latn-GB", "cc-Latn")
    == "cc-Latn-GB"
}

test "a usual region stands for the bare language, and where no row for the script gives one" {
  usual = each("zh>zh-CN", "zh>zh-Hans-CN")
  expect filled(usual, "zh>zh-Hans zh-Hans>zh-Hans-SG", "zh") == "zh-Hans-CN"
  expect filled(usual, "zh>zh-Hans zh-Hans>zh-Hans-SG", "zh-Hans") == "zh-Hans-SG"
  expect filled(usual, each("zh>zh-Hant-TW", "zh-Hant>zh-Hant"), "zh-Hant") == "zh-Hant-CN"
}

test "an alias that changes the language or names a script still gives its region" {
  expect filled("zh>zh-CN cmn>zh-SG", "zh-Hant>zh-Hant-TW", "cmn-Hant") == "zh-Hant-SG"
  expect filled("zh>zh-CN zh-Hant>zh-Hant-HK", "zh-Hant>zh-Hant-TW", "zh-Hant") == "zh-Hant-HK"
}

test "another language's usual region changes nothing" {
  aliases = each("", "es>es-ES ") + "zh>zh-Hans zh-Hans-TW>zh-Hans und-MO>und-HK zh-HK>zh-Hant"
  likely = "zh-TW>zh-Hant zh-Hans>zh-Hans-CN zh-Hant>zh-Hant-TW"
  expect filled(aliases, likely, "zh-TW") == "zh-Hant-TW"
  expect filled(aliases, likely, "zh-MO") == "zh-Hans-CN"
}
