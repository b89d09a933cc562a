// Limits that README.md gives. Each is an answer that may surprise a user, and that they may have
// come to rely on.

import ./header { parse_header_lossy }
import ./helpers {
  chain_for, filled, matcher_for, outcome, personal_chain_for, refusal, tables_of, tag,
}
import ./matcher { Options, Reason }

test "a header loses a script that isn't four letters just after the language" {
  tables = tables_of(likely: "zh>zh-Hans-CN zh-TW>zh-Hant-TW")
  choice = matcher_for("en zh zh-TW", tables).choose(parse_header_lossy("zh-CHT"))
  expect choice.locale == tag("zh") and choice.confidence == :exact

  serbian = matcher_for("en sr sr-Latn").choose(parse_header_lossy("sr-RS-Latn"))
  expect serbian.locale == tag("sr") and serbian.confidence == :equivalent
}

test "a bare language counts as a request, and a listed language may be chosen as low" {
  shop = matcher_for("en da", tables_of(distances: [("nb", "da", 8)]))
  expect outcome(shop, "nb en") == "exact at 0: en"

  choice = shop.choose(parse_header_lossy(each("nb-NO, nb, en", "nb-NO, nb, da")))
  expect choice.locale == tag("da") and choice.confidence == :low
  expect choice.reason == Reason { position: 0, distance: 8 }
}

test "a row of parents doesn't put the parent in reach" {
  expect outcome(matcher_for("en no", tables_of(parents: "nb>no")), "nb") == "no_match: en"

  with_distance = tables_of(parents: "nb>no", distances: [("nb", "no", 1)])
  expect outcome(matcher_for("en no", with_distance), "nb") == "low at 1: no en"
}

test "a chain depends on how its catalogs are named" {
  tables = tables_of(likely: "ca>ca-Latn-ES", parents: "ca-ES>es")
  expect chain_for(matcher_for("en es ca-ES", tables), "ca-ES") == "ca-ES es en"
  expect outcome(matcher_for("en es ca", tables), "ca-ES") == "equivalent at 0: ca en"
}

test "two spellings of an ancestor come in the order of the supported list" {
  spellings = each("sr sr-Cyrl", "sr-Cyrl sr")
  expect chain_for(matcher_for("en sr-Cyrl-BA {spellings}"), "sr-Cyrl-BA")
    == "sr-Cyrl-BA {spellings} en"
}

test "a limit on a personal chain can be spent on one language" {
  tables = tables_of(likely: "en>en-Latn-US es>es-Latn-ES fr>fr-Latn-FR")
  (limit, expected) =
    each<(Size?, Text)>((none, "es-AR es-MX es-CO fr en"), (4, "es-AR es-MX es-CO en"))

  options = Options { max_personal_chain: limit }
  shop = matcher_for("en es-AR es-MX es-CO fr", tables, options: options)
  expect personal_chain_for(shop, "es-AR fr") == expected
}

test "root as a parent doesn't keep a relative out of a personal chain" {
  shop = matcher_for("en pt pt-PT", tables_of(parents: "pt-PT>root"))
  expect chain_for(shop, "pt-PT") == "pt-PT en"
  expect personal_chain_for(shop, "pt-PT") == "pt-PT pt en"
}

test "a side with no language is filled out like any other tag" {
  likely = "und>en-Latn-US en>en-Latn-US"
  with_distance = tables_of(likely: likely, distances: [("und-CH", "de", 3)])
  with_parent = tables_of(likely: likely, parents: "und-CH>de")
  expect outcome(matcher_for("en de", with_distance), "en-CH") == "low at 3: de en"
  expect outcome(matcher_for("en de en-CH", with_parent), "en-CH") == "exact at 0: en-CH de en"
}

test "an alias that changes the language and adds a region narrows its rows" {
  shop = matcher_for("en ru", tables_of("iw>he-IL", distances: [("iw", "ru", 8)]))
  expect outcome(shop, "iw") == "low at 8: ru en"
  expect outcome(shop, "iw-US") == "no_match: en"
}

test "an alias that changes the language loses a script that no likely row implies" {
  (likely, expected) = each(("", "high at 4: zh-CN en"), ("zh-TW>zh-Hant", "high at 4: zh-TW en"))
  tables = tables_of("cmn-Hant>zh-TW cmn-Hans>zh-CN", likely)
  expect outcome(matcher_for("en zh-CN zh-TW", tables), "cmn-Hant-HK") == expected
}

test "an alias that only drops a script can lead to another, if no likely row implies it" {
  (likely, expected) = each(("", "equivalent at 0: zh-TW en"), ("zh>zh-Hans", "high at 4: zh en"))
  tables = tables_of("zh-Hans>zh zh-Hant>zh-TW", likely)
  expect outcome(matcher_for("en zh zh-TW", tables), "zh-Hans-TW") == expected
}

test "a usual region that's also an old name for a script is a loop" {
  expect refusal("zh>zh-CN zh-CN>zh-Hans") == "the aliases loop: zh-Hans -> zh-Hans-CN -> zh-Hans"
}

test "a usual script that's also swapped for a region is a loop" {
  expect tables_of("zh>zh-Hans zh-Hans>zh-CN") fails :alias_loop(_)
  expect filled("zh>zh-CN zh-Hans>zh-CN", "", "zh") == "zh-Hans-CN"
}
