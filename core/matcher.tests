import ./helpers { chain_for, matcher_for, outcome, tag, tag_list }

test "an exact match beats another spelling of itself" {
  expect outcome(matcher_for("en en-US", default_tag: "en-US"), "en-US") == "exact at 0: en-US"
  expect outcome(matcher_for("en-US en"), "en") == "exact at 0: en"
  expect outcome(matcher_for("he iw", default_tag: "iw"), "iw") == "exact at 0: iw"
  expect outcome(matcher_for("en en-US", default_tag: "en-US"), "en en-US")
    == "exact at 0: en en-US"
}

test "an exact match wins even if nothing else has a cost" {
  free = Options { other_region: 0, later_request: 0, max_distance: 0 }
  expect outcome(matcher_for("fr de de-CH", default_tag: "de-CH", options: free), "de-CH fr de")
    == "exact at 0: de-CH"
}

test "requests and supported locales are both filled out" {
  expect outcome(matcher_for("zh zh-Hant en"), "zh-TW") == "equivalent at 0: zh-Hant en"
  expect outcome(matcher_for("zh-CN zh-TW en"), "zh-HK") == "high at 4: zh-TW en"
  expect outcome(matcher_for("iw en"), "he-IL") == "equivalent at 0: iw en"
  expect outcome(matcher_for("sr sr-Latn en"), "sh-BA") == "high at 4: sr-Latn en"
}

test "another language or script needs a row, in that direction" {
  expect outcome(matcher_for("da en"), "nb") == "low at 8: da en"
  expect outcome(matcher_for("nb en"), "da") == "no_match: en"
  expect outcome(matcher_for("sr-Latn en"), "sr") == "low at 5: sr-Latn en"
  expect outcome(matcher_for("sr en"), "sr-Latn") == "no_match: en"
  expect outcome(matcher_for("zh en"), "zh-TW") == "no_match: en"
}

test "an unknown script is a guess, which a known one beats" {
  expect outcome(matcher_for("uz en"), "uz-Cyrl en") == "low at 4: uz en"
  expect outcome(matcher_for("uz uz-Cyrl-AF en"), "uz-Cyrl") == "high at 4: uz-Cyrl-AF en"
}

test "a later request wins only by being enough nearer" {
  expect outcome(matcher_for("de en"), "de-CH en") == "high at 4: de en"
  expect outcome(matcher_for("da en"), "nb en") == "exact at 0: en"
  expect outcome(matcher_for("da en"), "nb ja en") == "low at 8: da en"
  expect outcome(matcher_for("sr-Latn en"), "sr en") == "low at 5: sr-Latn en"
  expect outcome(matcher_for("de en", options: Options { later_request: 3 }), "de-CH en")
    == "exact at 0: en"
  expect matcher_for("da en").choose(tag_list("ja nb")).reason
    == Reason { position: 1, distance: 8 }
}

test "a request is never too far down the list to match" {
  expect outcome(matcher_for("fr en"), "ja ".repeat(500) + "fr") == "exact at 0: fr en"
  huge = Options {
    other_region: Int.max_value(),
    later_request: Int.max_value(),
    max_distance: Int.max_value(),
  }

  expect outcome(matcher_for("fr de en", options: huge), "ja ja fr-CA de-AT")
    == "high at {Int.max_value()}: fr en"
}

test "max_distance is the farthest that's allowed" {
  expect outcome(matcher_for("de en"), "ru") == "no_match: en"
  expect outcome(matcher_for("de en", options: Options { max_distance: 51 }), "ru")
    == "low at 51: de en"
}

// These are the numbers that README.md gives.
expect Options {} == Options { other_region: 4, later_request: 5, max_distance: 50 }

test "ties go to a named region, a relative, the person's region, the main one, and then the first" {
  expect outcome(matcher_for("de de-CH en"), "de-AT de-CH") == "high at 4: de-CH de en"
  expect outcome(matcher_for("es es-419 en"), "es-MX es") == "high at 4: es-419 es en"
  expect outcome(matcher_for("es-AR es-419 en"), "es-MX") == "high at 4: es-419 en"
  expect outcome(matcher_for("en-US en-GB", default_tag: "en-GB"), "en-AU") == "high at 4: en-GB"
  expect outcome(matcher_for("de-DE de-CH en"), "gsw") == "low at 4: de-CH de-DE en"
  expect outcome(matcher_for("de-CH de-DE en"), "de-AT") == "high at 4: de-DE en"
  expect outcome(matcher_for("de-LU de-CH en"), "de-AT") == "high at 4: de-LU en"
}

test "with nothing to go on, the choice is the default" {
  expect outcome(matcher_for("en fr", default_tag: "fr"), each("", "und", "ja", "ja ko"))
    == "no_match: fr"
  expect outcome(matcher_for("en de fr", default_tag: "fr"), "und de") == "exact at 0: de fr"
}

test "the default has to be supported" {
  expect matcher_for(each("", "en fr"), default_tag: "en-US") fails UnsupportedDefault { .. }
}

test "the chain runs from the chosen locale to the default" {
  expect chain_for(matcher_for("fr es es-419 en"), "es-MX fr") == "es-419 es en"
  expect chain_for(matcher_for("fr en"), "ja") == "en"
}

test "a choice reports on its own chain, for any type of message" {
  catalogs = Map.of_pairs([(tag("en"), Map<Text, Int>.of_pairs([("hello", 1)]))])
  choice = matcher_for("fr en").choose([tag("fr")])
  expect choice.supplier("hello", catalogs) == tag("en")
  expect choice.report(["bye"], catalogs) == [Source { id: "bye", supplier: none }]
}
