import ./helpers { sample_tables, tables_of, tag, tag_list }

// The last supported locale is the default.
fn choice(supported: Str, requested: Str, options: Options = Options {}) -> Choice {
  locales = tag_list(supported)
  Matcher.new(sample_tables(), locales, locales[locales.size - 1], options)
    .choose(tag_list(requested))
}

fn chosen(supported: Str, requested: Str, options: Options = Options {}) -> Text {
  answer = choice(supported, requested, options)
  "{answer.locale} {answer.confidence.name}"
}

test "an exact match beats another spelling of itself" {
  expect chosen("en en-US", "en-US") == "en-US exact"
  expect chosen("en-US en", "en") == "en exact"
  expect chosen("he iw", "iw") == "iw exact"
  expect chosen("en en-US", "en en-US") == "en exact"
}

test "an exact match wins even if nothing else has a cost" {
  free = Options { other_region: 0, later_request: 0, max_distance: 0 }
  expect chosen("fr de de-CH", "de-CH fr de", free) == "de-CH exact"
}

test "requests and supported locales are both filled out" {
  expect chosen("zh zh-Hant en", "zh-TW") == "zh-Hant equivalent"
  expect chosen("zh-CN zh-TW en", "zh-HK") == "zh-TW high"
  expect chosen("iw en", "he-IL") == "iw equivalent"
  expect chosen("sr sr-Latn en", "sh-BA") == "sr-Latn high"
}

test "another language or script needs a row, in that direction" {
  expect chosen("da en", "nb") == "da low"
  expect chosen("nb en", "da") == "en no_match"
  expect chosen("sr-Latn en", "sr") == "sr-Latn low"
  expect chosen("sr en", "sr-Latn") == "en no_match"
  expect chosen("zh en", "zh-TW") == "en no_match"
}

test "an unknown script is a guess, which a known one beats" {
  expect chosen("uz en", "uz-Cyrl en") == "uz low"
  expect chosen("uz uz-Cyrl-AF en", "uz-Cyrl") == "uz-Cyrl-AF high"
}

test "a later request wins only by being enough nearer" {
  expect chosen("de en", "de-CH en") == "de high"
  expect chosen("da en", "nb en") == "en exact"
  expect chosen("da en", "nb ja en") == "da low"
  expect chosen("sr-Latn en", "sr en") == "sr-Latn low"
  expect chosen("de en", "de-CH en", Options { later_request: 3 }) == "en exact"
  expect choice("da en", "ja nb").reason == Reason { position: 1, distance: 8 }
}

test "a request is never too far down the list to match" {
  expect chosen("fr en", "ja ".repeat(500) + "fr") == "fr exact"
  huge = Options {
    other_region: Int.max_value(),
    later_request: Int.max_value(),
    max_distance: Int.max_value(),
  }

  expect chosen("fr de en", "ja ja fr-CA de-AT", huge) == "fr high"
}

test "max_distance is the farthest that's allowed" {
  expect chosen("de en", "ru") == "en no_match"
  expect chosen("de en", "ru", Options { max_distance: 51 }) == "de low"
}

// These are the numbers that README.md gives.
expect Options {} == Options { other_region: 4, later_request: 5, max_distance: 50 }

test "ties go to a named region, a relative, the person's region, the main one, and then the first" {
  expect chosen("de de-CH en", "de-AT de-CH") == "de-CH high"
  expect chosen("es es-419 en", "es-MX es") == "es-419 high"
  expect chosen("es-AR es-419 en", "es-MX") == "es-419 high"
  expect chosen("en-US en-GB", "en-AU") == "en-GB high"
  expect chosen("de-DE de-CH en", "gsw") == "de-CH low"
  expect chosen("de-CH de-DE en", "de-AT") == "de-DE high"
  expect chosen("de-LU de-CH en", "de-AT") == "de-LU high"
}

test "with nothing to go on, it's the default" {
  expect chosen("en fr", each("", "und", "ja ko")) == "fr no_match"
  expect choice("en fr", "ja").reason is none
  expect chosen("en de fr", "und de") == "de exact"
}

test "the default has to be supported" {
  supported = tag_list(each("", "en fr"))
  expect Matcher.new(sample_tables(), supported, tag("en-US")) fails UnsupportedDefault { .. }
}

test "the chain runs from the chosen locale to the default" {
  expect choice("fr es es-419 en", "es-MX fr").chain == tag_list("es-419 es en")
  expect choice("fr en", "ja").chain == tag_list("en")
}

test "a choice reports on its own chain, for any type of message" {
  catalogs = Map.of_pairs([(tag("en"), Map<Text, Int>.of_pairs([("hello", 1)]))])
  answer = choice("fr en", "fr")
  expect answer.supplier("hello", catalogs) == tag("en")
  expect answer.report(["bye"], catalogs) == [Source { id: "bye", supplier: none }]
}

const chinese_rows = "zh>zh-Hans-CN zh-TW>zh-Hant-TW zh-HK>zh-Hant-HK zh-Hant>zh-Hant-TW"

// Returns the confidence, and the chain, which begins with the choice. The default is en.
fn outcome(tables: Tables, supported: Str, request: Str) -> Text {
  answer = Matcher.new(tables, tag_list(supported), tag("en")).choose([tag(request)])
  "{answer.confidence.name} {answer.chain}"
}

test "an alias from zh to zh-Hans leaves Traditional regions their script" {
  tables = tables_of("zh>zh-Hans", "zh-TW>zh-Hant-TW")
  expect outcome(tables, "en zh-Hans zh-Hant", "zh-TW") == "high [zh-Hant, en]"
  expect outcome(tables, "en zh-Hans zh-TW", "zh-TW") == "exact [zh-TW, en]"
}

test "the likely parts choose between the scripts, and the alias covers other regions" {
  tables = tables_of("zh>zh-Hans", chinese_rows)
  expect outcome(tables, "en zh-Hans zh-Hant", "zh-TW") == "equivalent [zh-Hant, en]"
  expect outcome(tables, "en zh-Hans zh-Hant", "zh-HK") == "high [zh-Hant, en]"
  expect outcome(tables, "en zh-Hans zh-Hant", "zh") == "equivalent [zh-Hans, en]"
  expect outcome(tables, "en zh-Hans zh-Hant", "zh-SG") == "high [zh-Hans, en]"
  expect outcome(tables, "en zh-Hans zh-TW", "zh-TW") == "exact [zh-TW, en]"
  expect outcome(tables, "en zh-Hans zh-TW", "zh-Hant") == "equivalent [zh-TW, en]"
}

const swaps = "zh-Hant>zh-TW zh-Hans>zh-CN"

test "an alias from zh-Hant to zh-TW says that zh-TW is Traditional" {
  tables = tables_of(swaps, "")
  expect outcome(tables, "en zh-CN zh-TW", "zh-Hant-HK") == "high [zh-TW, en]"
  expect outcome(tables, "en zh-CN zh-TW", "zh-Hans-SG") == "high [zh-CN, en]"
  expect outcome(tables, "en zh-CN zh-TW", "zh-Hant") == "equivalent [zh-TW, en]"
}

test "such aliases keep two scripts of one region out of each other's chains" {
  request = each("zh-Hans-HK", "zh-Hant-HK")
  expect outcome(tables_of(swaps, ""), "en zh-Hans-HK zh-Hant-HK", request)
    == "exact [{request}, en]"
}

test "such an alias outranks the likely row for the bare language" {
  tables = tables_of("zh-Hant>zh-TW", "zh>zh-Hans-CN")
  expect outcome(tables, "en zh zh-TW", "zh-Hant") == "equivalent [zh-TW, en]"
}

test "such an alias outranks the language's usual script" {
  tables = tables_of("zh>zh-Hans zh-Hant>zh-TW", "")
  expect outcome(tables, "en zh-Hans zh-TW", "zh-Hant") == "equivalent [zh-TW, en]"
  expect outcome(tables, "en zh-Hans zh-TW", "zh-Hant-HK") == "high [zh-TW, en]"
  expect outcome(tables, "en zh-Hans zh-TW", "zh-SG") == "high [zh-Hans, en]"
}

test "a script that an alias only respells isn't replaced by a further alias" {
  tables = tables_of("zh-Hans>zh zh-HK>zh-Hant", "zh>zh-Hans-CN zh-HK>zh-Hant-HK")
  expect outcome(tables, "en zh zh-Hant", "zh-Hans-HK") == "equivalent [zh, en]"
  expect outcome(tables, "en zh zh-Hant", "zh-HK") == "equivalent [zh-Hant, en]"

  matcher = Matcher.new(tables, tag_list("en zh zh-Hant zh-Hans-HK"), tag("en"))
  chain = tag_list(each("zh-Hans-HK zh en", "zh-Hant en"))
  expect matcher.choose([chain[0]]).chain == chain
  expect matcher.choose_personal([chain[0]]).chain.map(link => link.locale) == chain
}

test "a reader of Cyrillic in Montenegro isn't given Latin" {
  tables = tables_of("sr-Cyrl>sr sr-ME>sr-Latn", "sr>sr-Cyrl-RS")
  expect outcome(tables, "en sr sr-Latn", "sr-Cyrl-ME") == "equivalent [sr, en]"
  expect outcome(tables, "en sr sr-Latn", "sr-ME") == "equivalent [sr-Latn, en]"
}

// Returns the choice, its confidence and its distance. The default is en.
fn nearness(tables: Tables, supported: Str, requested: Str) -> Text {
  answer = Matcher.new(tables, tag_list(supported), tag("en")).choose(tag_list(requested))
  reason = answer.reason else return "no_match"
  "{answer.locale} {answer.confidence.name} at {reason.distance}"
}

test "a distance from pt-BR doesn't cover Angola when an alias drops BR" {
  likely = each("pt>pt-Latn-BR", "")
  tables = tables_of("pt-BR>pt", likely, "pt-AO>pt-PT", [("pt-BR", "pt-PT", 10)])
  expect nearness(tables, "en pt pt-PT", "pt-AO") == "pt-PT high at 4"
  expect outcome(tables, "en pt pt-PT", "pt-AO") == "high [pt-PT, pt, en]"
  expect nearness(tables, "en pt-PT", "pt-AO") == "pt-PT high at 4"
  expect nearness(tables, "en pt-PT", each("pt-BR", "pt")) == "pt-PT high at 10"
}

test "a distance to en-US doesn't cover en-GB when an alias drops US" {
  tables = tables_of("en-US>en", "en>en-Latn-US", distances: [("en-AU", "en-US", 10)])
  expect nearness(tables, "en en-GB fr", "en-AU fr") == "en-GB high at 4"
  expect nearness(tables, "en", "en-AU") == "en high at 10"
}

const regional_rows = "zh>zh-Hans-CN zh-TW>zh-Hant-TW zh-HK>zh-Hant-HK"

test "Hong Kong's parent isn't Taiwan's when an alias drops HK" {
  tables = tables_of("zh-HK>zh-Hant", regional_rows, "zh-HK>zh-CN")
  expect outcome(tables, "en zh-CN zh-TW", "zh-TW") == "exact [zh-TW, en]"
  expect outcome(tables, "en zh-CN zh-HK", "zh-HK") == "exact [zh-HK, zh-CN, en]"
}

test "an alias from zh to zh-CN leaves Traditional Chinese its main region" {
  tables = tables_of(each("zh>zh-CN", "zh>zh-Hans-CN"), chinese_rows)
  supported = "en zh-CN zh-HK zh-TW"
  expect outcome(tables, supported, "zh-HK") == "exact [zh-HK, zh-TW, en]"
  expect outcome(tables, supported, "zh-Hant") == "equivalent [zh-TW, en]"
  expect outcome(tables, supported, "zh-Hant-MO") == "high [zh-TW, en]"
  expect outcome(tables, supported, each("zh", "zh-Hans")) == "equivalent [zh-CN, en]"
}

test "Macao keeps its likely script when further aliases drop its region" {
  aliases = each("zh>zh-Hans", "zh>zh-Hans-CN") + " und-MO>und-HK zh-HK>zh-Hant"
  tables = tables_of(aliases, "zh-MO>zh-Hant-MO zh-HK>zh-Hant-HK")
  expect outcome(tables, "en zh-Hans zh-Hant", each("zh-MO", "zh-HK")) == "equivalent [zh-Hant, en]"
  expect outcome(tables, "en zh-Hans zh-Hant", "zh") == "equivalent [zh-Hans, en]"
  expect outcome(tables, "en zh-Hans zh-Hant", "zh-SG") == "high [zh-Hans, en]"
}

test "likely rows that agree are accepted when their keys have one new name" {
  (aliases, likely) = ("zh>zh-Hans zh-CN>zh-Hans", "zh>zh-Hans-CN zh-CN>zh-Hans-CN")
  expect outcome(tables_of(aliases, likely), "en zh-Hans", each("zh", "zh-CN"))
    == "equivalent [zh-Hans, en]"

  at_odds = each("{likely} zh-TW>zh-Hant-TW zh-TW>zh-Hans-TW", "zh>zh-Hans-CN zh-CN>zh-Hant-CN")
  expect tables_of(aliases, at_odds) fails :conflict(_)
}

test "likely rows that agree are accepted when a usual region leads them to one name" {
  tables = tables_of("zh>zh-CN zh-HK>zh-Hant", "zh-HK>zh-Hant-HK zh-Hant>zh-Hant-TW")
  expect outcome(tables, "en zh-CN zh-Hant", "zh") == "equivalent [zh-CN, en]"
  expect outcome(tables, "en zh-CN zh-Hant", "zh-HK") == "equivalent [zh-Hant, en]"
}

// README.md gives this limit.
test "a side with no language is filled out like any other tag" {
  likely = "und>en-Latn-US en>en-Latn-US"
  expect nearness(tables_of(likely: likely, distances: [("und-CH", "de", 3)]), "en de", "en-CH")
    == "de low at 3"
  expect outcome(tables_of(likely: likely, parents: "und-CH>de"), "en de en-CH", "en-CH")
    == "exact [en-CH, de, en]"
}
