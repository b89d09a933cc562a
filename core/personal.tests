import ./helpers { chain_for, matcher_for, personal_chain_for, sample_tables, tag, tag_list }

// Takes each locale with the ids of its messages, which are separated by spaces.
fn catalogs_of(ids_by_locale: [(Text, Text)]) -> Catalogs<Int> {
  Map.of(ids_by_locale, ((name, ids)) => {
    (tag(name), Map.of(ids.words().list(), id => (Text(id), 0)))
  })
}

fn limit_of(size: Size?) -> Options { Options { max_personal_chain: size } }

fn link(locale: Str, fit: Confidence, position: Size, distance: Distance) -> Link {
  Link { locale: tag(locale), confidence: fit, reason: Reason { position, distance } }
}

fn out_of_reach(locale: Str) -> Link {
  Link { locale: tag(locale), confidence: :no_match, reason: none }
}

// Which locales join the chain, and in what order.

test "the chain takes in the person's other languages, until the default would win" {
  shop = matcher_for("en ca es fr")
  expect personal_chain_for(shop, "ca es") == "ca es en"
  expect personal_chain_for(shop, "ca en es") == "ca en"
  expect personal_chain_for(shop, "ca fr") == "ca fr es en"
  expect personal_chain_for(shop, "ca") == "ca es en"
  expect chain_for(shop, each("ca es", "ca en es", "ca fr", "ca")) == "ca en"
}

test "if the choice is the default, the chain is the default alone" {
  expect personal_chain_for(matcher_for("en ca es fr"), each("en es", "ja", "")) == "en"
  expect personal_chain_for(matcher_for("en en-GB en-AU"), "en-US") == "en"
}

test "a neighbouring region comes before the default and a later language" {
  expect matcher_for("en en-GB en-AU").choose_personal([tag("en-AU")]).chain == [
    link("en-AU", :exact, position: 0, distance: 0),
    link("en-GB", :high, position: 0, distance: 4),
    link("en", :high, position: 0, distance: 4),
  ]

  expect personal_chain_for(matcher_for("en es-MX es-AR fr"), "es-AR fr") == "es-AR es-MX fr en"
}

test "each locale is followed by its own ordinary chain" {
  shop = matcher_for("en ca es-AR es-MX es")
  expect personal_chain_for(shop, "es-AR") == "es-AR es es-MX en"
  expect personal_chain_for(shop, "ca es-MX") == "ca es-MX es es-AR en"
}

test "an added locale's ordinary chain stops at the default" {
  shop = matcher_for("es-419 fr es-MX es", default_tag: "es-419")
  expect personal_chain_for(shop, "fr es-MX") == "fr es-MX es-419"
}

test "a default that's a neighbour ends the chain" {
  shop = matcher_for("en es-MX es-AR es fr", default_tag: "es-MX")
  expect personal_chain_for(shop, "es-AR fr") == "es-AR es es-MX"
}

test "the default takes part in a tie from its place in the supported list" {
  (supported, expected) = each(("ca fr-BE fr-CH", "ca fr-BE fr-CH"), ("ca fr-CH fr-BE", "ca fr-CH"))
  expect personal_chain_for(matcher_for(supported, default_tag: "fr-CH"), "ca fr-CA") == expected
}

test "a locale that's supported or requested twice appears once" {
  expect personal_chain_for(matcher_for("en es ca es en ca"), "ca ca es es") == "ca es en"
}

// The script rule.

test "the chain keeps to the choice's script" {
  shop = matcher_for("en zh zh-TW uk ru fr")
  expect personal_chain_for(shop, "zh-TW zh") == "zh-TW en"
  expect personal_chain_for(shop, "uk fr ru") == "uk ru en"
  expect personal_chain_for(shop, "uk en ru") == "uk en"
}

test "a row of scripts lets in one more script, for a locale that's in reach" {
  expect personal_chain_for(matcher_for("en ar fr ru"), "ar fr") == "ar en"

  shop = matcher_for("en ar fr ru", sample_tables(scripts: "arab>LATN Latn>Cyrl"))
  expect personal_chain_for(shop, each("ar fr", "ar ru fr")) == "ar fr en"
  expect personal_chain_for(shop, "ar") == "ar en"
  expect personal_chain_for(shop, "fr ar") == "fr en"
  expect chain_for(shop, "ar fr") == "ar en"
}

test "languages need likely scripts to share a chain" {
  shop = matcher_for("en ca es-MX es-AR", Tables.new())
  expect personal_chain_for(shop, "ca es-MX") == "ca en"
  expect personal_chain_for(shop, "es-AR ca") == "es-AR es-MX en"
}

test "a row of parents changes the script only in the choice's own chain" {
  tables = sample_tables(more_parents: "fr>ru ru>es")
  shop = matcher_for("en de-Latn fr ru es uk", tables)
  expect personal_chain_for(shop, "fr uk") == "fr ru es en"

  // Nobody asked for es, which is only there as an ancestor of fr.
  expect shop.choose_personal(tag_list("de-Latn fr")).chain == [
    link("de-Latn", :exact, position: 0, distance: 0),
    link("fr", :exact, position: 1, distance: 0),
    out_of_reach("es"),
    out_of_reach("en"),
  ]
}

// Links and reports.

test "each locale says how well it would serve alone" {
  expect matcher_for("en ca es fr").choose_personal(tag_list("ca fr")) == PersonalChoice {
    locale: tag("ca"),
    confidence: :exact,
    reason: Reason { position: 0, distance: 0 },
    chain: [
      link("ca", :exact, position: 0, distance: 0),
      link("fr", :exact, position: 1, distance: 0),
      link("es", :low, position: 0, distance: 20),
      out_of_reach("en"),
    ],
  }
}

test "each message comes with its supplier's confidence, and a missing one has neither" {
  catalogs = catalogs_of([("ca", "a"), ("fr", "a b"), ("es", "b c"), ("en", "a b c d")])
  choice = matcher_for("en ca es fr").choose_personal(tag_list("ca fr"))
  sources = choice.report(["a", "b", "c", "d", "e"], catalogs)
  expect sources == [
    PersonalSource { id: "a", supplier: link("ca", :exact, position: 0, distance: 0) },
    PersonalSource { id: "b", supplier: link("fr", :exact, position: 1, distance: 0) },
    PersonalSource { id: "c", supplier: link("es", :low, position: 0, distance: 20) },
    PersonalSource { id: "d", supplier: out_of_reach("en") },
    PersonalSource { id: "e", supplier: none },
  ]

  for source in sources {
    expect choice.supplier(source.id, catalogs) == source.supplier
  }
}

// A limit on the chain's length.

expect Options {}.max_personal_chain is none

test "a limit drops locales from just before the default, and leaves the choice alone" {
  (limit, expected) = each<(Size?, Text)>(
    (none, "ca fr es en"),
    (100, "ca fr es en"),
    (4, "ca fr es en"),
    (3, "ca fr en"),
    (2, "ca en"),
    (1, "ca en"),
    (0, "ca en"),
  )

  shop = matcher_for("en ca es fr", options: limit_of(limit))
  expect personal_chain_for(shop, "ca fr") == expected

  choice = shop.choose_personal(tag_list("ca fr"))
  expect Link { locale: choice.locale, confidence: choice.confidence, reason: choice.reason }
    == link("ca", :exact, position: 0, distance: 0)
}

test "a dropped locale's messages come from the default, or are missing" {
  catalogs = catalogs_of([("ca", "a"), ("fr", "a b"), ("es", "b c d"), ("en", "a b c")])
  short = matcher_for("en ca es fr", options: limit_of(3)).choose_personal(tag_list("ca fr"))
  sources = short.report(["a", "b", "c", "d"], catalogs)
  expect sources == [
    PersonalSource { id: "a", supplier: link("ca", :exact, position: 0, distance: 0) },
    PersonalSource { id: "b", supplier: link("fr", :exact, position: 1, distance: 0) },
    PersonalSource { id: "c", supplier: out_of_reach("en") },
    PersonalSource { id: "d", supplier: none },
  ]

  for source in sources {
    expect short.supplier(source.id, catalogs) == source.supplier
  }

  whole = matcher_for("en ca es fr", options: limit_of(4)).choose_personal(tag_list("ca fr"))
  expect whole.report(["c", "d"], catalogs) == [
    PersonalSource { id: "c", supplier: link("es", :low, position: 0, distance: 20) },
    PersonalSource { id: "d", supplier: link("es", :low, position: 0, distance: 20) },
  ]
}

test "the default alone is within any limit" {
  shop = matcher_for("en ca es fr", options: limit_of(each(0, 1, 2)))
  expect personal_chain_for(shop, each("en es", "ja", "")) == "en"
}

test "a limit may part an added locale from its ancestors" {
  (limit, requested, expected) = each<(Size, Text, Text)>(
    (5, "ca es-MX", "ca es-MX es es-AR en"),
    (4, "ca es-MX", "ca es-MX es en"),
    (3, "ca es-MX", "ca es-MX en"),
    (4, "es-AR", "es-AR es es-MX en"),
    (3, "es-AR", "es-AR es en"),
  )

  shop = matcher_for("en ca es-AR es-MX es", options: limit_of(limit))
  expect personal_chain_for(shop, requested) == expected
}

test "a limit never parts the choice from its ancestors, so their messages aren't lost" {
  shop = matcher_for("en es-AR es-MX es-419 es", options: limit_of(each(0..=4)))
  expect personal_chain_for(shop, "es-AR") == "es-AR es-419 es en"
  expect chain_for(shop, "es-AR") == "es-AR es-419 es en"

  catalogs = catalogs_of([("es", "a b"), ("en", "a")])
  expect shop.choose_personal([tag("es-AR")]).supplier(each("a", "b"), catalogs)?.locale
    == tag("es")
}

test "a limit keeps all of the ordinary chain, even another spelling or another script" {
  expect personal_chain_for(matcher_for("en es es-ES fr", options: limit_of(2)), "es fr")
    == "es es-ES en"

  shop = matcher_for("en fr ru ca", sample_tables(more_parents: "fr>ru"), options: limit_of(2))
  expect personal_chain_for(shop, "fr ca") == "fr ru en"
}

test "the default keeps its confidence and reason in a shortened chain" {
  shop = matcher_for("en en-GB en-AU", options: limit_of(2))
  expect shop.choose_personal([tag("en-AU")]).chain == [
    link("en-AU", :exact, position: 0, distance: 0),
    link("en", :high, position: 0, distance: 4),
  ]
}

test "a locale that fails the script rule takes no place" {
  expect personal_chain_for(matcher_for("en uk fr ru", options: limit_of(3)), "uk fr ru")
    == "uk ru en"
  expect personal_chain_for(matcher_for("en uk fr ru", options: limit_of(2)), "uk fr ru") == "uk en"
}
