import ./helpers { sample_tables, tag, tag_list }

// The first supported locale is the default.
fn matcher_for(supported: Str, tables: Tables = sample_tables()) -> Matcher {
  locales = tag_list(supported)
  Matcher.new(tables, locales, locales[0])
}

fn limited(supported: Str, limit: Size?, tables: Tables = sample_tables()) -> Matcher {
  locales = tag_list(supported)
  Matcher.new(tables, locales, locales[0], Options { max_personal_chain: limit })
}

// Takes each locale with the ids of its messages, which are separated by spaces.
fn catalogs_of(ids_by_locale: [(Text, Text)]) -> Catalogs<Int> {
  Map.of(ids_by_locale, ((name, ids)) => {
    (tag(name), Map.of(ids.words().list(), id => (Text(id), 0)))
  })
}

fn Matcher.gives(self, requested: Str) -> Text {
  @choose_personal(tag_list(requested)).chain.map(link => "{link.locale}").join(" ")
}

fn link(locale: Str, fit: Confidence, position: Size, distance: Distance) -> Link {
  Link { locale: tag(locale), confidence: fit, reason: Reason { position, distance } }
}

fn out_of_reach(locale: Str) -> Link {
  Link { locale: tag(locale), confidence: :no_match, reason: none }
}

test "the chain takes in the person's other languages, until the default would win" {
  shop = matcher_for("en ca es fr")
  expect shop.gives("ca es") == "ca es en"
  expect shop.gives("ca en es") == "ca en"
  expect shop.gives("ca fr") == "ca fr es en"
  expect shop.gives("ca") == "ca es en"
  expect shop.choose(tag_list(each("ca es", "ca en es", "ca fr", "ca"))).chain == tag_list("ca en")
}

test "if the choice is the default, the chain is the default alone" {
  expect matcher_for("en ca es fr").gives(each("en es", "ja", "")) == "en"
  expect matcher_for("en en-GB en-AU").gives("en-US") == "en"
}

test "each locale says how well it would serve alone" {
  expect matcher_for("en ca es fr").choose_personal(tag_list("ca fr")) == PersonalChoice {
    locale: tag("ca"),
    confidence: :exact,
    reason: Reason { position: 0, distance: 0 },
    chain: [
      link("ca", :exact, position: 0, distance: 0),
      link("fr", :exact, position: 1, distance: 0),
      link("es", :low, position: 0, distance: 20),
      out_of_reach("en"),
    ],
  }
}

test "each message comes with its supplier's confidence, and a missing one has neither" {
  catalogs = catalogs_of([("ca", "a"), ("fr", "a b"), ("es", "b c"), ("en", "a b c d")])
  choice = matcher_for("en ca es fr").choose_personal(tag_list("ca fr"))
  sources = choice.report(["a", "b", "c", "d", "e"], catalogs)
  expect sources == [
    PersonalSource { id: "a", supplier: link("ca", :exact, position: 0, distance: 0) },
    PersonalSource { id: "b", supplier: link("fr", :exact, position: 1, distance: 0) },
    PersonalSource { id: "c", supplier: link("es", :low, position: 0, distance: 20) },
    PersonalSource { id: "d", supplier: out_of_reach("en") },
    PersonalSource { id: "e", supplier: none },
  ]

  for source in sources {
    expect choice.supplier(source.id, catalogs) == source.supplier
  }
}

test "a neighbouring region comes before the default and a later language" {
  expect matcher_for("en en-GB en-AU").choose_personal([tag("en-AU")]).chain == [
    link("en-AU", :exact, position: 0, distance: 0),
    link("en-GB", :high, position: 0, distance: 4),
    link("en", :high, position: 0, distance: 4),
  ]

  expect matcher_for("en es-MX es-AR fr").gives("es-AR fr") == "es-AR es-MX fr en"
}

test "each locale is followed by its own ordinary chain" {
  shop = matcher_for("en ca es-AR es-MX es")
  expect shop.gives("es-AR") == "es-AR es es-MX en"
  expect shop.gives("ca es-MX") == "ca es-MX es es-AR en"
}

test "a default that's a neighbour ends the chain" {
  supported = tag_list("en es-MX es-AR es fr")
  expect Matcher.new(sample_tables(), supported, tag("es-MX")).gives("es-AR fr") == "es-AR es es-MX"
}

test "the chain keeps to the choice's script" {
  shop = matcher_for("en zh zh-TW uk ru fr")
  expect shop.gives("zh-TW zh") == "zh-TW en"
  expect shop.gives("uk fr ru") == "uk ru en"
  expect shop.gives("uk en ru") == "uk en"
}

test "a row of scripts lets in one more script, for a locale that's in reach" {
  expect matcher_for("en ar fr ru").gives("ar fr") == "ar en"

  shop = matcher_for("en ar fr ru", sample_tables(scripts: "arab>LATN Latn>Cyrl"))
  expect shop.gives(each("ar fr", "ar ru fr")) == "ar fr en"
  expect shop.gives("ar") == "ar en"
  expect shop.gives("fr ar") == "fr en"
  expect shop.choose(tag_list("ar fr")).chain == tag_list("ar en")
}

test "languages need likely scripts to share a chain" {
  shop = matcher_for("en ca es-MX es-AR", Tables.new())
  expect shop.gives("ca es-MX") == "ca en"
  expect shop.gives("es-AR ca") == "es-AR es-MX en"
}

test "a row of parents changes the script only in the choice's own chain" {
  tables = sample_tables(more_parents: "fr>ru ru>es")
  shop = matcher_for("en de-Latn fr ru es uk", tables)
  expect shop.gives("fr uk") == "fr ru es en"

  // Nobody asked for es, which is only there as an ancestor of fr.
  expect shop.choose_personal(tag_list("de-Latn fr")).chain == [
    link("de-Latn", :exact, position: 0, distance: 0),
    link("fr", :exact, position: 1, distance: 0),
    out_of_reach("es"),
    out_of_reach("en"),
  ]
}

test "an added locale's ordinary chain stops at the default" {
  expect matcher_for("es-419 fr es-MX es").gives("fr es-MX") == "fr es-MX es-419"
}

test "the default takes part in a tie from its place in the supported list" {
  (supported, expected) = each(("ca fr-BE fr-CH", "ca fr-BE fr-CH"), ("ca fr-CH fr-BE", "ca fr-CH"))
  expect Matcher.new(sample_tables(), tag_list(supported), tag("fr-CH")).gives("ca fr-CA")
    == expected
}

test "a locale that's supported or requested twice appears once" {
  expect matcher_for("en es ca es en ca").gives("ca ca es es") == "ca es en"
}

expect Options {}.max_personal_chain is none

test "a limit drops locales from just before the default, and leaves the choice alone" {
  (limit, expected) = each<(Size?, Text)>(
    (none, "ca fr es en"),
    (100, "ca fr es en"),
    (4, "ca fr es en"),
    (3, "ca fr en"),
    (2, "ca en"),
    (1, "ca en"),
    (0, "ca en"),
  )

  shop = limited("en ca es fr", limit)
  expect shop.gives("ca fr") == expected

  choice = shop.choose_personal(tag_list("ca fr"))
  expect Link { locale: choice.locale, confidence: choice.confidence, reason: choice.reason }
    == link("ca", :exact, position: 0, distance: 0)
}

test "a dropped locale's messages come from the default, or are missing" {
  catalogs = catalogs_of([("ca", "a"), ("fr", "a b"), ("es", "b c d"), ("en", "a b c")])
  short = limited("en ca es fr", 3).choose_personal(tag_list("ca fr"))
  sources = short.report(["a", "b", "c", "d"], catalogs)
  expect sources == [
    PersonalSource { id: "a", supplier: link("ca", :exact, position: 0, distance: 0) },
    PersonalSource { id: "b", supplier: link("fr", :exact, position: 1, distance: 0) },
    PersonalSource { id: "c", supplier: out_of_reach("en") },
    PersonalSource { id: "d", supplier: none },
  ]

  for source in sources {
    expect short.supplier(source.id, catalogs) == source.supplier
  }

  whole = limited("en ca es fr", 4).choose_personal(tag_list("ca fr"))
  expect whole.report(["c", "d"], catalogs) == [
    PersonalSource { id: "c", supplier: link("es", :low, position: 0, distance: 20) },
    PersonalSource { id: "d", supplier: link("es", :low, position: 0, distance: 20) },
  ]
}

test "the default alone is within any limit" {
  expect limited("en ca es fr", each(0, 1, 2)).gives(each("en es", "ja", "")) == "en"
}

test "a limit may part an added locale from its ancestors" {
  supported = "en ca es-AR es-MX es"
  expect limited(supported, 5).gives("ca es-MX") == "ca es-MX es es-AR en"
  expect limited(supported, 4).gives("ca es-MX") == "ca es-MX es en"
  expect limited(supported, 3).gives("ca es-MX") == "ca es-MX en"
  expect limited(supported, 4).gives("es-AR") == "es-AR es es-MX en"
  expect limited(supported, 3).gives("es-AR") == "es-AR es en"
}

test "a limit never parts the choice from its ancestors, so their messages aren't lost" {
  shop = limited("en es-AR es-MX es-419 es", each(0..=4))
  expect shop.gives("es-AR") == "es-AR es-419 es en"
  expect shop.choose([tag("es-AR")]).chain == tag_list("es-AR es-419 es en")

  catalogs = catalogs_of([("es", "a b"), ("en", "a")])
  expect shop.choose_personal([tag("es-AR")]).supplier(each("a", "b"), catalogs)?.locale
    == tag("es")
}

test "a limit keeps all of the ordinary chain, even another spelling or another script" {
  expect limited("en es es-ES fr", 2).gives("es fr") == "es es-ES en"
  expect limited("en fr ru ca", 2, sample_tables(more_parents: "fr>ru")).gives("fr ca")
    == "fr ru en"
}

test "the default keeps its confidence and reason in a shortened chain" {
  expect limited("en en-GB en-AU", 2).choose_personal([tag("en-AU")]).chain == [
    link("en-AU", :exact, position: 0, distance: 0),
    link("en", :high, position: 0, distance: 4),
  ]
}

test "a locale that fails the script rule takes no place" {
  expect limited("en uk fr ru", 3).gives("uk fr ru") == "uk ru en"
  expect limited("en uk fr ru", 2).gives("uk fr ru") == "uk en"
}
