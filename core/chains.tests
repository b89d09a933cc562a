import ./helpers { sample_tables, tag, tag_list }

// The last supported locale is the default.
fn chain(supported: Str, chosen: Str) -> Text {
  tables = sample_tables()
  locales = tag_list(supported)
  offers = Offers.new(locales.map(locale => Profile.new(tables, locale)))
  fallback_chain(tables, offers, tag(chosen), locales[locales.size - 1])
    .map(locale => "{locale}")
    .join(" ")
}

test "it follows the parents, and skips those that aren't supported" {
  expect chain("es es-419 es-MX en", "es-MX") == "es-MX es-419 es en"
  expect chain("es es-AR es-MX en", "es-MX") == "es-MX es en"
  expect chain("pt pt-PT pt-AO en", "pt-AO") == "pt-AO pt-PT pt en"
}

test "it keeps to one script" {
  expect chain("zh zh-Hant zh-HK zh-MO en", "zh-MO") == "zh-MO zh-HK zh-Hant en"
  expect chain("zh zh-TW en", "zh-TW") == "zh-TW en"
  expect chain("sr sr-Latn sr-ME en", "sr-ME") == "sr-ME sr-Latn en"
  expect chain("sr sr-Latn sr-Cyrl-ME en", "sr-Cyrl-ME") == "sr-Cyrl-ME sr en"
  expect chain("hi hi-Latn en-IN en fr", "hi-Latn") == "hi-Latn en-IN en fr"
}

// No row says which script uz is in.
expect chain("uz uz-Cyrl en", "uz-Cyrl") == "uz-Cyrl en"
expect chain("uz uz-AF en", "uz-AF") == "uz-AF uz en"

// A row of distances lets sr be matched with sr-Latn, but doesn't let one page mix the two.
expect chain("sr sr-Latn en", "sr") == "sr en"

test "a row of parents may change the script" {
  tables = Tables.new(likely: [("sr", "sr-Cyrl-RS")], parents: [("sr-Latn", "sr")])
  offers = Offers.new(tag_list("en sr sr-Latn").map(locale => Profile.new(tables, locale)))
  expect fallback_chain(tables, offers, tag("sr-Latn"), tag("en")) == tag_list("sr-Latn sr en")
}

test "the main region stands in for its language" {
  expect chain("de-CH de-DE de-AT en", "de-AT") == "de-AT de-DE en"
  expect chain("zh-CN zh-TW zh-HK en", "zh-HK") == "zh-HK zh-TW en"
  expect chain("de-DE de de-AT en", "de-AT") == "de-AT de de-DE en"
}

test "nothing is repeated, and the default comes last" {
  expect chain("de-DE de-DE en", "de-DE") == "de-DE en"
  expect chain("en-GB en", "en-GB") == "en-GB en"
  expect chain("en en-AU en-001", "en-AU") == "en-AU en-001"
  expect chain("en en-US", "en-US") == "en-US"
}

// Two spellings have a catalog each, so both are worth a look.
expect chain("he iw en", "iw") == "iw he en"

// Many applications name their Chinese catalogs zh-TW and zh-CN.
test "aliases that name a script by its region don't mix the scripts" {
  tables = Tables.new(aliases: [("zh-Hant", "zh-TW"), ("zh-Hans", "zh-CN")], likely: [
    ("zh", "zh-Hans-CN"),
    ("zh-TW", "zh-Hant-TW"),
  ])

  offers = Offers.new(
    tag_list("zh-CN zh-TW zh-Hans-HK zh-Hant-HK en").map(locale => Profile.new(tables, locale))
  )
  (chosen, expected) = each(
    ("zh-TW", "zh-TW en"),
    ("zh-Hant-HK", "zh-Hant-HK zh-TW en"),
    ("zh-Hans-HK", "zh-Hans-HK zh-CN en"),
  )

  expect fallback_chain(tables, offers, tag(chosen), tag("en")) == tag_list(expected)
}
