import ./helpers { chain_for, matcher_for, tables_of }

test "a chain follows the parents, and skips those that aren't supported" {
  expect chain_for(matcher_for("es es-419 es-MX en"), "es-MX") == "es-MX es-419 es en"
  expect chain_for(matcher_for("es es-AR es-MX en"), "es-MX") == "es-MX es en"
  expect chain_for(matcher_for("pt pt-PT pt-AO en"), "pt-AO") == "pt-AO pt-PT pt en"
}

test "a chain keeps to one script" {
  expect chain_for(matcher_for("zh zh-Hant zh-HK zh-MO en"), "zh-MO") == "zh-MO zh-HK zh-Hant en"
  expect chain_for(matcher_for("zh zh-TW en"), "zh-TW") == "zh-TW en"
  expect chain_for(matcher_for("sr sr-Latn sr-ME en"), "sr-ME") == "sr-ME sr-Latn en"
  expect chain_for(matcher_for("sr sr-Latn sr-Cyrl-ME en"), "sr-Cyrl-ME") == "sr-Cyrl-ME sr en"
  expect chain_for(matcher_for("hi hi-Latn en-IN en fr", default_tag: "fr"), "hi-Latn")
    == "hi-Latn en-IN en fr"
}

// No row says which script uz is in.
expect chain_for(matcher_for("uz uz-Cyrl en"), "uz-Cyrl") == "uz-Cyrl en"
expect chain_for(matcher_for("uz uz-AF en"), "uz-AF") == "uz-AF uz en"

// A row of distances lets sr be matched with sr-Latn, but doesn't let one page mix the two.
expect chain_for(matcher_for("sr sr-Latn en"), "sr") == "sr en"

test "a row of parents may change the script" {
  tables = tables_of(likely: "sr>sr-Cyrl-RS", parents: "sr-Latn>sr")
  expect chain_for(matcher_for("en sr sr-Latn", tables), "sr-Latn") == "sr-Latn sr en"
}

test "the main region stands in for its language" {
  expect chain_for(matcher_for("de-CH de-DE de-AT en"), "de-AT") == "de-AT de-DE en"
  expect chain_for(matcher_for("zh-CN zh-TW zh-HK en"), "zh-HK") == "zh-HK zh-TW en"
  expect chain_for(matcher_for("de-DE de de-AT en"), "de-AT") == "de-AT de de-DE en"
}

test "nothing is repeated, and the default comes last" {
  expect chain_for(matcher_for("de-DE de-DE en"), "de-DE") == "de-DE en"
  expect chain_for(matcher_for("en-GB en"), "en-GB") == "en-GB en"
  expect chain_for(matcher_for("en en-AU en-001", default_tag: "en-001"), "en-AU") == "en-AU en-001"
  expect chain_for(matcher_for("en en-US", default_tag: "en-US"), "en-US") == "en-US"
}

// Two spellings have a catalog each, so both are worth a look.
expect chain_for(matcher_for("he iw en"), "iw") == "iw he en"
