import system { FakeStdout }

fn page_for(accept_language: Str, is_personal: Bool = false) -> List<Text> {
  catalogs = shop_catalogs()
  matcher = Matcher.new(shop_tables(), catalogs.keys(), Locale.parse("en"))
  var stdout = FakeStdout.new()
  with Console = edit stdout {
    if is_personal {
      show_personal_visit(matcher, catalogs, accept_language)
    } else {
      show_visit(matcher, catalogs, accept_language)
    }
  }

  stdout.out.utf8_lossy().lines().map(line => Text(line))
}

test "a visitor asks for three locales that aren't quite supported" {
  expect page_for("es-MX, pt-AO;q=0.8, en-AU;q=0.5") == [
    "locale: es-419 (high)",
    "chain: es-419, es, en",
    "welcome: Bienvenido (from es)",
    "cart: Carrito (from es-419)",
    "returns: Returns (from en)",
  ]
}

test "a gap in Traditional Chinese isn't filled with Simplified" {
  expect page_for("zh-HK") == [
    "locale: zh-Hant (high)",
    "chain: zh-Hant, en",
    "welcome: 歡迎 (from zh-Hant)",
    "cart: 購物車 (from zh-Hant)",
    "returns: Returns (from en)",
  ]
}

test "the personal chain fills a gap from the visitor's second language" {
  expect page_for("es-MX, pt;q=0.8", is_personal: true) == [
    "personal chain: es-419 (high), es (high), pt (exact), pt-PT (high), en (no_match)",
    "welcome: Bienvenido (from es, high)",
    "cart: Carrito (from es-419, high)",
    "returns: Devoluções (from pt, exact)",
  ]
}

test "the personal chain doesn't turn to Simplified Chinese, and flags the English" {
  expect page_for("zh-HK, zh;q=0.8", is_personal: true) == [
    "personal chain: zh-Hant (high), en (no_match)",
    "welcome: 歡迎 (from zh-Hant, high)",
    "cart: 購物車 (from zh-Hant, high)",
    "returns: Returns (from en, no_match)",
  ]
}
