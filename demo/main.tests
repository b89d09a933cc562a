import system { FakeStdout }

fn page_for(accept_language: Str) -> List<Text> {
  catalogs = shop_catalogs()
  matcher = Matcher.new(shop_tables(), catalogs.keys(), Locale.parse("en"))
  var stdout = FakeStdout.new()
  with Console = edit stdout { show_visit(matcher, catalogs, accept_language) }
  stdout.out.utf8_lossy().lines().map(line => Text(line))
}

test "a visitor asks for three locales that aren't quite supported" {
  expect page_for("es-MX, pt-AO;q=0.8, en-AU;q=0.5") == [
    "locale: es-419 (high)",
    "chain: es-419, es, en",
    "welcome: Bienvenido (from es)",
    "cart: Carrito (from es-419)",
    "returns: Returns (from en)",
  ]
}

test "a gap in Traditional Chinese isn't filled with Simplified" {
  expect page_for("zh-HK") == [
    "locale: zh-Hant (high)",
    "chain: zh-Hant, en",
    "welcome: 歡迎 (from zh-Hant)",
    "cart: 購物車 (from zh-Hant)",
    "returns: Returns (from en)",
  ]
}
