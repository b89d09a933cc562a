// A shop that's translated into a dozen locales, some of them only in part. Give it a visitor's
// languages, as in "es-MX, pt;q=0.8", and it shows what they would read, by the ordinary chain
// and then by the personal one.

import locales { Catalogs, Locale, Matcher, Tables }

const message_ids: List<Text> = ["welcome", "cart", "returns"]

// A real application would take these rows from Unicode's CLDR.
fn shop_tables() -> Tables {
  Tables.new(
    aliases: [("no", "nb"), ("sh", "sr-Latn"), ("und-UK", "und-GB")],
    likely: [
      ("da", "da-Latn-DK"),
      ("de", "de-Latn-DE"),
      ("en", "en-Latn-US"),
      ("es", "es-Latn-ES"),
      ("nb", "nb-Latn-NO"),
      ("pt", "pt-Latn-BR"),
      ("sr", "sr-Cyrl-RS"),
      ("zh", "zh-Hans-CN"),
      ("zh-HK", "zh-Hant-HK"),
      ("zh-TW", "zh-Hant-TW"),
      ("zh-Hant", "zh-Hant-TW"),
    ],
    parents: [("en-AU", "en-GB"), ("es-AR", "es-419"), ("es-MX", "es-419"), ("pt-AO", "pt-PT")],
    distances: [("nb", "da", 8), ("gsw", "de", 4), ("ca", "es", 20)],
  )
}

fn shop_catalogs() -> Catalogs<Text> {
  translations: List<(Text, List<(Text, Text)>)> = [
    ("en", [("welcome", "Welcome"), ("cart", "Cart"), ("returns", "Returns")]),
    ("en-GB", [("cart", "Basket")]),
    ("da", [("welcome", "Velkommen"), ("cart", "Kurv")]),
    ("de", [("welcome", "Willkommen"), ("cart", "Warenkorb"), ("returns", "Rückgabe")]),
    ("es", [("welcome", "Bienvenido"), ("cart", "Cesta")]),
    ("es-419", [("cart", "Carrito")]),
    ("pt", [("welcome", "Bem-vindo"), ("cart", "Carrinho"), ("returns", "Devoluções")]),
    ("pt-PT", [("cart", "Cesto")]),
    ("sr", [("welcome", "Добро дошли"), ("cart", "Корпа"), ("returns", "Повраћај")]),
    ("sr-Latn", [("welcome", "Dobro došli")]),
    ("zh", [("welcome", "欢迎"), ("cart", "购物车"), ("returns", "退货")]),
    ("zh-Hant", [("welcome", "歡迎"), ("cart", "購物車")]),
  ]

  Map.of(translations, ((tag, messages)) => (Locale.parse(tag), Map.of_pairs(messages)))
}

fn show_visit(matcher: Matcher, catalogs: Catalogs<Text>, accept_language: Str) {
  choice = matcher.choose(locales.parse_header_lossy(accept_language))
  Console.print("locale: {choice.locale} ({choice.confidence.name})")
  Console.print("chain: {choice.chain.map(locale => "{locale}").join(", ")}")
  for source in choice.report(message_ids, catalogs) {
    Console.print(match source.supplier {
      some(locale) => "{source.id}: {catalogs[locale][source.id]} (from {locale})"
      none => "{source.id} is missing"
    })
  }
}

fn show_personal_visit(matcher: Matcher, catalogs: Catalogs<Text>, accept_language: Str) {
  choice = matcher.choose_personal(locales.parse_header_lossy(accept_language))
  links = choice.chain.map(link => "{link.locale} ({link.confidence.name})")
  Console.print("personal chain: {links.join(", ")}")
  for source in choice.report(message_ids, catalogs) {
    Console.print(match source.supplier {
      some(link) => {
        message = catalogs[link.locale][source.id]
        "{source.id}: {message} (from {link.locale}, {link.confidence.name})"
      }
      none => "{source.id} is missing"
    })
  }
}

fn main() -> u8 {
  [argument] = Env.args() else {
    Log.line("give a visitor's languages as one argument, such as \"es-MX, pt;q=0.8\"")
    return 2
  }

  catalogs = shop_catalogs()
  matcher = Matcher.new(shop_tables(), catalogs.keys(), Locale.parse("en"))
  accept_language = argument.utf8_lossy()
  show_visit(matcher, catalogs, accept_language)
  Console.print("")
  show_personal_visit(matcher, catalogs, accept_language)
  0
}
