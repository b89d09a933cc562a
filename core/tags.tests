test "a tag is read in any case and written in the usual one" {
  (tag, written) = each(
    ("en", "en"),
    ("FIL", "fil"),
    ("pt_br", "pt-BR"),
    ("SR-lATN", "sr-Latn"),
    ("zh_hant-tw", "zh-Hant-TW"),
    ("es-419", "es-419"),
    ("Abcdefgh", "abcdefgh"),
    ("UND-tw", "und-TW"),
    ("root", "und"),
  )

  expect "{Locale.parse(tag)}" == written
  expect Locale.parse_lossy(tag) == Locale.parse(written)
}

test "each subtag lands in its own field" {
  locale = Locale.parse("und-Hant-001")
  expect locale.language is none
  expect locale.script is some(script) and "{script}" == "Hant"
  expect locale.region is some(region) and "{region}" == "001"
}

test "a malformed tag is refused" {
  tag = each(
    "",
    "-",
    "e",
    "*",
    "Latn",
    "419",
    "en-",
    "-en",
    "en--US",
    " en",
    "en US",
    "é",
    "x-foo",
    "abcdefghi",
    "en-abcdefghi",
    "en_US.UTF-8",
    "en\u{0}",
  )

  expect Locale.parse(tag) fails BadTag { .. }
  expect Locale.parse_lossy(tag) fails BadTag { .. }
}

test "other subtags are dropped only on request" {
  (tag, kept) = each(
    ("de-CH-1996", "de-CH"),
    ("de-1996", "de"),
    ("ca-ES-valencia", "ca-ES"),
    ("en-u-nu-latn", "en"),
    ("en-x-gb", "en"),
    ("en-US-GB", "en-US"),
    ("sr-RS-Latn", "sr-RS"),
    ("sr-Latn-Cyrl", "sr-Latn"),
    ("zh-yue-HK", "zh-HK"),
    ("zh-cmn-Hant", "zh-Hant"),
  )

  expect Locale.parse(tag) fails BadTag { .. }
  expect "{Locale.parse_lossy(tag)}" == kept
}

test "a list is refused by naming its bad tag" {
  expect Locale.parse_all(["en", "fr-CA"]) == [Locale.parse("en"), Locale.parse("fr-CA")]
  expect Locale.parse_all(["en", "f"]) fails BadTag { tag: "f" }
}

test "whatever is read can be written and read back" (tag: Text) {
  locale = Locale.parse_lossy(tag) catch _ { return }
  expect Locale.parse("{locale}") == locale
}

type Letter = u8 where 'a' <= it <= 'z'
type LanguageSize = Int where 2 <= it <= 8 and it != 4
type AreaCode = Int where 0 <= it <= 999
type Region = country([Letter; 2]) | area(AreaCode)

// Random text is seldom a tag, so this builds one from its parts.
test "any well-formed tag is read without losing a letter" (
  letters: [Letter; 8],
  size: LanguageSize,
  script: [Letter; 4]?,
  region: Region?,
) {
  var usual: Text = spelled(letters[..size])
  if script is some(part) {
    usual.add("-{spelled(part[..1]).upper_ascii()}{spelled(part[1..])}")
  }

  match region {
    some(:country(part)) => usual.add("-{spelled(part).upper_ascii()}")
    some(:area(code)) => usual.add("-{code.zero_pad(3)}")
    none => {}
  }

  locale = Locale.parse(usual)
  expect "{locale}" == usual
  expect (locale.script is none, locale.region is none) == (script is none, region is none)
  expect Locale.parse(usual.upper_ascii()) == locale
  expect Locale.parse(usual.lower_ascii().replace("-", "_")) == locale
  expect Locale.parse_lossy("{usual}-x-gb") == locale
  expect Locale.parse("{usual}-x-gb") fails BadTag { .. }
}

fn spelled(letters: [Letter]) -> Text { letters.map(letter => "{Char(letter)}").join("") }
