import ./distances { Distance }
import ./naming { Forms }
import ./rows { Row }
import ./tables { Tables }
import ./tags { Locale }

pub fn tag(text: Str) -> Locale {
  Locale.parse(text) catch e { panic("{e}") }
}

// The forms of a tag that no table changes.
pub fn as_written(text: Str) -> Forms { Forms { full: tag(text), canonical: tag(text) } }

// Reads tags that are separated by spaces.
pub fn tag_list(text: Str) -> List<Locale> { text.words().map(word => tag(word)) }

// Reads rows that are written as "iw>he sh>sr-Latn".
pub fn row_list(text: Str) -> List<Row> {
  text.words().map(word => {
    (key, value) = word.cut('>')
    (tag(key), tag(value else panic("a row has two sides")))
  })
}

// Makes tables from rows that are written as for `row_list`.
pub fn naming_tables(
  aliases: Str,
  likely: Str,
  parents: Str = "",
  distances: [(Text, Text, Distance)] = [],
) -> Tables {
  Tables.new(
    aliases: as_text(row_list(aliases)),
    likely: as_text(row_list(likely)),
    parents: as_text(row_list(parents)),
    distances: distances,
  ) catch e {
    panic("{e}")
  }
}

fn as_text(rows: [Row]) -> List<(Text, Text)> { rows.map(((key, value)) => ("{key}", "{value}")) }

// A few rows in the style of Unicode's CLDR.
pub fn sample_tables() -> Tables {
  Tables.new(
    aliases: [("iw", "he"), ("sh", "sr-Latn"), ("und-UK", "und-GB")],
    likely: [
      ("und", "en-Latn-US"),
      ("da", "da-Latn-DK"),
      ("de", "de-Latn-DE"),
      ("en", "en-Latn-US"),
      ("es", "es-Latn-ES"),
      ("fr", "fr-Latn-FR"),
      ("gsw", "gsw-Latn-CH"),
      ("he", "he-Hebr-IL"),
      ("hi", "hi-Deva-IN"),
      ("nb", "nb-Latn-NO"),
      ("pt", "pt-Latn-BR"),
      ("ru", "ru-Cyrl-RU"),
      ("sr", "sr-Cyrl-RS"),
      ("sr-ME", "sr-Latn-ME"),
      ("zh", "zh-Hans-CN"),
      ("zh-Hant", "zh-Hant-TW"),
      ("zh-TW", "zh-Hant-TW"),
      ("zh-HK", "zh-Hant-HK"),
      ("zh-MO", "zh-Hant-MO"),
    ],
    parents: [
      ("en-AU", "en-001"),
      ("en-GB", "en-001"),
      ("en-IN", "en-001"),
      ("es-MX", "es-419"),
      ("es-AR", "es-419"),
      ("pt-AO", "pt-PT"),
      ("zh-MO", "zh-HK"),
      ("hi-Latn", "en-IN"),
    ],
    distances: [
      ("nb", "da", 8),
      ("gsw", "de", 4),
      ("sr", "sr-Latn", 5),
      ("hi", "en", 40),
      ("ru", "de", 51),
    ],
  ) catch e {
    panic("{e}")
  }
}
