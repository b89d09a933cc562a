import ./helpers { row_list, tag }

fn filled(rows: Str, name: Str) -> Text { "{Likely.new(row_list(rows)).fill(tag(name))}" }

test "the most specific row fills the gaps" {
  rows = "zh>zh-Hans-CN zh-TW>zh-Hant-TW zh-Hant>zh-Hant-TW und>en-Latn-US und-Cyrl>ru-Cyrl-RU"
  (name, full) = each(
    ("zh", "zh-Hans-CN"),
    ("zh-SG", "zh-Hans-SG"),
    ("zh-TW", "zh-Hant-TW"),
    ("zh-Hant", "zh-Hant-TW"),
    ("zh-Hans-TW", "zh-Hans-TW"),
    ("und-Cyrl", "ru-Cyrl-RU"),
    ("und-AU", "en-Latn-AU"),
  )

  expect filled(rows, name) == full
}

// The row for "und" says nothing about an unknown language, or about "und" alone.
expect filled("und>en-Latn-US", "tlh") == "tlh"
expect filled("und>en-Latn-US", "und") == "und"

// A row that gives one part leads to the row for the next.
expect filled("und>en-Latn-US und-TW>zh zh-TW>zh-Hant", "und-TW") == "zh-Hant-TW"
expect filled("sr>sr-RS sr-RS>sr-Cyrl", "sr") == "sr-Cyrl-RS"

expect Likely.new(row_list("sr>sr-Cyrl sr>sr-Latn")) fails :conflict(_)
