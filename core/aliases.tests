import ./helpers { refusal, row_list, tag }

fn resolved(rows: Str, name: Str) -> Text {
  names = Aliases.new(row_list(rows)).names(tag(name))
  "{names[names.size - 1]}"
}

test "a row replaces the parts that it names, and fills gaps" {
  rows = "iw>he sh>sr-Latn cnr>sr-ME und-DD>und-DE und-Qaai>und-Zinh sgn-BR>bzs en-UK>en-GB"
  (name, current) = each(
    ("iw", "he"),
    ("iw-Hebr-IL", "he-Hebr-IL"),
    ("sh-BA", "sr-Latn-BA"),
    ("sh-Cyrl", "sr-Cyrl"),
    ("cnr", "sr-ME"),
    ("cnr-RS", "sr-RS"),
    ("de-DD", "de-DE"),
    ("iw-Qaai-DD", "he-Zinh-DE"),
    ("sgn-BR", "bzs"),
    ("sgn-PT", "sgn-PT"),
    ("en-Latn-UK", "en-Latn-GB"),
    ("cy-UK", "cy-UK"),
  )

  expect resolved(rows, name) == current
}

// The most specific row goes first.
expect resolved("no>nb no-SJ>nn", "no-SJ") == "nn"

// One alias may lead to another.
expect resolved("bb>cc aa>bb", "aa-US") == "cc-US"
expect resolved("sh>sr-Latn sr-YU>sr-RS", "sh-YU") == "sr-Latn-RS"

// A row that changes nothing more isn't a loop, and doesn't hide the rows after it.
expect resolved("zh-CN>zh-Hans-CN", "zh-CN") == "zh-Hans-CN"
expect resolved("de>de und-DD>und-DE", "de-DD") == "de-DE"

// A row for "und" isn't a row for every locale.
expect resolved("und>en-US", "und") == "en-US"
expect resolved("und>en-US", "fr") == "fr"

test "a loop is refused, and named" {
  expect refusal("aa>bb bb>cc cc>bb") == "the aliases loop: bb -> cc -> bb"
}

test "rows that only loop together still give an answer" {
  expect resolved("aa-US>bb-US bb-Latn>aa-Latn", "aa-Latn-US") == "bb-Latn-US"
}

test "a row may be repeated but not contradicted" {
  expect resolved("iw>he iw>he", "iw") == "he"
  expect refusal("iw>he iw>yi") == "two rows of aliases disagree about iw"
}
