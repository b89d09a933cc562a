import ./helpers { tag }

fn allows(rows: [(Text, Text)], given: Str, other: Str) -> Bool {
  Scripts.new(rows).allows(tag(given), tag(other))
}

test "with no rows, only the same script is allowed, in any language" {
  expect allows([], "ca-Latn-ES", "fr-Latn-FR")
  expect not allows([], "zh-Hant-TW", "zh-Hans-TW")
}

test "two unknown scripts are the same only within one language" {
  expect allows([], "es-AR", "es-MX")
  expect not allows([], "ca", "es")
  expect not allows([], "und-AR", "und-MX")
}

test "an unknown script differs from a known one" {
  expect not allows([], "uz", "uz-Cyrl")
  expect not allows([], "uz-Cyrl", "uz")
}

test "a row goes one way, and rows don't join end to end" {
  rows: List<(Text, Text)> = [("Arab", "Latn"), ("Latn", "Cyrl")]
  expect allows(rows, "ar-Arab", "fr-Latn")
  expect allows(rows, "fr-Latn", "ru-Cyrl")
  expect not allows(rows, "fr-Latn", "ar-Arab")
  expect not allows(rows, "ar-Arab", "ru-Cyrl")
}

test "rows ignore case, and a script may have several, or the same one twice" {
  rows: List<(Text, Text)> = [("arab", "LATN"), ("ARAB", "cyrl"), ("Arab", "Latn")]
  expect allows(rows, "ar-Arab", each("fr-Latn", "ru-Cyrl"))
}

test "a side has to be four ASCII letters" {
  side: Text = each("", "ar", "Lat", "Latin", "Lat1", "1234", "a-US", "Lat ", "Laé", "und-Latn")
  expect Scripts.new([("Arab", "Latn"), each((side, "Latn"), ("Latn", side))]) fails :bad_script(
    bad
  ) and bad == side
}

// As a tag, this would be und.
expect allows([("root", "Latn")], "aa-Root", "fr-Latn")
