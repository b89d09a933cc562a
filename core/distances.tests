import ./helpers { as_written, tag }

fn distance(rows: [(Text, Text, Distance)], wanted: Str, offered: Str) -> Distance? {
  sides = rows.map(((from, to, n)) => (Side { locale: tag(from) }, Side { locale: tag(to) }, n))
  Distances.new(sides).between(as_written(wanted), as_written(offered), other_region: 4)
}

test "without a row, only the same language is any use, and not in another script" {
  expect distance([], "de-Latn-CH", "de-Latn-CH") == 0
  expect distance([], "de-Latn-CH", "de-Latn-DE") == 4
  expect distance([], "de-Latn", "de") == 4
  expect distance([], "sr-Latn-RS", "sr-Cyrl-RS") is none
  expect distance([], "nb-Latn-NO", "nn-Latn-NO") is none
  expect distance([], "und-NO", "und") is none
}

test "a row only goes one way" {
  expect distance([("ca-Latn", "es-Latn", 20)], "ca-Latn-ES", "es-Latn-MX") == 20
  expect distance([("ca-Latn", "es-Latn", 20)], "es-Latn-MX", "ca-Latn-ES") is none
}

test "the most specific row applies" {
  rows: List<(Text, Text, Distance)> = [
    ("en", "en", 9),
    ("en", "en-GB", 3),
    ("en-CA", "en", 2),
    ("en-CA", "en-US", 1),
  ]

  expect distance(rows, "en-CA", "en-US") == 1
  expect distance(rows, "en-CA", "en-GB") == 2
  expect distance(rows, "en-AU", "en-GB") == 3
  expect distance(rows, "en-AU", "en-US") == 9
  expect distance(rows, "en-GB", "en-GB") == 0
}

test "a row may be repeated but not contradicted" {
  expect distance([("nb", "da", 8), ("nb", "da", 8), ("da", "nb", 9)], "nb", "da") == 8
  expect distance([("nb", "da", 8), ("nb", "da", 9)], "nb", "da") fails :conflict(_)
}
