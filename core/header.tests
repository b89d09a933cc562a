import ./helpers { tag, tag_list }

expect parse_header_lossy("da, en-gb;q=0.8, en;q=0.7") == tag_list("da en-GB en")

// The weights give the order, and equal ones keep the header's.
expect parse_header_lossy("fr;q=0.5,nl;q=0.5,de,it ; Q = 0.9,da;q=1") == tag_list("de da it fr nl")

expect parse_header_lossy("de-CH-1996,\ten-US-u-ca-gregory") == tag_list("de-CH en-US")
expect parse_header_lossy("").is_empty()

test "an entry that's unwanted or unreadable costs only itself" {
  entry = each(
    "*",
    "",
    "ja;q=0",
    "ja;q=0.000",
    "ja;q=2",
    "ja;q=-1",
    "ja;q=NaN",
    "ja;q",
    "ja;x=1",
    "日本語",
  )
  expect parse_header_lossy("fr,{entry},en;q=0.1") == tag_list("fr en")
}

test "any text can be read" (header: Text) {
  expect parse_header_lossy(header).size <= header.count(",") + 1
}

type Thousandths = Int where 0 <= it <= 1000

// Each entry has its own region, so the result shows where each one went.
test "entries come out by weight, and then in the header's order" (weights: List<Thousandths?>) {
  var entries = List<Text>()
  for at, weight in weights {
    setting: Text = if weight is some(n) { ";q={n / 1000}.{(n % 1000).zero_pad(3)}" } else { "" }
    entries.push("es-{at.zero_pad(3)}{setting}")
  }

  var expected = List<Locale>()
  for level in reverse 1..=1000 {
    for at, weight in weights {
      if (weight else 1000) == level { expected.push(tag("es-{at.zero_pad(3)}")) }
    }
  }

  expect parse_header_lossy(entries.join(", ")) == expected
}
