// Checks that a personal choice costs only a few ordinary ones, even when every one of a thousand
// supported locales joins its chain.

import locales { Locale, Matcher, Tables }

// It measures about 6. Scanning the supported locales for each one that joins made it 45 or more.
const most_calls = 15

fn micros_for(call: fn() -> Size, expected_size: Size) -> Int {
  start = Clock.monotonic()
  if call() != expected_size { panic("the chain should have {expected_size} locales") }
  (Clock.monotonic() - start).micros()
}

fn main() -> u8 {
  tables = Tables.new(likely: [("en", "en-Latn-US"), ("es", "es-Latn-ES")])
  regions = List.filled_by(1000, at => "es-{at.zero_pad(3)}")
  matcher = Matcher.new(tables, Locale.parse_all(regions + ["es", "en"]), Locale.parse("en"))
  requested = Locale.parse_all(["es-MX"])

  // The calls take turns, and the fastest of each counts, so that a busy machine slows both alike.
  var ordinary = Int.max_value(), personal = Int.max_value()
  for _ in 0..200 {
    ordinary = min(ordinary, micros_for(() => matcher.choose(requested).chain.size, 2))
    personal = min(personal, micros_for(() => matcher.choose_personal(requested).chain.size, 1002))
  }

  Console.print("choose takes {ordinary} us, and choose_personal {personal} us")
  if personal <= most_calls * ordinary { 0 } else { 1 }
}
