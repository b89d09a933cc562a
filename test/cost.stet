// Checks that a personal choice costs only a few ordinary ones, even when every one of a thousand
// supported locales joins its chain, and that a limit on the chain adds nothing to that.

import locales { Locale, Matcher, Options, Tables }

// It measures about 6. Scanning the supported locales for each one that joins made it 45 or more.
const most_calls = 15

// A limit that drops one locale saves next to nothing, so the comparison allows for noise.
const noise_percent = 25

fn micros_for(call: fn() -> Size, expected_size: Size) -> Int {
  start = Clock.monotonic()
  if call() != expected_size { panic("the chain should have {expected_size} locales") }
  (Clock.monotonic() - start).micros()
}

fn main() -> u8 {
  tables = Tables.new(likely: [("en", "en-Latn-US"), ("es", "es-Latn-ES")])
  regions = List.filled_by(1000, at => "es-{at.zero_pad(3)}")
  (supported, en) = (Locale.parse_all(regions + ["es", "en"]), Locale.parse("en"))
  matcher = Matcher.new(tables, supported, en)
  tight = Matcher.new(tables, supported, en, Options { max_personal_chain: 3 })
  loose = Matcher.new(tables, supported, en, Options { max_personal_chain: 1001 })
  requested = Locale.parse_all(["es-MX"])

  // The calls take turns, and the fastest of each counts, so that a busy machine slows both alike.
  var ordinary = Int.max_value(), personal = Int.max_value()
  var short = Int.max_value(), long = Int.max_value()
  for _ in 0..200 {
    ordinary = min(ordinary, micros_for(() => matcher.choose(requested).chain.size, 2))
    personal = min(personal, micros_for(() => matcher.choose_personal(requested).chain.size, 1002))
    short = min(short, micros_for(() => tight.choose_personal(requested).chain.size, 3))
    long = min(long, micros_for(() => loose.choose_personal(requested).chain.size, 1001))
  }

  Console.print("choose takes {ordinary} us, and choose_personal {personal} us")
  Console.print("with a limit of 3 it takes {short} us, and with one of 1001, {long} us")
  is_limit_free = max(short, long) * 100 <= personal * (100 + noise_percent)
  if personal <= most_calls * ordinary and is_limit_free { 0 } else { 1 }
}
