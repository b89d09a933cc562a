// What the example tests share. They write tags as "en fr-CA", and rows as "iw>he sh>sr-Latn".

import ./distances { Distance }
import ./matcher { Matcher, Options }
import ./naming { Forms }
import ./rows { Row }
import ./tables { Tables }
import ./tags { Locale }

pub fn tag(text: Str) -> Locale {
  Locale.parse(text) catch e { panic("{e}") }
}

// The forms of a tag that no table changes.
pub fn as_written(text: Str) -> Forms { Forms { full: tag(text), canonical: tag(text) } }

pub fn tag_list(text: Str) -> List<Locale> { text.words().map(word => tag(word)) }

pub fn row_list(text: Str) -> List<Row> {
  split_rows(text).map(((key, value)) => (tag(key), tag(value)))
}

fn split_rows(text: Str) -> List<(Text, Text)> {
  text.words().map(word => {
    (key, value) = word.cut('>')
    (Text(key), Text(value else panic("a row has two sides")))
  })
}

pub fn tables_of(
  aliases: Str = "",
  likely: Str = "",
  parents: Str = "",
  distances: [(Text, Text, Distance)] = [],
  scripts: Str = "",
) -> Tables {
  Tables.new(
    aliases: split_rows(aliases),
    likely: split_rows(likely),
    parents: split_rows(parents),
    distances: distances,
    scripts: split_rows(scripts),
  )
}

// Returns the message with which these tables are refused, if they are.
pub fn refusal(aliases: Str = "", likely: Str = "", parents: Str = "") -> Text? {
  _ = tables_of(aliases, likely, parents) catch e { return "{e}" }
  none
}

// Returns a tag as these aliases and likely rows fill it out.
pub fn filled(aliases: Str, likely: Str, name: Str) -> Text {
  "{tables_of(aliases, likely).fill_out(tag(name))}"
}

// A few rows in the style of Unicode's CLDR, and any more that a test gives.
pub fn sample_tables(more_parents: Str = "", scripts: Str = "") -> Tables {
  likely = "und>en-Latn-US ar>ar-Arab-EG ca>ca-Latn-ES da>da-Latn-DK de>de-Latn-DE en>en-Latn-US "
    + "es>es-Latn-ES fr>fr-Latn-FR gsw>gsw-Latn-CH he>he-Hebr-IL hi>hi-Deva-IN nb>nb-Latn-NO "
    + "pt>pt-Latn-BR ru>ru-Cyrl-RU sr>sr-Cyrl-RS sr-ME>sr-Latn-ME uk>uk-Cyrl-UA zh>zh-Hans-CN "
    + "zh-Hant>zh-Hant-TW zh-TW>zh-Hant-TW zh-HK>zh-Hant-HK zh-MO>zh-Hant-MO"

  parents =
    "en-AU>en-001 en-GB>en-001 en-IN>en-001 es-MX>es-419 es-AR>es-419 pt-AO>pt-PT zh-MO>zh-HK "
      + "hi-Latn>en-IN {more_parents}"

  distances: List<(Text, Text, Distance)> = [
    ("ca", "es", 20),
    ("nb", "da", 8),
    ("gsw", "de", 4),
    ("sr", "sr-Latn", 5),
    ("hi", "en", 40),
    ("ru", "de", 51),
  ]

  tables_of("iw>he sh>sr-Latn und-UK>und-GB", likely, parents, distances, scripts) catch e {
    panic("{e}")
  }
}

pub fn matcher_for(
  supported: Str,
  tables: Tables = sample_tables(),
  default_tag: Str = "en",
  options: Options = Options {},
) -> Matcher {
  Matcher.new(tables, tag_list(supported), tag(default_tag), options)
}

// Returns a choice's confidence, its distance and its chain, which begins with the chosen locale,
// as in "high at 4: es-419 es en".
pub fn outcome(matcher: Matcher, requested: Str) -> Text {
  choice = matcher.choose(tag_list(requested))
  distance: Text = if choice.reason is some(reason) { " at {reason.distance}" } else { "" }
  "{choice.confidence.name}{distance}: {spaced(choice.chain)}"
}

pub fn chain_for(matcher: Matcher, requested: Str) -> Text {
  spaced(matcher.choose(tag_list(requested)).chain)
}

pub fn personal_chain_for(matcher: Matcher, requested: Str) -> Text {
  spaced(matcher.choose_personal(tag_list(requested)).chain.map(link => link.locale))
}

fn spaced(locales: [Locale]) -> Text { locales.map(locale => "{locale}").join(" ") }
