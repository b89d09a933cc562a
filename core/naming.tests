import random
import ./helpers { filled, row_list, tag }

test "aliases apply before the gaps are filled" {
  naming = Naming.new(row_list("sh>sr-Latn"), row_list("sr>sr-Cyrl-RS"))
  expect naming.fill_out(tag("sh")) == tag("sr-Latn-RS")
  expect naming.canonical(tag("sh")) == tag("sr-Latn")
  expect naming.canonical(tag("sr-BA")) == tag("sr-Cyrl-BA")
}

test "a row of likely parts may use old names" {
  naming = Naming.new(row_list("iw>he und-DD>und-DE"), row_list("iw>iw-Hebr-IL de>de-Latn-DD"))
  expect naming.fill_out(tag("he")) == tag("he-Hebr-IL")
  expect naming.fill_out(tag("de")) == tag("de-Latn-DE")
}

test "an alias drops a script only if its new name doesn't imply it" {
  naming = Naming.new(
    row_list("zh-Hant>zh-TW sr-Latn>sr und-Zzzz>und"),
    row_list("zh>zh-Hans-CN zh-TW>zh-Hant-TW sr>sr-Cyrl-RS"),
  )

  expect naming.fill_out(tag("zh-Hant-US")) == tag("zh-Hant-US")
  expect naming.fill_out(tag("zh-Zzzz-TW")) == tag("zh-Hant-TW")
  expect naming.fill_out(tag("sr-Latn")) == tag("sr-Cyrl-RS")
}

test "a row with nothing to guess lends no script to its key's new name" {
  naming = Naming.new(row_list("zh-Hant>zh-TW"), row_list("zh>zh-Hans-CN zh-Hant-SG>zh-Hant-SG"))
  expect naming.fill_out(tag("zh-SG")) == tag("zh-Hans-SG")
}

test "several regions may be old names for one script" {
  naming = Naming.new(
    row_list("zh-TW>zh-Hant zh-HK>zh-Hant"),
    row_list("zh-TW>zh-Hant-TW zh-HK>zh-Hant-HK"),
  )
  expect naming.fill_out(tag(each("zh-TW", "zh-HK"))) == tag("zh-Hant")
}

test "rows that disagree are refused if neither outranks the other" {
  likely = each("iw>iw-Latn heb>heb-Hebr", "iw>iw-Latn iw>iw-Hebr he>he-Hebr")
  expect Naming.new(row_list("iw>he heb>he"), row_list(likely)) fails :conflict(_)
}

test "a language's usual script gives way to a likely row for the region" {
  (name, full) =
    each(("sr-ME", "sr-Latn-ME"), ("sr-BA", "sr-Cyrl-BA"), ("sr-Cyrl-ME", "sr-Cyrl-ME"))
  expect filled(each("sr>sr-Cyrl", "sr>sr-Cyrl-RS"), "sr-ME>sr-Latn-ME", name) == full
}

test "it gives way however the tag or the row comes by its language and region" {
  (aliases, likely, name) = each(
    ("cmn>zh", "zh-TW>zh-Hant", "cmn-TW"),
    ("cmn>zh", "cmn-TW>cmn-Hant", "zh-TW"),
    ("und-158>und-TW", "zh-TW>zh-Hant", "zh-158"),
    ("und-158>und-TW", "zh-158>zh-Hant", "zh-TW"),
    ("und-Zzzz>und", "zh-TW>zh-Hant", "zh-Zzzz-TW"),
    ("zh-Hans-TW>zh-Hans-CN", "zh-TW>zh-Hant", "zh-TW"),
    ("", "und>zh zh-TW>zh-Hant", "und-TW"),
  )

  expect filled("zh>zh-Hans {aliases}", likely, name) == "zh-Hant-TW"
}

test "it stands where no row for the region gives a script" {
  expect filled("zh>zh-Hans", "zh>zh-Hant-TW zh-SG>zh-SG", "zh-SG") == "zh-Hans-SG"
  expect filled("zh>zh-Hans", "und>zh zh-TW>zh-Hant", "und-SG") == "zh-Hans-SG"
  expect filled("zh>zh-Hans zh-Hans-SG>zh-Hans-CN", "zh-TW>zh-Hant", "zh-SG") == "zh-Hans-CN"
  expect filled("sr>sr-Latn-RS", "sr-RS>sr-Cyrl-RS", "sr") == "sr-Latn-RS"
}

test "rows that only differ by the usual script don't disagree" {
  expect filled("zh>zh-Hans", "zh-SG>zh-SG zh-SG>zh-Hans-SG", "zh-SG") == "zh-Hans-SG"
}

test "the usual script doesn't set one likely row against another" {
  expect filled("sr>sr-Latn-RS", "sr>sr-Latn sr-RS>sr-Cyrl-RS", "sr-RS") == "sr-Cyrl-RS"
  expect filled("zh>zh-Hant-TW", "zh>zh-Hans-CN zh-Hant>zh-Hant-TW", "zh") == "zh-Hant-TW"
  expect filled("zh>zh-Hans cmn>zh", "cmn-TW>cmn-Hans zh-TW>zh-Hant", "zh-TW") == "zh-Hant-TW"
}

test "an alias that changes the language, names a region or only drops a script still wins" {
  aliases = "sh>sr-Latn zh-SG>zh-Hant-SG und-Zzzz>und " + each("", "sr>sr-Cyrl zh>zh-Hans")
  (name, full) = each(("sh-RS", "sr-Latn-RS"), ("zh-SG", "zh-Hant-SG"), ("en-Zzzz-GB", "en-GB"))
  expect filled(aliases, "sr-RS>sr-Cyrl-RS zh-SG>zh-Hans-SG", name) == full
}

test "a script that's swapped for a region is kept, whatever other aliases and rows would add" {
  (aliases, likely, name) = each(
    ("zh-HK>zh-Hans-HK", "", "zh-Hant-HK"),
    ("zh-Hant-HK>zh-HK zh>zh-Hans", "", "zh-Hant-HK"),
    ("zh>zh-Hans zh-Hans-HK>zh-Hans-CN", "", "zh-Hant-HK"),
    ("cmn>zh", "", "cmn-Hant-HK"),
    ("yue>zh-Hant", "zh>zh-Hans", "yue-HK"),
    ("zh>zh-Hans", "zh-HK>zh-Hans", "zh-Hant-HK"),
    ("zh>zh-Hans", "zh-HK>zh-Hant-HK", "zh-HK"),
    ("zh>zh-Hans", "und-HK>zh-Hant-HK", "und-HK"),
    ("", "zh>zh-Hans zh-TW>zh-TW", "zh-Hant-HK"),
  )

  expect filled("zh-Hant>zh-TW {aliases}", likely, name) == "zh-Hant-HK"
}

test "the row that a swap implies outranks those of old names, and counts for new ones" {
  expect filled("zh-Hant>zh-TW zh>zh-TW", "zh>zh-Hans-CN", "zh-TW") == "zh-Hant-TW"
  expect filled("zh-Hant>zh-TW", "zh-Hant>zh-TW", "zh-TW") == "zh-Hant-TW"
  expect filled("zh-Hant>zh-TW zh>cmn", "", "zh-TW") == "cmn-Hant-TW"
}

test "implied rows that would be refused if they were written out count for nothing" {
  aliases = "zh-Hant>zh-TW cmn-Hans>cmn-TW zh>yue cmn>yue"
  written = "zh-TW>zh-Hant-TW cmn-TW>cmn-Hans-TW"
  expect Naming.new(row_list(aliases), row_list(written)) fails :conflict(_)
  expect filled(aliases, "", "yue-TW") == "yue-TW"
}

test "implied rows that agree on a new name's script count, as written ones do" {
  aliases = "zh-Hant>zh-TW cmn-Hant>cmn-TW zh>yue cmn>yue zh-Hant-TW>zh-HK"
  expect filled(aliases, each("", "zh-TW>zh-Hant-TW cmn-TW>cmn-Hant-TW"), "yue-TW") == "yue-Hant-TW"
}

test "a swap implies no row if its new name has one, or another swap disagrees" {
  expect filled("zh-Hant>zh-TW", "zh-TW>zh-Hans-TW", each("zh-TW", "zh-Hant")) == "zh-Hans-TW"
  expect filled("zh-Hant>zh-TW", "zh-TW>zh-TW", "zh-TW") == "zh-TW"
  expect filled("zh-Hant>zh-TW zh-Hans>zh-TW", "", each("zh-TW", "zh-Hant", "zh-Hans")) == "zh-TW"
  expect filled("zh-Hant>zh-TW zh-Hans>zh-CN zh-TW>zh-HK zh-CN>zh-HK", "", "zh-HK") == "zh-HK"
}

test "only an alias within one language, from a script alone to a region alone, is a swap" {
  expect filled(each("cmn-Hant>zh-TW", "und-Hant>und-TW", "zh-Hant-HK>zh-TW"), "", "zh-TW")
    == "zh-TW"
}

test "an implied script is kept, wherever the alias that adds another comes in" {
  (aliases, likely, name) = each(
    ("zh-Hans>zh zh-HK>zh-Hant zh-Hant>zh-TW", "zh>zh-Hans", "zh-Hans-HK"),
    ("zh-Hans>zh zh-CN>zh-Hant-CN", "zh>zh-Hans-CN", "zh-Hans"),
    ("zh-Hans>zh zh>zh-Hant", "zh>zh-Hans-CN", "zh-Hans-SG"),
    ("und-Hans>und zh-HK>zh-Hant", "zh>zh-Hans", "zh-Hans-HK"),
    ("zh-Hans-SG>zh-SG zh-SG>zh-Hant", "zh-SG>zh-Hans-SG", "zh-Hans-SG"),
    ("cmn-Hans>zh zh-HK>zh-Hant", "zh>zh-Hans", "cmn-Hans-HK"),
    ("cmn>zh-Hans zh-Hans>zh zh-HK>zh-Hant", "zh>zh-Hans", "cmn-HK"),
  )

  expect tag(filled(aliases, likely, name)).script == tag("zh-Hans").script
}

// The alias's new name is sr, so the row for sr-ME doesn't make Latn implied.
expect filled("sr-Latn>sr sr-ME>sr-Cyrl-ME", "sr>sr-Cyrl sr-ME>sr-Latn", "sr-Latn-ME")
  == "sr-Cyrl-ME"

expect filled("sr-Latn>sr sr>sr-Cyrl", "sr>sr-Cyrl-RS sr-Latn>sr-Latn-RS", "sr-Latn")
  == "sr-Cyrl-RS"

test "a usual region gives way to a script's row, however the tag or the row comes by its name" {
  (aliases, likely, name) = each(
    ("cmn>zh", "zh-Hant>zh-Hant-TW", "cmn-Hant"),
    ("cmn>zh", "cmn-Hant>cmn-Hant-TW", "zh-Hant"),
    ("zh-TW>zh-Hant", "zh-Hant>zh-Hant-TW", "zh-Hant-TW"),
    ("yue>zh-Hant", "zh-Hant>zh-Hant-TW", "yue"),
    ("zh-Hant>zh", "zh-Hant>zh-Hant-TW", "zh-Hant"),
    ("sr>sr-Cyrl", "zh>zh-Hans-CN zh-Hant>zh-Hant-TW", "zh-Hant"),
    ("", "und>zh zh-Hant>zh-Hant-TW", "und-Hant"),
  )

  expect filled(each("zh>zh-CN ", "zh>zh-Hans-CN ") + aliases, likely, name) == "zh-Hant-TW"
}

test "a usual region stands for the bare language, and where no row for the script gives one" {
  usual = each("zh>zh-CN", "zh>zh-Hans-CN")
  expect filled(usual, "zh>zh-Hans zh-Hans>zh-Hans-SG", "zh") == "zh-Hans-CN"
  expect filled(usual, "zh>zh-Hans zh-Hans>zh-Hans-SG", "zh-Hans") == "zh-Hans-SG"
  expect filled(usual, each("zh>zh-Hant-TW", "zh-Hant>zh-Hant"), "zh-Hant") == "zh-Hant-CN"
}

test "an alias that changes the language or names a script still gives its region" {
  expect filled("zh>zh-CN cmn>zh-SG", "zh-Hant>zh-Hant-TW", "cmn-Hant") == "zh-Hant-SG"
  expect filled("zh>zh-CN zh-Hant>zh-Hant-HK", "zh-Hant>zh-Hant-TW", "zh-Hant") == "zh-Hant-HK"
}

test "another language's usual region changes nothing" {
  aliases = each("", "es>es-ES ") + "zh>zh-Hans zh-Hans-TW>zh-Hans und-MO>und-HK zh-HK>zh-Hant"
  likely = "zh-TW>zh-Hant zh-Hans>zh-Hans-CN zh-Hant>zh-Hant-TW"
  expect filled(aliases, likely, "zh-TW") == "zh-Hant-TW"
  expect filled(aliases, likely, "zh-MO") == "zh-Hans-CN"
}

test "a usual script gives way to the row of any region that a tag has on the way" {
  (aliases, likely) = each(
    ("und-MO>und-HK zh-HK>zh-Hant", "zh-MO>zh-Hant"),
    ("und-MO>und-HK zh-HK>zh-Hant", "zh-HK>zh-Hant"),
    ("und-MO>und-HK zh-HK>zh-Hant zh-Hant>zh-Hant-TW", "zh-MO>zh-Hant"),
    ("und-MO>und-HK zh-HK>zh-Hant es>es-ES", "zh-MO>zh-Hant zh-Hans>zh-Hans-CN"),
    ("zh-MO>zh", "zh-MO>zh-Hant"),
  )

  expect tag(filled("zh>zh-Hans {aliases}", likely, "zh-MO")).script == tag("zh-Hant").script
}

// Here the usual script agrees with Macao's row, so it has nothing to give way to.
expect filled("zh>zh-Hans und-MO>und-HK zh-HK>zh-Hant", "zh-MO>zh-Hans", "zh-MO") == "zh-Hans"

// Each of these aliases and rows is true of Chinese, so no set of them disagrees.
const true_aliases =
  "zh>zh-Hans zh>zh-CN zh>zh-Hans-CN zh-CN>zh-Hans zh-SG>zh-Hans zh-CN>zh zh-Hans>zh zh-Hans>zh-CN "
    + "zh-TW>zh-Hant zh-HK>zh-Hant zh-MO>zh-Hant zh-MO>zh-HK und-MO>und-HK zh-Hant>zh-TW "
    + "zh-Hant-TW>zh-TW zh-TW>zh-Hant-TW zh-Hant>zh-Hant-TW cmn>zh cmn>zh-CN cmn-Hant>zh-TW"

const true_rows =
  "zh>zh-Hans-CN zh-CN>zh-Hans-CN zh-SG>zh-Hans-SG zh-TW>zh-Hant-TW zh-HK>zh-Hant-HK "
    + "zh-MO>zh-Hant-MO zh-Hans>zh-Hans-CN zh-Hant>zh-Hant-TW cmn>cmn-Hans-CN cmn-Hant>cmn-Hant-TW"

test "true rows are accepted beside any true aliases, and their tags have their scripts" (
  seed: u64,
) {
  var rng = random.new(seed), aliases = row_list(true_aliases), likely = row_list(true_rows)
  for _ in 0..20 {
    rng.shuffle(edit aliases)
    rng.shuffle(edit likely)
    (some_aliases, some_rows) = (aliases[..rng.below(7)], likely[..rng.below(likely.size + 1)])
    _ = Aliases.new(some_aliases) catch _ { continue }

    naming = Naming.new(some_aliases, some_rows)
    for (key, guess) in some_rows { expect naming.fill_out(key).script == guess.script }
  }
}

test "rows that meet under a new name agree unless they guess different values for one part" {
  expect filled("iw>he heb>he", "iw>iw-Hebr heb>heb-IL", "he") == "he-Hebr-IL"
  expect filled("zh>zh-CN zh-HK>zh-Hant cmn>zh", "zh-HK>zh-Hant-HK cmn-Hant>cmn-Hant-TW", "zh-HK")
    == "zh-Hant-TW"
  expect filled("sr>sr-RS sh>sr-Latn", "sh>sh-BA sr-Latn>sr-Latn-ME", "sh") == "sr-Latn-ME"

  (aliases, likely) = each(
    ("iw>he heb>he", "iw>iw-Hebr-US heb>heb-Hebr-IL"),
    ("zh-HK>zh-Hant zh-MO>zh-Hant", "zh-HK>zh-Hant-HK zh-MO>zh-Hans-MO"),
    ("iw>he", "he>he-Hebr he>he-Hebr-IL"),
  )

  expect Naming.new(row_list(aliases), row_list(likely)) fails :conflict(_)
}

test "a row doesn't follow a whole name to one that contradicts it" {
  aliases = "zh>zh-Hans und-MO>und-HK zh-HK>zh-Hant"
  expect filled(aliases, "zh>zh-Hans-CN zh-MO>zh-Hant-MO", "zh") == "zh-Hans-CN"
  expect filled("cmn>zh-CN zh-Hant>zh-TW", "zh>zh-Hans cmn-Hant>cmn-Hant-TW", "zh-CN")
    == "zh-Hans-CN"
  expect filled("yue>zh-Hant-HK zh-Hant>zh-TW", "zh>zh-Hans yue>yue-Hant-HK", "zh-HK")
    == "zh-Hant-HK"
}

// Without its region, cmn-Hans-HK would be zh-CN, which implies its script.
expect filled("cmn>zh-CN zh-Hans>zh", "zh-CN>zh-Hans-CN", "cmn-Hans-HK") == "zh-Hans-HK"

test "a row for a script still reaches the names that agree with it" {
  aliases = "cmn>zh-CN zh-CN>zh zh-Hant>zh-Hant-TW zh-Hant-TW>zh-TW"
  expect filled(aliases, "zh>zh-Hans cmn-Hant>cmn-Hant-TW", "cmn-Hant") == "zh-Hant-TW"
}

test "a row for a script doesn't clash with another over a script that an alias gave its guess" {
  aliases = "cmn>zh zh>zh-Hans zh-Hant-TW>zh-TW zh-MO>zh-Hant"
  expect filled(aliases, "cmn-Hant>cmn-Hant-TW zh-MO>zh-Hant-MO", "zh-MO") == "zh-Hant-TW"
}

test "a row still implies its script if the aliases rename that and then drop it" {
  aliases = "bb-Cyrl>und und-Latn-US>und-Cyrl und-Latn>und " + each("", "bb>bb-US")
  expect filled(aliases, "bb-Latn>bb-Latn-US", "bb-Latn") == "bb-Latn-US"
}

// The aliases drop the script that was written, and the row guesses it again.
expect filled("cc>cc-US und-Latn>und-Cyrl und-Cyrl>und", "cc-Latn>cc-Latn-GB", "cc-Latn")
  == "cc-Latn-GB"
