import ./helpers { row_list, tag }

test "aliases apply before the gaps are filled" {
  naming = Naming.new(row_list("sh>sr-Latn"), row_list("sr>sr-Cyrl-RS"))
  expect naming.fill_out(tag("sh")) == tag("sr-Latn-RS")
  expect naming.canonical(tag("sh")) == tag("sr-Latn")
  expect naming.canonical(tag("sr-BA")) == tag("sr-Cyrl-BA")
}

test "a row of likely parts may use old names" {
  naming = Naming.new(row_list("iw>he und-DD>und-DE"), row_list("iw>iw-Hebr-IL de>de-Latn-DD"))
  expect naming.fill_out(tag("he")) == tag("he-Hebr-IL")
  expect naming.fill_out(tag("de")) == tag("de-Latn-DE")
}

test "an alias drops a script only if its new name doesn't imply it" {
  naming = Naming.new(
    row_list("zh-Hant>zh-TW sr-Latn>sr und-Zzzz>und"),
    row_list("zh>zh-Hans-CN zh-TW>zh-Hant-TW sr>sr-Cyrl-RS"),
  )

  expect naming.fill_out(tag("zh-Hant-US")) == tag("zh-Hant-US")
  expect naming.fill_out(tag("zh-Zzzz-TW")) == tag("zh-Hant-TW")
  expect naming.fill_out(tag("sr-Latn")) == tag("sr-Cyrl-RS")
}

test "a row with nothing to guess lends no script to its key's new name" {
  naming = Naming.new(row_list("zh-Hant>zh-TW"), row_list("zh>zh-Hans-CN zh-Hant-SG>zh-Hant-SG"))
  expect naming.fill_out(tag("zh-SG")) == tag("zh-Hans-SG")
}

test "several regions may be old names for one script" {
  naming = Naming.new(
    row_list("zh-TW>zh-Hant zh-HK>zh-Hant"),
    row_list("zh-TW>zh-Hant-TW zh-HK>zh-Hant-HK"),
  )
  expect naming.fill_out(tag(each("zh-TW", "zh-HK"))) == tag("zh-Hant")
}

test "rows that disagree are refused if neither outranks the other" {
  likely = each("iw>iw-Latn heb>heb-Hebr", "iw>iw-Latn iw>iw-Hebr he>he-Hebr")
  expect Naming.new(row_list("iw>he heb>he"), row_list(likely)) fails :conflict(_)
}
