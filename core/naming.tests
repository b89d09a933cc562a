import ./helpers { row_list, tag }

test "aliases apply before the gaps are filled" {
  naming = Naming.new(row_list("sh>sr-Latn"), row_list("sr>sr-Cyrl-RS"))
  expect naming.fill_out(tag("sh")) == tag("sr-Latn-RS")
  expect naming.canonical(tag("sh")) == tag("sr-Latn")
  expect naming.canonical(tag("sr-BA")) == tag("sr-Cyrl-BA")
}

test "a row of likely parts may use old names" {
  naming = Naming.new(row_list("iw>he und-DD>und-DE"), row_list("iw>iw-Hebr-IL de>de-Latn-DD"))
  expect naming.fill_out(tag("he")) == tag("he-Hebr-IL")
  expect naming.fill_out(tag("de")) == tag("de-Latn-DE")
}

test "rows that disagree are refused if neither outranks the other" {
  likely = each("iw>iw-Latn heb>heb-Hebr", "iw>iw-Latn iw>iw-Hebr he>he-Hebr")
  expect Naming.new(row_list("iw>he heb>he"), row_list(likely)) fails :conflict(_)
}
