import ./helpers { as_written, tag, tag_list }

test "a row of parents applies however its locales are spelled" {
  tables = Tables.new(
    aliases: [("cmn", "zh")],
    likely: [("zh", "zh-Hans-CN"), ("zh-MO", "zh-Hant"), ("zh-HK", "zh-Hant")],
    parents: [each(("zh-MO", "zh-HK"), ("zh-Hant-MO", "cmn-Hant-HK"))],
  )

  expect tables.lineage(tag(each("zh-MO", "cmn-Hant-MO")))
    == tag_list("zh-Hant-MO zh-Hant-HK zh-Hant")
  expect tables.lineage(tag("zh-Hans-MO")) == tag_list("zh-Hans-MO zh-Hans")
}

test "a loop can't hide behind another spelling" {
  expect Tables.new(aliases: [("iw", "he")], parents: [
    ("he", "yi"),
    ("yi", "iw"),
  ]) fails :parent_loop(_)
  expect Tables.new(likely: [("sr", "sr-Cyrl")], parents: [("sr-Cyrl", "sr")]) fails :parent_loop(_)
}

test "root means no parent, whatever the tables say of und" {
  tables = Tables.new(aliases: [("und", "en")], likely: [("und", "en-Latn-US")], parents: [
    ("pt-PT", "root"),
  ])
  expect tables.lineage(tag("pt-PT")) == tag_list("pt-PT")
}

test "a row for root is only for und, so it closes no loop" {
  tables = Tables.new(parents: [("en", "root"), ("root", "en")])
  expect tables.lineage(tag("en")) == tag_list("en")
  expect tables.lineage(tag("und")) == tag_list("und en")
}

test "a row of distances is for the likely script" {
  tables = Tables.new(likely: [("zh", "zh-Hans-CN"), ("yue", "yue-Hant-HK")], distances: [
    ("yue", "zh", 10),
  ])
  wanted = tables.naming.forms(tag("yue"))
  expect tables.distances.between(wanted, as_written("zh-Hans-SG"), other_region: 4) == 10
  expect tables.distances.between(wanted, as_written("zh-Hant-HK"), other_region: 4) is none
}

test "a bad tag in any table is refused" {
  expect Tables.new(aliases: [("i", "he")]) fails BadTag { tag: "i" }
  expect Tables.new(likely: [("he", "")]) fails BadTag { tag: "" }
  expect Tables.new(parents: [("de-1996", "de")]) fails BadTag { tag: "de-1996" }
  expect Tables.new(distances: [("en", "*", 1)]) fails BadTag { tag: "*" }
}

test "a bad side in a row of scripts is refused" {
  expect Tables.new(scripts: [("ar", "Latn")]) fails :bad_script("ar")
  expect "{TableError.bad_script("ar")}" == "\"ar\" isn't a script of four ASCII letters"
}

test "aliases don't rename the scripts in a row of scripts" {
  tables = Tables.new(aliases: [("und-Qaai", "und-Zinh")], scripts: [("Qaai", "Latn")])
  expect not tables.scripts.allows(tables.fill_out(tag(each("aa-Qaai", "aa-Zinh"))), tag("fr-Latn"))
}
