import ./helpers { as_written, tables_of, tag, tag_list }

test "a row of parents applies however its locales are spelled" {
  tables = Tables.new(
    aliases: [("cmn", "zh")],
    likely: [("zh", "zh-Hans-CN"), ("zh-MO", "zh-Hant"), ("zh-HK", "zh-Hant")],
    parents: [each(("zh-MO", "zh-HK"), ("zh-Hant-MO", "cmn-Hant-HK"))],
  )

  expect tables.lineage(tag(each("zh-MO", "cmn-Hant-MO")))
    == tag_list("zh-Hant-MO zh-Hant-HK zh-Hant")
  expect tables.lineage(tag("zh-Hans-MO")) == tag_list("zh-Hans-MO zh-Hans")
}

test "a loop can't hide behind another spelling" {
  expect Tables.new(aliases: [("iw", "he")], parents: [
    ("he", "yi"),
    ("yi", "iw"),
  ]) fails :parent_loop(_)
  expect Tables.new(likely: [("sr", "sr-Cyrl")], parents: [("sr-Cyrl", "sr")]) fails :parent_loop(_)
}

test "root means no parent, whatever the tables say of und" {
  tables = Tables.new(aliases: [("und", "en")], likely: [("und", "en-Latn-US")], parents: [
    ("pt-PT", "root"),
  ])
  expect tables.lineage(tag("pt-PT")) == tag_list("pt-PT")
}

test "a row for root is only for und, so it closes no loop" {
  tables = Tables.new(parents: [("en", "root"), ("root", "en")])
  expect tables.lineage(tag("en")) == tag_list("en")
  expect tables.lineage(tag("und")) == tag_list("und en")
}

test "a row of distances is for the likely script" {
  tables = Tables.new(likely: [("zh", "zh-Hans-CN"), ("yue", "yue-Hant-HK")], distances: [
    ("yue", "zh", 10),
  ])
  wanted = tables.naming.forms(tag("yue"))
  expect tables.distances.between(wanted, as_written("zh-Hans-SG"), other_region: 4) == 10
  expect tables.distances.between(wanted, as_written("zh-Hant-HK"), other_region: 4) is none
}

test "a bad tag in any table is refused" {
  expect Tables.new(aliases: [("i", "he")]) fails BadTag { tag: "i" }
  expect Tables.new(likely: [("he", "")]) fails BadTag { tag: "" }
  expect Tables.new(parents: [("de-1996", "de")]) fails BadTag { tag: "de-1996" }
  expect Tables.new(distances: [("en", "*", 1)]) fails BadTag { tag: "*" }
}

test "a row for an old name of one region doesn't spread to the others" {
  tables = Tables.new(aliases: [("prs", "fa-AF"), ("zh-Hant", "zh-TW")], parents: [
    ("prs", "ps"),
    ("zh-Hant", "yue"),
  ])

  expect tables.lineage(tag("fa-AF")) == tag_list("fa-AF ps")
  expect tables.lineage(tag("fa-IR")) == tag_list("fa-IR fa")
  expect tables.lineage(tag("zh-CN")) == tag_list("zh-CN zh")
}

test "an alias that adds a region doesn't take a language's rows from its other regions" {
  tables = Tables.new(
    aliases: [("zh", "zh-CN"), ("es", "es-ES"), ("no", "nb"), ("nb", "nb-NO")],
    likely: [("zh", "zh-Hans-CN")],
    parents: [("no", "da")],
    distances: [("ca", "es", 20)],
  )

  expect tables.fill_out(tag("zh-SG")) == tag("zh-Hans-SG")
  expect tables.lineage(tag("nb-SJ")) == tag_list("nb-SJ nb da")
  expect tables.distances.between(as_written("ca"), as_written("es-419"), other_region: 4) == 20
}

test "a bad side in a row of scripts is refused" {
  expect Tables.new(scripts: [("ar", "Latn")]) fails :bad_script("ar")
  expect "{TableError.bad_script("ar")}" == "\"ar\" isn't a script of four ASCII letters"
}

test "aliases don't rename the scripts in a row of scripts" {
  tables = Tables.new(aliases: [("und-Qaai", "und-Zinh")], scripts: [("Qaai", "Latn")])
  expect not tables.scripts.allows(tables.fill_out(tag(each("aa-Qaai", "aa-Zinh"))), tag("fr-Latn"))
}

fn ancestors(aliases: Str, parents: Str, name: Str) -> Text {
  "{tables_of(aliases, "", parents).lineage(tag(name))}"
}

test "a row of parents for a dropped region is passed on by a row, but not to other regions" {
  expect ancestors("pt-BR>pt", "pt-BR>es", each("pt-BR", "pt")) == "[pt, es]"
  expect ancestors("pt-BR>pt", "pt-BR>es " + each("", "pt-AO>pt"), "pt-AO") == "[pt-AO, pt]"
  expect ancestors("pt-BR>pt", "pt-BR>es " + each("pt-AO>pt-BR", "pt>es"), "pt-AO")
    == "[pt-AO, pt, es]"
  expect ancestors("pt-BR>pt", "pt-BR>es " + each("gl>pt-BR", "gl>pt"), "gl") == "[gl, pt, es]"
  expect ancestors("pt-BR>pt pt>pt-PT", "pt-BR>es", "pt-AO") == "[pt-AO, pt]"
}

// The region still has the row under the new language.
expect ancestors("sgn-BR>bzs", "sgn-BR>pt", "bzs-BR") == "[bzs-BR, bzs, pt]"

test "such a row closes no loop by way of an ordinary parent, but does by way of a row" {
  expect ancestors("en-GB>en", "en-GB>en-001", "en-GB") == "[en, en-001]"
  expect ancestors("en-GB>en", "en-GB>en-001", "en-001") == "[en-001, en]"
  back = each(("en-001", "en-GB"), ("en-001", "fr"))
  expect Tables.new(aliases: [("en-GB", "en")], parents: [
    ("en-GB", "en-001"),
    back,
    ("fr", "en"),
  ]) fails :parent_loop(_)
  expect Tables.new(aliases: [("en-GB", "en")], parents: [("en-GB", "en")]) fails :parent_loop(_)
}

fn distance(tables: Tables, wanted: Str, offered: Str) -> Distance? {
  (from, to) = (tables.naming.forms(tag(wanted)), tables.naming.forms(tag(offered)))
  tables.distances.between(from, to, other_region: 4)
}

test "a distance for a dropped region goes first, and leaves out the region that's guessed for it" {
  tables = tables_of("zh-HK>zh-Hant", "zh-Hant>zh-Hant-TW zh-TW>zh-Hant", distances: [
    ("zh-HK", "en", 1),
    ("zh-Hant", "en-GB", 2),
    ("zh-HK", "ja", 3),
    ("zh-TW", "ja", 5),
  ])

  expect distance(tables, each("zh-HK", "zh-Hant"), each("en", "en-GB")) == 1
  expect distance(tables, "zh-TW", "en") is none
  expect distance(tables, "zh-TW", "en-GB") == 2
  expect distance(tables, "zh-HK", "ja") == 3
  expect distance(tables, "zh-TW", "ja") == 5
}

test "rows for a dropped region and its new name are refused if they disagree" {
  aliases: List<(Text, Text)> = [("pt-BR", "pt")]
  expect Tables.new(aliases, parents: [("pt-BR", "es"), ("pt", "gl")]) fails :conflict(_)
  expect Tables.new(aliases, distances: [("pt-BR", "es", 1), ("pt", "es", 2)]) fails :conflict(_)
}
