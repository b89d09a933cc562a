// The regions that a row of parents or distances covers, once the aliases have renamed its sides.

import ./distances { Distance }
import ./helpers { as_written, matcher_for, outcome, tables_of, tag, tag_list }
import ./tables { Tables }

fn ancestors(aliases: Str, parents: Str, name: Str) -> Text {
  "{tables_of(aliases, parents: parents).lineage(tag(name))}"
}

fn distance(tables: Tables, wanted: Str, offered: Str) -> Distance? {
  (from, to) = (tables.naming.forms(tag(wanted)), tables.naming.forms(tag(offered)))
  tables.distances.between(from, to, other_region: 4)
}

// Aliases that add a region.

test "a row for an old name of one region doesn't spread to the others" {
  tables = tables_of("prs>fa-AF zh-Hant>zh-TW", parents: "prs>ps zh-Hant>yue")
  expect tables.lineage(tag("fa-AF")) == tag_list("fa-AF ps")
  expect tables.lineage(tag("fa-IR")) == tag_list("fa-IR fa")
  expect tables.lineage(tag("zh-CN")) == tag_list("zh-CN zh")
}

test "an alias that adds a region doesn't take a language's rows from its other regions" {
  tables =
    tables_of("zh>zh-CN es>es-ES no>nb nb>nb-NO", "zh>zh-Hans-CN", "no>da", [("ca", "es", 20)])
  expect tables.fill_out(tag("zh-SG")) == tag("zh-Hans-SG")
  expect tables.lineage(tag("nb-SJ")) == tag_list("nb-SJ nb da")
  expect tables.distances.between(as_written("ca"), as_written("es-419"), other_region: 4) == 20
}

// Aliases that drop a region, and rows of parents.

test "a row of parents for a dropped region is passed on by a row, but not to other regions" {
  expect ancestors("pt-BR>pt", "pt-BR>es", each("pt-BR", "pt")) == "[pt, es]"
  expect ancestors("pt-BR>pt", "pt-BR>es " + each("", "pt-AO>pt"), "pt-AO") == "[pt-AO, pt]"
  expect ancestors("pt-BR>pt", "pt-BR>es " + each("pt-AO>pt-BR", "pt>es"), "pt-AO")
    == "[pt-AO, pt, es]"
  expect ancestors("pt-BR>pt", "pt-BR>es " + each("gl>pt-BR", "gl>pt"), "gl") == "[gl, pt, es]"
  expect ancestors("pt-BR>pt pt>pt-PT", "pt-BR>es", "pt-AO") == "[pt-AO, pt]"
}

test "a row that names a dropped region as the parent counts beside one that doesn't" {
  rows = each("pt-AO>pt pt-AO>pt-BR", "pt-AO>pt-BR pt-AO>pt")
  expect ancestors("pt-BR>pt", "pt-BR>es {rows}", "pt-AO") == "[pt-AO, pt, es]"
}

test "Hong Kong's parent isn't Taiwan's when an alias drops HK" {
  tables =
    tables_of("zh-HK>zh-Hant", "zh>zh-Hans-CN zh-TW>zh-Hant-TW zh-HK>zh-Hant-HK", "zh-HK>zh-CN")
  expect outcome(matcher_for("en zh-CN zh-TW", tables), "zh-TW") == "exact at 0: zh-TW en"
  expect outcome(matcher_for("en zh-CN zh-HK", tables), "zh-HK") == "exact at 0: zh-HK zh-CN en"
}

test "a dropped region still has its row of parents under a new language" {
  expect ancestors("sgn-BR>bzs", "sgn-BR>pt", "bzs-BR") == "[bzs-BR, bzs, pt]"
}

test "a row for a dropped region closes a loop by way of a row, but not of an ordinary parent" {
  expect ancestors("en-GB>en", "en-GB>en-001", "en-GB") == "[en, en-001]"
  expect ancestors("en-GB>en", "en-GB>en-001", "en-001") == "[en-001, en]"
  back = each("en-001>en-GB", "en-001>fr")
  expect tables_of("en-GB>en", parents: "en-GB>en-001 {back} fr>en") fails :parent_loop(_)
  expect tables_of("en-GB>en", parents: "en-GB>en") fails :parent_loop(_)
}

// Aliases that drop a region, and rows of distances.

test "a distance from pt-BR doesn't cover Angola when an alias drops BR" {
  likely = each("pt>pt-Latn-BR", "")
  tables = tables_of("pt-BR>pt", likely, "pt-AO>pt-PT", [("pt-BR", "pt-PT", 10)])
  expect outcome(matcher_for("en pt pt-PT", tables), "pt-AO") == "high at 4: pt-PT pt en"
  shop = matcher_for("en pt-PT", tables)
  expect outcome(shop, "pt-AO") == "high at 4: pt-PT en"
  expect outcome(shop, each("pt-BR", "pt")) == "high at 10: pt-PT en"
}

test "a distance to en-US doesn't cover en-GB when an alias drops US" {
  tables = tables_of("en-US>en", "en>en-Latn-US", distances: [("en-AU", "en-US", 10)])
  expect outcome(matcher_for("en en-GB fr", tables), "en-AU fr") == "high at 4: en-GB en"
  expect outcome(matcher_for("en", tables), "en-AU") == "high at 10: en"
}

test "a distance for a dropped region goes first, and leaves out the region that's guessed for it" {
  tables = tables_of("zh-HK>zh-Hant", "zh-Hant>zh-Hant-TW zh-TW>zh-Hant", distances: [
    ("zh-HK", "en", 1),
    ("zh-Hant", "en-GB", 2),
    ("zh-HK", "ja", 3),
    ("zh-TW", "ja", 5),
  ])

  expect distance(tables, each("zh-HK", "zh-Hant"), each("en", "en-GB")) == 1
  expect distance(tables, "zh-TW", "en") is none
  expect distance(tables, "zh-TW", "en-GB") == 2
  expect distance(tables, "zh-HK", "ja") == 3
  expect distance(tables, "zh-TW", "ja") == 5
}

// Rows for both names.

test "rows for a dropped region and its new name are refused if they disagree" {
  expect tables_of("pt-BR>pt", parents: "pt-BR>es pt>gl") fails :conflict(_)
  expect tables_of("pt-BR>pt", distances: [("pt-BR", "es", 1), ("pt", "es", 2)]) fails :conflict(_)
}
