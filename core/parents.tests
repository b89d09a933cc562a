import ./helpers { refusal, row_list, tag, tag_list }
import ./rows { Row }

fn parents_of(rows: [Row]) -> Parents {
  Parents.new(rows.map(((child, parent)) => (Side { locale: child }, Side { locale: parent })))
}

fn lineage(rows: Str, name: Str) -> List<Locale> { parents_of(row_list(rows)).lineage(tag(name)) }

// Without a row, the region is dropped and the script is kept.
expect lineage("", "zh-Hant-TW") == tag_list("zh-Hant-TW zh-Hant")

expect lineage("en-AT>en-150 en-150>en-001", "en-AT") == tag_list("en-AT en-150 en-001 en")
expect lineage("nb>no", "nb-NO") == tag_list("nb-NO nb no")
expect lineage("pt-PT>root", "pt-PT") == tag_list("pt-PT")

test "a loop is refused, and named" {
  expect refusal(parents: "aa>aa") == "the parents loop: aa -> aa"
  expect refusal(parents: "aa>bb bb>cc cc>bb") == "the parents loop: bb -> cc -> bb"
  expect refusal(parents: "aa>bb cc>dd dd>cc") == "the parents loop: cc -> dd -> cc"
}

test "a loop through an ordinary parent is refused too" {
  expect refusal(parents: "en>en-GB") == "the parents loop: en -> en-GB -> en"
  expect refusal(parents: "aa>bb-US bb>aa-US")
    == "the parents loop: aa -> bb-US -> bb -> aa-US -> aa"
  expect lineage("en>en-GB en-GB>root", "en-US") == tag_list("en-US en en-GB")
}

expect refusal(parents: "es-MX>es-419 es-MX>es-US") == "two rows of parents disagree about es-MX"

// Each of six locales has no row, or a row to one of the six. That's 117,649 tables.
test "every small table is refused exactly if climbing it never ends" {
  set_time_limit(120s)
  locales = tag_list("aa bb cc aa-US bb-US cc-US")
  for table_number in 0..7.pow(6) {
    picks = List.filled_by(6, at => table_number / 7.pow(at) % 7)
    var rows = List<Row>(), has_loop = false
    for child, pick in picks {
      if pick < 6 { rows.push((locales[child], locales[pick])) }

      // Position 6 stands for the top, which six steps would reach.
      var at = child
      for _ in 0..6 {
        if at < 6 {
          at = if picks[at] < 6 { picks[at] } else if at >= 3 { at - 3 } else { 6 }
        }
      }

      if at < 6 { has_loop = true }
    }

    if has_loop { expect parents_of(rows) fails :parent_loop(_) } else { _ = parents_of(rows) }
  }
}
