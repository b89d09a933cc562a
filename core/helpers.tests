import ./rows { Row }
import ./tags { Locale }

pub fn tag(text: Str) -> Locale {
  Locale.parse(text) catch e { panic("{e}") }
}

// Reads tags that are separated by spaces.
pub fn tag_list(text: Str) -> List<Locale> { text.words().map(word => tag(word)) }

// Reads rows that are written as "iw>he sh>sr-Latn".
pub fn row_list(text: Str) -> List<Row> {
  text.words().map(word => {
    (key, value) = word.cut('>')
    (tag(key), tag(value else panic("a row has two sides")))
  })
}
