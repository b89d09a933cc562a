// A locale, and how to read and write its tag.

// Up to eight ASCII letters or digits, with the first in the lowest byte. Packing them makes a
// Locale a plain value, which can be copied and looked up without allocating.
pub type Subtag { bytes: u64 }

pub Subtag is Equal

pub Subtag is Shown {
  fn text(self) -> Text { @bytes.le_bytes().filter(byte => byte != 0).utf8_lossy() }
}

// A language with an optional script and region. The language is none in a tag that begins with
// "und", for undetermined.
pub data Locale { language: Subtag? = none, script: Subtag? = none, region: Subtag? = none }

// The locale "und", which says nothing.
pub const undetermined = Locale {}

pub Locale is Shown {
  fn text(self) -> Text {
    var tag: Text = if @language is some(language) { "{language}" } else { "und" }
    if @script is some(script) { tag.add("-{script}") }
    if @region is some(region) { tag.add("-{region}") }
    tag
  }
}

// Returns the keys under which a table may have a row for this locale, the most specific first.
internal fn Locale.patterns(self) -> [Locale; 4] {
  [
    self,
    Locale { ..self, region: none },
    Locale { ..self, script: none },
    Locale { language: @language },
  ]
}

internal fn Locale.is_whole(self) -> Bool {
  @language is not none and @script is not none and @region is not none
}

// Takes from another locale each part that this one lacks.
internal fn Locale.filled_from(self, other: Locale) -> Locale {
  Locale {
    language: @language else other.language,
    script: @script else other.script,
    region: @region else other.region,
  }
}

pub data BadTag { tag: Text }

pub BadTag is Shown {
  fn text(self) -> Text {
    "\"{@tag}\" isn't a language with an optional script and region"
  }
}

const separators = ascii_set("-_")

// Reads a tag such as "zh-Hant-TW" or "pt_br", in any case. "root" means the same as "und". It
// refuses a variant or an extension, since two catalogs that differ only there would be mixed up.
pub fn Locale.parse(tag: Str) -> Locale fails BadTag {
  (locale, has_more) = read_tag(tag) else fail BadTag { tag }
  if has_more { fail BadTag { tag } }
  locale
}

// Reads a tag that came from a visitor, and drops the subtags that a Locale has no place for, so
// "de-CH-1996" gives de-CH and "zh-yue-HK" gives zh-HK.
pub fn Locale.parse_lossy(tag: Str) -> Locale fails BadTag {
  (locale, _) = read_tag(tag) else fail BadTag { tag }
  locale
}

pub fn Locale.parse_all(tags: [Text]) -> List<Locale> fails BadTag {
  tags.map(tag => Locale.parse(tag))
}

// Reads a script by itself, such as "Latn", in any case.
internal fn parse_script(word: Str) -> Subtag? {
  if word.size == 4 and word.bytes.all(c => c.is_letter()) { pack(word, capitals: 1) } else { none }
}

// Returns the tag's locale, and whether the tag has other subtags too.
fn read_tag(tag: Str) -> (Locale, Bool)? {
  if tag.equals_no_case_ascii("root") { return (undetermined, false) }

  var locale = undetermined, has_more = false, is_past_locale = false
  for position, word in tag.split_in(separators) {
    if not (1 <= word.size <= 8 and word.bytes.all(c => c.is_letter() or c.is_digit())) {
      return none
    }

    is_letters = word.bytes.all(c => c.is_letter())
    is_region = if is_letters { word.size == 2 } else { is_area_code(word) }
    if position == 0 {
      if not is_letters or word.size is 1 | 4 { return none }
      if not word.equals_no_case_ascii("und") { locale.language = pack(word, capitals: 0) }
    } else if is_past_locale {
      has_more = true
    } else if is_region {
      locale.region = pack(word, capitals: 2)
      is_past_locale = true
    } else if is_letters and word.size == 4 and locale.script is none {
      locale.script = pack(word, capitals: 1)
    } else {
      has_more = true

      // Three letters are an extended language, which a script and a region may still follow.
      is_past_locale = not (is_letters and word.size == 3)
    }
  }

  (locale, has_more)
}

fn is_area_code(word: Str) -> Bool { word.size == 3 and word.bytes.all(c => c.is_digit()) }

// Packs a subtag with its first few letters in upper case, and the rest in lower.
fn pack(word: Str, capitals: Int) -> Subtag {
  require word.size <= 8

  var bytes: u64 = 0
  for at, c in word.bytes {
    bytes |= u64(if at < capitals { c.upper_ascii() } else { c.lower_ascii() }) << (8 * at)
  }

  Subtag { bytes }
}
