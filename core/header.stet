// Reads a person's ordered languages from HTTP's Accept-Language header.

import ./tags { Locale }

// A bad entry is skipped and not refused, since the visitor still needs a page.
pub fn parse_header_lossy(header: Str) -> List<Locale> {
  var entries = header.split(',').filter_map(entry => read_entry(entry))
  entries.sort_by(entry => -entry.weight)
  entries.map(entry => entry.locale)
}

type Entry { locale: Locale, weight: F64 }

fn read_entry(text: Str) -> Entry? {
  (tag, parameter) = text.cut(';')
  locale = Locale.parse_lossy(tag.trim()) catch _ { return none }
  weight = if parameter is some(setting) { try read_weight(setting) } else { 1.0 }
  if 0.0 < weight <= 1.0 { Entry { locale, weight } } else { none }
}

fn read_weight(parameter: Str) -> F64? {
  (name, value) = parameter.cut('=')
  if name.trim().equals_no_case_ascii("q") { (try value).trim().to_float() } else { none }
}
