// What the tables say of one locale, and how two locales compare.

import ./naming { Forms }
import ./parents { reads_alike }
import ./tables { Tables }
import ./tags { Locale }

// The cases are in order, from the best to the worst.
// - exact: the locale was requested just as it's written.
// - equivalent: it's the same once both are filled out, as zh-TW and zh-Hant are.
// - high: it has the same language and script.
// - low: it has another language or script, which a row of distances allows, or only one of the two
//   scripts is known.
// - no_match: nothing was near enough, so it's the default.
pub type Confidence = exact | equivalent | high | low | no_match

// A locale as it was written, with what the tables say of it.
pub type Profile {
  pub readonly locale: Locale,
  pub readonly forms: Forms,
  pub readonly lineage: List<Locale>,
}
  claim reads_alike(@forms.canonical, @forms.full)

pub fn Profile.new(tables: Tables, locale: Locale) -> Profile {
  claim result.locale == locale and result.is_from(tables)

  forms = tables.naming.forms(locale)
  Profile { locale, forms, lineage: tables.parents.lineage(forms.canonical) }
}

// Whether a profile is what these tables say of its locale.
pub spec fn Profile.is_from(self, tables: Tables) -> Bool {
  @forms == tables.naming.forms(@locale)
    and @forms.full == tables.fill_out(@locale)
    and @forms.canonical == tables.naming.canonical(@locale)
    and @lineage == tables.lineage(@locale)
}

pub fn confidence(wanted: Profile, offered: Profile) -> Confidence {
  if wanted.locale == offered.locale { return :exact }
  if wanted.forms.full == offered.forms.full { return :equivalent }
  if wanted.forms.full.language == offered.forms.full.language
      and wanted.forms.full.script == offered.forms.full.script {
    :high
  } else {
    :low
  }
}

// How many steps each of two locales is below their nearest common ancestor. Smaller is closer.
pub data Kinship { steps_up: Int, steps_down: Int }

Kinship is Ordered

// Two locales that have no common ancestor come after any that do.
pub fn kinship(wanted: Profile, offered: Profile) -> Kinship {
  for steps_up, ancestor in wanted.lineage {
    if offered.lineage.find(ancestor) is some(steps_down) {
      return Kinship { steps_up, steps_down }
    }
  }

  Kinship { steps_up: wanted.lineage.size, steps_down: 0 }
}
