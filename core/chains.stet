// Lists the supported locales in which to look for a message.

import ./profiles { Profile }
import ./tables { Tables }
import ./tags { Locale }

// Returns the chosen locale, its supported ancestors, and then the default. If the default is one
// of those ancestors, the chain ends there.
pub fn fallback_chain(
  tables: Tables,
  offers: [Profile],
  chosen: Locale,
  default_locale: Locale,
) -> List<Locale> {
  var candidates: List<Locale> = [chosen]
  for ancestor in tables.lineage(chosen) {
    candidates.append(spellings(offers, ancestor))

    // A language's main region stands in for it, so de-AT falls back to de-DE even without a de.
    main_region = Locale {
      ..ancestor,
      region: ancestor.region else tables.fill_out(ancestor).region,
    }

    candidates.append(spellings(offers, main_region))
  }

  ending_with(candidates, default_locale)
}

// Returns the supported locales that have this canonical form.
fn spellings(offers: [Profile], canonical: Locale) -> List<Locale> {
  offers.filter_map(offer => if offer.canonical == canonical { offer.locale } else { none })
}

// Returns the candidates that come before `last`, without repeats, and then `last`.
fn ending_with(candidates: [Locale], last: Locale) -> List<Locale> {
  var chain = List<Locale>()
  for locale in candidates {
    if locale == last { break }
    chain.push_unique(locale)
  }

  chain + [last]
}
