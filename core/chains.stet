// Lists the supported locales in which to look for a message.

import ./profiles { Profile }
import ./tables { Tables }
import ./tags { Locale }

// Returns the chosen locale, its supported ancestors, and then the default. If the default is one
// of those ancestors, the chain ends there.
pub fn fallback_chain(
  tables: Tables,
  offers: [Profile],
  chosen: Locale,
  default_locale: Locale,
) -> List<Locale> {
  proved require every offer in offers { offer.is_from(tables) }
  claim runs_without_repeats(result, chosen, default_locale)
  claim every locale in result[..result.size - 1] {
    locale == chosen or any offer in offers { offer.locale == locale }
  }

  claim every locale in result[..result.size - 1] {
    tables.fill_out(locale).script == tables.fill_out(chosen).script
      or tables.parents.has_row_into(tables.fill_out(locale).script, tables.lineage(chosen))
  }

  lineage = tables.lineage(chosen)
  spec script = tables.fill_out(chosen).script
  var candidates: List<Locale> = [chosen]
  for ancestor in lineage {
    invariant candidates.size > 0 and candidates[0] == chosen
    invariant every locale in candidates {
      locale == chosen or any offer in offers {
        offer.locale == locale
          and (offer.full.script == script
            or tables.parents.has_row_into(offer.full.script, lineage))
      }
    }

    candidates.append(spellings(offers, ancestor))

    // A language's main region stands in for it, so de-AT falls back to de-DE even without a de.
    main_region = Locale {
      ..ancestor,
      region: ancestor.region else tables.fill_out(ancestor).region,
    }

    candidates.append(spellings(offers, main_region))
  }

  ending_with(candidates, default_locale)
}

// Returns the supported locales that have this canonical form.
fn spellings(offers: [Profile], canonical: Locale) -> List<Locale> {
  claim every locale in result {
    any offer in offers {
      offer.locale == locale and offer.full.script == canonical.script
    }
  }

  offers.filter_map(offer => if offer.canonical == canonical { offer.locale } else { none })
}

// Returns the candidates that come before `last`, without repeats, and then `last`.
fn ending_with(candidates: [Locale], last: Locale) -> List<Locale> {
  proved require candidates.size > 0
  claim runs_without_repeats(result, candidates[0], last)
  claim every locale in result[..result.size - 1] { candidates.has(locale) }

  var chain = List<Locale>()
  for at, locale in candidates {
    invariant if at == 0 { chain.is_empty() } else { chain.size > 0 and chain[0] == candidates[0] }

    if locale == last { break }
    chain.push_unique(locale)
  }

  chain + [last]
}

pub spec fn runs_without_repeats(chain: [Locale], first: Locale, last: Locale) -> Bool {
  chain.size > 0
    and chain[0] == first
    and chain[chain.size - 1] == last
    and every later in 0..chain.size {
      every earlier in 0..later { chain[earlier] != chain[later] }
    }
}
