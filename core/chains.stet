// Lists the supported locales in which to look for a message.

import ./offers { Offers }
import ./profiles { Profile }
import ./tables { Tables }
import ./tags { Locale }

// Returns the chosen locale, its supported ancestors, and then the default. If the default is one
// of those ancestors, the chain ends there.
pub fn fallback_chain(
  tables: Tables,
  offers: Offers,
  chosen: Locale,
  default_locale: Locale,
) -> List<Locale> {
  proved require every offer in offers.profiles { offer.is_from(tables) }
  claim runs_without_repeats(result, chosen, default_locale)
  claim every locale in result[..result.size - 1] {
    locale == chosen or any offer in offers.profiles { offer.locale == locale }
  }

  claim follows_ancestors(result, tables, offers.profiles, chosen)
  claim every locale in result[..result.size - 1] { tables.may_mix(chosen, locale) }

  forms = tables.fallbacks(chosen)
  var candidates: List<Locale> = [chosen]
  for done, form in forms {
    invariant candidates.size > 0 and candidates[0] == chosen
    invariant every locale in candidates {
      locale == chosen or any offer in offers.profiles { offer.locale == locale }
    }

    invariant every locale in candidates { place(tables, chosen, locale) <= done }
    invariant every offer in offers.profiles {
      if place(tables, chosen, offer.locale) <= done { candidates.has(offer.locale) }
    }

    invariant passes_over_none(candidates, tables, offers.profiles, chosen)

    candidates.extend(offers.spellings(form))
  }

  prove every locale in candidates { tables.may_mix(chosen, locale) }

  chain = ending_with(candidates, default_locale)
  prove every at, link in chain {
    every offer in offers.profiles {
      if place(tables, chosen, offer.locale) < place(tables, chosen, link) {
        chain[..at].has(offer.locale)
      }
    }
  } by {
    spec first = candidates.find(link) else candidates.size
    prove candidates[..first].has(offer.locale)
  }

  chain
}

// Returns the candidates that come before `last`, without repeats, and then `last`.
fn ending_with(candidates: [Locale], last: Locale) -> List<Locale> {
  proved require candidates.size > 0
  claim runs_without_repeats(result, candidates[0], last)
  claim every locale in result[..result.size - 1] { candidates.has(locale) }
  claim every at, link in result { has_all_before(result[..at], candidates, link) }

  var chain = List<Locale>()
  for at, locale in candidates {
    invariant every earlier in 0..at { chain.has(candidates[earlier]) }
    invariant every index, link in chain { has_all_before(chain[..index], candidates, link) }

    if locale == last { break }
    chain.push_unique(locale)
  }

  chain + [last]
}

spec fn has_all_before(links: [Locale], candidates: [Locale], link: Locale) -> Bool {
  every at in 0..(candidates.find(link) else candidates.size) { links.has(candidates[at]) }
}

// How soon a locale should be tried for someone who was given `chosen`. The choice is at 0, its
// fallbacks follow in order, and every other locale is one past the last of those.
pub spec fn place(tables: Tables, chosen: Locale, locale: Locale) -> Int {
  forms = tables.fallbacks(chosen)
  if locale == chosen {
    0
  } else {
    1 + (forms.find(tables.naming.canonical(locale)) else forms.size)
  }
}

// Whether each link comes after every supported locale that has an earlier place.
pub spec fn passes_over_none(
  chain: [Locale],
  tables: Tables,
  offers: [Profile],
  chosen: Locale,
) -> Bool {
  every at, link in chain {
    every offer in offers {
      if place(tables, chosen, offer.locale) < place(tables, chosen, link) {
        chain[..at].has(offer.locale)
      }
    }
  }
}

pub spec fn follows_ancestors(
  chain: [Locale],
  tables: Tables,
  offers: [Profile],
  chosen: Locale,
) -> Bool {
  chain.size > 0
    and passes_over_none(chain, tables, offers, chosen)
    and every link in chain[..chain.size - 1] {
      place(tables, chosen, link) <= tables.fallbacks(chosen).size
    }
}

pub spec fn runs_without_repeats(chain: [Locale], first: Locale, last: Locale) -> Bool {
  chain.size > 0
    and chain[0] == first
    and chain[chain.size - 1] == last
    and every later in 0..chain.size {
      every earlier in 0..later { chain[earlier] != chain[later] }
    }
}
