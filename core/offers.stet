// Keeps the supported locales, so that a chain can find one without going through them all.

import ./profiles { Profile }
import ./tags { Locale }

pub type Offers {
  // These are in the order of the supported list.
  pub readonly profiles: List<Profile>,
  by_canonical: Map<Locale, List<Locale>>,
}
  claim is_index_of(@by_canonical, @profiles)

pub fn Offers.new(take profiles: List<Profile>) -> Offers {
  claim identical(result.profiles, old profiles)

  var by_canonical = Map<Locale, List<Locale>>()
  for at, offer in profiles {
    invariant is_index_of(by_canonical, profiles[..at])

    by_canonical.get_or_insert(offer.forms.canonical, []).push(offer.locale)
  }

  Offers { profiles, by_canonical }
}

// Returns the supported locales that have this canonical form.
pub fn Offers.spellings(self, canonical: Locale) -> [Locale] {
  claim every locale in result {
    any offer in @profiles {
      offer.locale == locale and offer.forms.canonical == canonical
    }
  }

  claim every offer in @profiles {
    if offer.forms.canonical == canonical { result.has(offer.locale) }
  }

  @by_canonical.get(canonical) else return []
}

spec fn is_index_of(index: Map<Locale, List<Locale>>, profiles: [Profile]) -> Bool {
  (every offer in profiles {
    index.has(offer.forms.canonical) and index[offer.forms.canonical].has(offer.locale)
  })
    and every canonical, locales in index {
      every locale in locales {
        any offer in profiles {
          offer.locale == locale and offer.forms.canonical == canonical
        }
      }
    }
}
