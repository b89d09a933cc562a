// Picks the supported locale that's nearest to a person's requests.

import ./chains { fallback_chain }
import ./distances { Distance }
import ./profiles { Confidence, Profile, confidence, kinship }
import ./reports { Catalogs, Source }
import ./tables { Tables }
import ./tags { Locale }

// The defaults suit distances on the scale of Unicode's CLDR.
pub data Options {
  // The distance to the same language and script in another region, where no row gives one.
  other_region: Distance = 4,

  // What's added to a distance for each request that comes before it. While this is at least
  // other_region, a person's first language in another region beats their second.
  later_request: Distance = 5,

  // A locale that's farther than this from a request is never chosen for it.
  max_distance: Distance = 50,
}

pub type Matcher {
  tables: Tables,
  offers: List<Profile>,
  pub readonly default_locale: Locale,
  pub readonly options: Options,
}

// A default with no messages would leave a visitor with nothing to read.
pub data UnsupportedDefault { locale: Locale }

pub UnsupportedDefault is Shown {
  fn text(self) -> Text {
    "the default locale {@locale} isn't among the supported ones"
  }
}

pub data Choice {
  // One of the supported locales, spelled as it was given.
  locale: Locale,
  confidence: Confidence,

  // Which request it answers. This is none if nothing matched.
  reason: Reason?,

  // Where to look for a message, in order. It runs from `locale` to the default.
  chain: List<Locale>,
}

// Returns the first locale in the chain that has the message, or none if they all lack it.
pub fn Choice.supplier<Message>(self, id: Str, catalogs: Catalogs<Message>) -> Locale? {
  reports.supplier(@chain, id, catalogs)
}

// Returns the supplier of each message, in the order of the ids.
pub fn Choice.report<Message>(self, ids: [Text], catalogs: Catalogs<Message>) -> List<Source> {
  reports.report(@chain, ids, catalogs)
}

// A position in the list of requests, and the distance from that request to the chosen locale.
pub data Reason { position: Size, distance: Distance }

type Candidate { locale: Locale, confidence: Confidence, reason: Reason }

pub fn Matcher.new(
  take tables: Tables,
  supported: [Locale],
  default_locale: Locale,
  options: Options = Options {},
) -> Matcher fails UnsupportedDefault {
  if not supported.has(default_locale) { fail UnsupportedDefault { locale: default_locale } }
  offers = supported.map(locale => Profile.new(tables, locale))
  Matcher { tables, offers, default_locale, options }
}

// Takes a person's locales, the most wanted first. If two requests do equally well, the earlier
// one wins.
pub fn Matcher.choose(self, requested: [Locale]) -> Choice {
  winner = @best_candidate(requested)
  locale = winner?.locale else @default_locale
  Choice {
    locale,
    confidence: winner?.confidence else :no_match,
    reason: winner?.reason,
    chain: fallback_chain(@tables, @offers, locale, @default_locale),
  }
}

fn Matcher.best_candidate(self, requested: [Locale]) -> Candidate? {
  named = @named_regions(requested)
  var best: Candidate? = none
  for position, locale in requested {
    candidate = @nearest(locale, position, named) else continue
    if best is some(leader) and @cost(leader.reason) <= @cost(candidate.reason) { continue }
    best = candidate
  }

  best
}

fn Matcher.cost(self, reason: Reason) -> i128 {
  i128(reason.position) * @options.later_request + reason.distance
}

// Returns the first position of each request that names a region, by its filled-out form. Browsers
// add a bare "es" after es-MX by themselves, so that shows no liking for Spain's Spanish.
fn Matcher.named_regions(self, requested: [Locale]) -> Map<Locale, Int> {
  var named = Map<Locale, Int>()
  for position, locale in requested {
    if locale.region is not none { _ = named.get_or_insert(@tables.fill_out(locale), position) }
  }

  named
}

// Returns the best offer for one request, if any is near enough.
fn Matcher.nearest(self, locale: Locale, position: Size, named: Map<Locale, Int>) -> Candidate? {
  wanted = Profile.new(@tables, locale)
  var best: (Candidate, Rank)? = none
  for offer in @offers {
    distance = @distance_between(wanted.full, offer.full) else continue
    fit = confidence(wanted, offer)
    rank = (distance, Int(fit), @tie_break(wanted, offer, named))
    if best is some((_, best_rank)) and best_rank <= rank { continue }
    best = (
      Candidate { locale: offer.locale, confidence: fit, reason: Reason { position, distance } },
      rank,
    )
  }

  (try best).0
}

// The smallest rank wins, and then the first in the list of supported locales.
type Rank = (Distance, Int, TieBreak)
type TieBreak = (Int, (Int, Int), Bool, Bool)

// Among offers that are equally near, it prefers one that the person also asked for, then the
// closest relative, then one in the person's region, and then one in its language's main region.
fn Matcher.tie_break(self, wanted: Profile, offer: Profile, named: Map<Locale, Int>) -> TieBreak {
  (
    named.get(offer.full) else Int.max_value(),
    kinship(wanted, offer),
    offer.full.region != wanted.full.region,
    offer.full != @tables.fill_out(Locale { ..offer.canonical, region: none }),
  )
}

fn Matcher.distance_between(self, wanted: Locale, offered: Locale) -> Distance? {
  distance = try @tables.distances.between(wanted, offered, @options.other_region)
  if distance <= @options.max_distance { distance } else { none }
}
