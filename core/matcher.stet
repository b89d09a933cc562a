// Picks the supported locale that's nearest to a person's requests.

part ranking, personal

import ./chains { fallback_chain, follows_ancestors, runs_without_repeats }
import ./distances { Distance }
import ./offers { Offers }
import ./parents { reads_alike }
import ./profiles { Confidence, Kinship, Profile, confidence, kinship }
import ./reports { Catalogs, Source }
import ./tables { Tables }
import ./tags { Locale }

// The defaults suit distances on the scale of Unicode's CLDR.
pub data Options {
  // The distance to the same language and script in another region, where no row gives one.
  other_region: Distance = 4,

  // What's added to a distance for each request that comes before it. While this is at least
  // other_region, a person's first language in another region beats their second.
  later_request: Distance = 5,

  // A locale that's farther than this from a request is never chosen for it.
  max_distance: Distance = 50,

  // The most locales that a personal chain should have, counting the choice and the default, or
  // none for no limit. It never drops a locale of the ordinary chain, so 0 and 1 count as 2.
  max_personal_chain: Size? = none,
}

pub type Matcher {
  tables: Tables,
  offers: Offers,
  pub readonly default_locale: Locale,
  pub readonly options: Options,
}
  claim every offer in @offers.profiles { offer.is_from(@tables) }
  claim any offer in @offers.profiles { offer.locale == @default_locale }

// A default with no messages would leave a visitor with nothing to read.
pub data UnsupportedDefault { locale: Locale }

pub UnsupportedDefault is Shown {
  fn text(self) -> Text {
    "the default locale {@locale} isn't among the supported ones"
  }
}

pub data Choice {
  // One of the supported locales, spelled as it was given.
  locale: Locale,
  confidence: Confidence,

  // Which request it answers. This is none if nothing matched.
  reason: Reason?,

  // Where to look for a message, in order. It runs from `locale` to the default.
  chain: List<Locale>,
}

// Returns the first locale in the chain that has the message, or none if they all lack it.
pub fn Choice.supplier<Message>(self, id: Str, catalogs: Catalogs<Message>) -> Locale? {
  claim reports.is_supplier(result, @chain, id, catalogs)

  reports.supplier(@chain, id, catalogs)
}

// Returns the supplier of each message, in the order of the ids.
pub fn Choice.report<Message>(self, ids: [Text], catalogs: Catalogs<Message>) -> List<Source> {
  claim result.size == ids.size
  claim every at, source in result {
    source.id == ids[at] and reports.is_supplier(source.supplier, @chain, source.id, catalogs)
  }

  reports.report(@chain, ids, catalogs)
}

// A position in the list of requests, and the distance from that request to the chosen locale.
pub data Reason { position: Size, distance: Distance }

pub fn Matcher.new(
  take tables: Tables,
  supported: [Locale],
  default_locale: Locale,
  options: Options = Options {},
) -> Matcher fails UnsupportedDefault {
  claim fails == not supported.has(default_locale)
  claim if succeeds {
    result.default_locale == default_locale and result.options == options
  }

  // The claims of `choose` speak of the matcher's own tables and offers, so those have to be the
  // caller's.
  claim if succeeds { identical(result.tables, old tables) }
  claim if succeeds {
    result.offers.profiles.map(offer => offer.locale) == supported
  }

  claim if succeeds {
    every locale: Locale { result.supports(locale) == supported.has(locale) }
  }

  if not supported.has(default_locale) { fail UnsupportedDefault { locale: default_locale } }
  offers = Offers.new(supported.map(locale => Profile.new(tables, locale)))
  Matcher { tables, offers, default_locale, options }
}

pub fn Matcher.supports(self, locale: Locale) -> Bool {
  @offers.profiles.any(offer => offer.locale == locale)
}

// Takes a person's locales, the most wanted first. If two requests do equally well, the earlier
// one wins.
pub fn Matcher.choose(self, requested: [Locale]) -> Choice {
  claim @supports(result.locale)

  // An exact match for the first request always wins.
  claim if requested.first() is some(first) and @supports(first) {
    result.locale == first and result.confidence == :exact
  }

  // It's the default only if nothing is near enough, and otherwise nothing costs less.
  claim (result.confidence == :no_match) == (result.reason is none)
  claim if result.reason is some(reason) {
    reason.position < requested.size
      and @distance(requested[reason.position], result.locale) == reason.distance
  } else {
    result.locale == @default_locale
  }

  claim if result.reason is some(reason) {
    @is_confidence(result.confidence, requested[reason.position], result.locale)
  }

  claim @is_unbeaten(result.reason, requested)

  // The chain never repeats, and only a row of parents can change its language or script before the
  // default.
  claim runs_without_repeats(result.chain, result.locale, @default_locale)
  claim every locale in result.chain { @supports(locale) }
  claim every locale in result.chain[..result.chain.size - 1] {
    @tables.may_mix(result.locale, locale)
  }

  // On its way to the default it has the choice's supported fallbacks, in order, and nothing else.
  claim follows_ancestors(result.chain, @tables, @offers.profiles, result.locale)

  winner = @best_candidate(requested)
  locale = winner?.locale else @default_locale
  Choice {
    locale,
    confidence: winner?.confidence else :no_match,
    reason: winner?.reason,
    chain: fallback_chain(@tables, @offers, locale, @default_locale),
  }
}

fn Matcher.best_candidate(self, requested: [Locale]) -> Candidate? {
  claim if result is some(winner) {
    winner.reason.position < requested.size and @answers(winner, requested[winner.reason.position])
  }

  claim if requested.first() is some(first) and @supports(first) {
    result is some(winner) and winner.locale == first and winner.confidence == :exact
  }

  claim @is_unbeaten(result?.reason, requested)

  named = @named_regions(requested)
  var best: Candidate? = none
  for position, locale in requested {
    invariant if best is some(leader) {
      leader.reason.position < position and @answers(leader, requested[leader.reason.position])
    }

    invariant if position > 0 and @supports(requested[0]) {
      best is some(leader)
        and leader.locale == requested[0]
        and leader.confidence == :exact
        and leader.reason == Reason { position: 0, distance: 0 }
    }

    candidate = @nearest(locale, position, named) else continue
    keep_better(edit best, candidate)
  }

  best
}

// Returns the best offer for one request, if any is near enough.
fn Matcher.nearest(self, locale: Locale, position: Size, named: Map<Locale, Int>) -> Candidate? {
  claim if result is some(found) {
    found.reason.position == position and @answers(found, locale)
  }

  claim if @supports(locale) {
    result is some(found)
      and found.locale == locale
      and found.confidence == :exact
      and found.reason.distance == 0
  }

  claim every offer in @offers.profiles {
    if @distance(locale, offer.locale) is some(distance) {
      result is some(found) and found.reason.distance <= distance
    }
  }

  wanted = Profile.new(@tables, locale)
  var best: Candidate? = none
  for at, offer in @offers.profiles {
    invariant if best is some(found) {
      found.reason.position == position and @answers(found, locale)
    }

    invariant every earlier in @offers.profiles[..at] {
      if earlier.locale == locale { best is some(found) and found.confidence == :exact }
    }

    invariant every earlier in @offers.profiles[..at] {
      if @distance(locale, earlier.locale) is some(distance) {
        best is some(found) and found.reason.distance <= distance
      }
    }

    distance = @distance_between(wanted, offer) else continue
    keep_better(edit best, @candidate(wanted, offer, Reason { position, distance }, named))
  }

  best
}

fn Matcher.distance_between(self, wanted: Profile, offer: Profile) -> Distance? {
  distance = try @tables.distances.between(wanted.forms, offer.forms, @options.other_region)
  if distance <= @options.max_distance { distance } else { none }
}

// The distance between two locales as they're written, or none if it's too far.
pub spec fn Matcher.distance(self, wanted: Locale, offered: Locale) -> Distance? {
  distance = try @tables.distances.between(
    @tables.naming.forms(wanted),
    @tables.naming.forms(offered),
    @options.other_region,
  )
  if distance > @options.max_distance { none } else { distance }
}

// Whether a confidence is true of a request and a locale, and no higher one is.
pub spec fn Matcher.is_confidence(
  self,
  given: Confidence,
  request: Locale,
  locale: Locale,
) -> Bool {
  (wanted, offered) = (@tables.fill_out(request), @tables.fill_out(locale))
  match given {
    :exact => request == locale
    :equivalent => request != locale and wanted == offered
    :high => wanted != offered and reads_alike(wanted, offered)
    :low => not reads_alike(wanted, offered)
    :no_match => false
  }
}

// Whether no request has a supported locale in reach that would cost less than the winner, and no
// earlier request has one that would cost the same.
pub spec fn Matcher.is_unbeaten(self, winner: Reason?, requested: [Locale]) -> Bool {
  every position, wanted in requested {
    every offer in @offers.profiles {
      if @distance(wanted, offer.locale) is some(distance) {
        winner is some(reason)
          and (reason.position * @options.later_request + reason.distance, reason.position)
            <= (position * @options.later_request + distance, position)
      }
    }
  }
}

// Whether a candidate is a supported locale that says truly how near it is to this request, and
// ranks by that.
spec fn Matcher.answers(self, candidate: Candidate, wanted: Locale) -> Bool {
  @supports(candidate.locale)
    and @distance(wanted, candidate.locale) == candidate.reason.distance
    and @is_confidence(candidate.confidence, wanted, candidate.locale)
    and candidate.rank.cost == @cost(candidate.reason)
    and candidate.rank.confidence == Int(candidate.confidence)
}
