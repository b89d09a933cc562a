// Follows a choice with the other supported locales that suit the person, before the default.

part of matcher

pub data PersonalChoice {
  // These three are the same as in the ordinary choice.
  locale: Locale,
  confidence: Confidence,
  reason: Reason?,

  // Where to look for a message, in order. It runs from `locale` to the default.
  chain: List<Link>,
}

// A locale in a personal chain, with the confidence and reason that `choose` would give if it alone
// were supported. Those are no_match and none if it's out of reach.
pub data Link { locale: Locale, confidence: Confidence, reason: Reason? }

// The supplier is none if no locale in the chain has the message.
pub data PersonalSource { id: Text, supplier: Link? }

// Returns the first link in the chain that has the message, or none if they all lack it.
pub fn PersonalChoice.supplier<Message>(self, id: Str, catalogs: Catalogs<Message>) -> Link? {
  @chain.first_where(link => reports.can_supply(link.locale, id, catalogs))
}

// Returns the supplier of each message, in the order of the ids.
pub fn PersonalChoice.report<Message>(
  self,
  ids: [Text],
  catalogs: Catalogs<Message>,
) -> List<PersonalSource> {
  ids.map(id => PersonalSource { id, supplier: @supplier(id, catalogs) })
}

// Chooses as `choose` does, but its chain goes on through the person's other languages and regions.
pub fn Matcher.choose_personal(self, requested: [Locale]) -> PersonalChoice {
  choice = @choose(requested)
  ranked = @ranked(requested)
  in_reach = Map.of(ranked, found => (found.locale, (found.confidence, found.reason)))
  chain = @personal_chain(choice.chain, ranked).map(locale => {
    match in_reach.get(locale) {
      some((fit, reason)) => Link { locale, confidence: fit, reason }
      none => Link { locale, confidence: :no_match, reason: none }
    }
  })

  PersonalChoice {
    locale: choice.locale,
    confidence: choice.confidence,
    reason: choice.reason,
    chain,
  }
}

// Extends an ordinary chain by each ranked locale that beats the default, and by that locale's own
// ordinary chain. The script rule applies to both.
fn Matcher.personal_chain(self, ordinary: [Locale], ranked: [Contender]) -> List<Locale> {
  if ordinary[0] == @default_locale { return [@default_locale] }

  given = @tables.fill_out(ordinary[0])
  var chain = Set.of(ordinary[..ordinary.size - 1])
  for next in ranked {
    if next.locale == @default_locale { break }
    if not @tables.scripts.allows(given, next.full) or chain.has(next.locale) { continue }

    chain.add(next.locale)
    own = fallback_chain(@tables, @offers, next.locale, @default_locale)
    for locale in own[1..own.size - 1] {
      if not chain.has(locale) and @tables.scripts.allows(given, @tables.fill_out(locale)) {
        chain.add(locale)
      }
    }
  }

  chain.into_list() + [@default_locale]
}

// A supported locale that's in reach, with the request that it answers best.
type Contender {
  locale: Locale,
  full: Locale,
  confidence: Confidence,
  reason: Reason,
  rank: (i128, Size, Int, TieBreak),
}

// Returns the contenders, the best first. A locale's rank doesn't depend on what else is supported,
// so among any of them, `choose` would pick the one that comes first here.
fn Matcher.ranked(self, requested: [Locale]) -> List<Contender> {
  named = @named_regions(requested)
  requests = requested.map(locale => Profile.new(@tables, locale))
  var ranked = List<Contender>()
  for offer in @offers.profiles {
    reason = @best_reason(requests, offer) else continue
    wanted = requests[reason.position]
    fit = confidence(wanted, offer)
    rank = (@cost(reason), reason.position, Int(fit), @tie_break(wanted, offer, named))
    ranked.push(Contender { locale: offer.locale, full: offer.full, confidence: fit, reason, rank })
  }

  // The sort is stable, so the order of the supported list breaks the last tie.
  ranked.sort_by(contender => contender.rank)
  ranked
}

// Returns the request for which an offer costs the least, and the earliest if several tie.
fn Matcher.best_reason(self, requests: [Profile], offer: Profile) -> Reason? {
  var best: Reason? = none
  for position, wanted in requests {
    distance = @distance_between(wanted.full, offer.full) else continue
    reason = Reason { position, distance }
    if best is some(leader) and @cost(leader) <= @cost(reason) { continue }
    best = reason
  }

  best
}
