// Follows a choice with the other supported locales that suit the person, before the default.

part of matcher

pub data PersonalChoice {
  // These three are the same as in the ordinary choice.
  locale: Locale,
  confidence: Confidence,
  reason: Reason?,

  // Where to look for a message, in order. It runs from `locale` to the default.
  chain: List<Link>,
}

// A locale in a personal chain, with the confidence and reason that `choose` would give if it alone
// were supported. Those are no_match and none if it's out of reach.
pub data Link { locale: Locale, confidence: Confidence, reason: Reason? }

// The supplier is none if no locale in the chain has the message.
pub data PersonalSource { id: Text, supplier: Link? }

// Returns the first link in the chain that has the message, or none if they all lack it.
pub fn PersonalChoice.supplier<Message>(self, id: Str, catalogs: Catalogs<Message>) -> Link? {
  @chain.first_where(link => reports.can_supply(link.locale, id, catalogs))
}

// Returns the supplier of each message, in the order of the ids.
pub fn PersonalChoice.report<Message>(
  self,
  ids: [Text],
  catalogs: Catalogs<Message>,
) -> List<PersonalSource> {
  ids.map(id => PersonalSource { id, supplier: @supplier(id, catalogs) })
}

// Chooses as `choose` does, but its chain goes on through the person's other languages and regions.
pub fn Matcher.choose_personal(self, requested: [Locale]) -> PersonalChoice {
  choice = @choose(requested)
  ranked = @ranked(requested)
  in_reach = Map.of(ranked, found => (found.locale, found))
  chain = @personal_chain(choice.chain, ranked).map(locale => {
    found = in_reach.get(locale)
    Link { locale, confidence: found?.confidence else :no_match, reason: found?.reason }
  })

  PersonalChoice {
    locale: choice.locale,
    confidence: choice.confidence,
    reason: choice.reason,
    chain,
  }
}

// Extends an ordinary chain by each ranked locale that beats the default, and by that locale's own
// ordinary chain. The script rule applies to both.
fn Matcher.personal_chain(self, ordinary: [Locale], ranked: [Candidate]) -> List<Locale> {
  if ordinary[0] == @default_locale { return [@default_locale] }

  given = @tables.fill_out(ordinary[0])
  var chain = Set.of(ordinary[..ordinary.size - 1])
  for next in ranked {
    if next.locale == @default_locale { break }
    if not @can_join(next.locale, chain, given) { continue }

    for locale in fallback_chain(@tables, @offers, next.locale, @default_locale) {
      if @can_join(locale, chain, given) { chain.add(locale) }
    }
  }

  chain.into_list() + [@default_locale]
}

fn Matcher.can_join(self, locale: Locale, chain: Set<Locale>, given: Locale) -> Bool {
  locale != @default_locale
    and not chain.has(locale)
    and @tables.scripts.allows(given, @tables.fill_out(locale))
}

// Returns the supported locales that are in reach, each with the request that it answers best. A
// locale's rank doesn't depend on what else is supported, so among any of them, `choose` would pick
// the one that comes first here.
fn Matcher.ranked(self, requested: [Locale]) -> List<Candidate> {
  named = @named_regions(requested)
  requests = requested.map(locale => Profile.new(@tables, locale))
  var ranked = List<(Candidate, (i128, Size, Int, TieBreak))>()
  for offer in @offers.profiles {
    reason = @best_reason(requests, offer) else continue
    wanted = requests[reason.position]
    fit = confidence(wanted, offer)
    rank = (@cost(reason), reason.position, Int(fit), @tie_break(wanted, offer, named))
    ranked.push((Candidate { locale: offer.locale, confidence: fit, reason }, rank))
  }

  // The sort is stable, so the order of the supported list breaks the last tie.
  ranked.sort_by(((_, rank)) => rank)
  ranked.map(((candidate, _)) => candidate)
}

// Returns the request for which an offer costs the least, and the earliest if several tie.
fn Matcher.best_reason(self, requests: [Profile], offer: Profile) -> Reason? {
  var best: Reason? = none
  for position, wanted in requests {
    distance = @distance_between(wanted.full, offer.full) else continue
    reason = Reason { position, distance }
    if best is some(leader) and @cost(leader) <= @cost(reason) { continue }
    best = reason
  }

  best
}
