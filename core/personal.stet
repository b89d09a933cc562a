// Follows a choice with the other supported locales that suit the person, before the default.

part of matcher

pub data PersonalChoice {
  // These three are the same as in the ordinary choice.
  locale: Locale,
  confidence: Confidence,
  reason: Reason?,

  // Where to look for a message, in order. It runs from `locale` to the default.
  chain: List<Link>,
}

// A locale in a personal chain, with the confidence and reason that `choose` would give if it alone
// were supported. Those are no_match and none if it's out of reach.
pub data Link { locale: Locale, confidence: Confidence, reason: Reason? }

// The supplier is none if no locale in the chain has the message.
pub data PersonalSource { id: Text, supplier: Link? }

// Returns the first link in the chain that has the message, or none if they all lack it.
pub fn PersonalChoice.supplier<Message>(self, id: Str, catalogs: Catalogs<Message>) -> Link? {
  claim reports.is_supplier(result?.locale, @locales(), id, catalogs)
  claim if result is some(link) { @chain.has(link) }

  @chain.first_where(link => reports.can_supply(link.locale, id, catalogs))
}

// Returns the supplier of each message, in the order of the ids.
pub fn PersonalChoice.report<Message>(
  self,
  ids: [Text],
  catalogs: Catalogs<Message>,
) -> List<PersonalSource> {
  claim result.size == ids.size
  claim every at, source in result {
    source.id == ids[at] and source.supplier == @supplier(source.id, catalogs)
  }

  ids.map(id => PersonalSource { id, supplier: @supplier(id, catalogs) })
}

// Chooses as `choose` does, but its chain goes on through the person's other languages and regions.
pub fn Matcher.choose_personal(self, requested: [Locale]) -> PersonalChoice {
  spec ordinary = @choose(requested)
  claim result.locale == ordinary.locale
    and result.confidence == ordinary.confidence
    and result.reason == ordinary.reason

  claim runs_without_repeats(result.locales(), result.locale, @default_locale)
  claim every link in result.chain { @supports(link.locale) }
  claim if result.locale == @default_locale { result.chain.size == 1 }

  // It only adds to the ordinary chain, just before the default, and within the script rule.
  claim @extends(result.locales(), ordinary.chain)

  // With no limit, it leaves out no locale that passes the script rule and suits the person better
  // than the default. `limit_only_shortens` carries that over to a chain that's within its limit.
  claim @options.max_personal_chain is not none or every offer in @offers.profiles {
    if @passes(result.locale, offer.locale) and @beats_default(offer.locale, requested) {
      result.locales().has(offer.locale)
    }
  }

  claim every link in result.chain { @is_rated(link, requested) }

  choice = @choose(requested)
  ranked = @ranked(requested)
  locales = @personal_chain(choice.chain, ranked)
  prove every offer in @offers.profiles {
    if @passes(choice.locale, offer.locale) and @beats_default(offer.locale, requested) {
      locales.has(offer.locale)
    }
  } by {
    if @beats_default(offer.locale, requested) {
      comes_before_default(self, ranked, requested, offer.locale)
    }
  }

  var chain = as_links(locales, ranked)
  prove chain.map(link => link.locale) == locales

  // The ordinary chain stays whole even if it's over the limit, so that its messages aren't lost.
  if @options.max_personal_chain is some(limit) {
    shorten(edit chain, max(limit, choice.chain.size))
  }

  PersonalChoice {
    locale: choice.locale,
    confidence: choice.confidence,
    reason: choice.reason,
    chain,
  }
}

// Drops links from just before the default, until the chain has no more than `size`.
fn shorten(edit chain: List<Link>, size: Size) {
  proved require size > 0
  claim chain.size == min((old chain).size, size)
  claim every at in 0..chain.size - 1 { chain[at] == (old chain)[at] }
  claim chain.last() == (old chain).last()

  if chain.size > size { chain.remove_range(size - 1, chain.size - 1) }
}

// Gives each locale its candidate's confidence and reason, if it has one.
fn as_links(locales: [Locale], ranked: [Candidate]) -> List<Link> {
  claim result.size == locales.size
  claim every at, link in result {
    link.locale == locales[at]
      and if link.reason is some(reason) {
        any found in ranked {
          found.locale == link.locale
            and found.confidence == link.confidence
            and found.reason == reason
        }
      } else {
        link.confidence == :no_match and every found in ranked { found.locale != link.locale }
      }
  }

  in_reach = Map.of(ranked, found => (found.locale, (found.confidence, found.reason)))
  locales.map(locale => match in_reach.get(locale) {
    some((fit, reason)) => Link { locale, confidence: fit, reason }
    none => Link { locale, confidence: :no_match, reason: none }
  })
}

// Extends an ordinary chain by each ranked locale that beats the default, and by that locale's own
// ordinary chain. The script rule applies to both.
fn Matcher.personal_chain(self, ordinary: [Locale], ranked: [Candidate]) -> List<Locale> {
  proved require ordinary.size > 0 and runs_without_repeats(ordinary, ordinary[0], @default_locale)
  proved require every locale in ordinary { @supports(locale) }
  proved require every next in ranked {
    @supports(next.locale) and next.filled_out == @tables.fill_out(next.locale)
  }

  claim runs_without_repeats(result, ordinary[0], @default_locale)
  claim every locale in result { @supports(locale) }
  claim if ordinary[0] == @default_locale { result.size == 1 }
  claim @extends(result, ordinary)
  claim ordinary[0] == @default_locale or every at, next in ranked {
    if @passes(ordinary[0], next.locale)
        and every earlier in 0..at { ranked[earlier].locale != @default_locale } {
      result.has(next.locale)
    }
  }

  if ordinary[0] == @default_locale { return [@default_locale] }

  given = @tables.fill_out(ordinary[0])
  var chain = Set.of(ordinary[..ordinary.size - 1])
  for at, next in ranked {
    invariant @is_under_way(chain.keys(), ordinary)
    invariant every done in ranked[..at] {
      if @passes(ordinary[0], done.locale) { chain.has(done.locale) }
    }

    if next.locale == @default_locale { break }
    if not @tables.scripts.allows(given, next.filled_out) or chain.has(next.locale) { continue }

    chain.add(next.locale)
    own = fallback_chain(@tables, @offers, next.locale, @default_locale)
    for locale in own[1..own.size - 1] {
      invariant @is_under_way(chain.keys(), ordinary)
      invariant every done in ranked[..at + 1] {
        if @passes(ordinary[0], done.locale) { chain.has(done.locale) }
      }

      if not chain.has(locale) and @tables.scripts.allows(given, @tables.fill_out(locale)) {
        chain.add(locale)
      }
    }
  }

  chain.into_list() + [@default_locale]
}

// Returns each supported locale that's in reach, for the request that it answers best. A locale's
// rank doesn't depend on what else is supported, so among any of them, `choose` would pick the one
// that comes first here.
fn Matcher.ranked(self, requested: [Locale]) -> List<Candidate> {
  claim every found in result { @is_best_candidate(found, requested) }
  claim every offer in @offers.profiles {
    @is_out_of_reach(requested, offer.locale)
      or any found in result { found.locale == offer.locale }
  }

  claim every later in 0..result.size {
    every earlier in 0..later { @cost(result[earlier].reason) <= @cost(result[later].reason) }
  }

  named = @named_regions(requested)
  requests = requested.map(locale => Profile.new(@tables, locale))
  var ranked = List<Candidate>()
  for at, offer in @offers.profiles {
    invariant every found in ranked { @is_best_candidate(found, requested) }
    invariant every done in @offers.profiles[..at] {
      @is_out_of_reach(requested, done.locale)
        or any found in ranked { found.locale == done.locale }
    }

    reason = @best_reason(requests, offer) else continue
    ranked.push(@candidate(requests[reason.position], offer, reason, named))
  }

  // The sort is stable, so the order of the supported list breaks the last tie.
  ranked.sort_by(candidate => candidate.rank)
  ranked
}

// Returns the request for which an offer costs the least, and the earliest if several tie.
fn Matcher.best_reason(self, requests: [Profile], offer: Profile) -> Reason? {
  claim if result is some(reason) {
    reason.position < requests.size
      and @distance_between(requests[reason.position], offer) == reason.distance
  }

  claim every position, wanted in requests {
    if @distance_between(wanted, offer) is some(distance) {
      result is some(reason)
        and (reason.position * @options.later_request + reason.distance, reason.position)
          <= (position * @options.later_request + distance, position)
    }
  }

  var best: Reason? = none
  for position, wanted in requests {
    distance = @distance_between(wanted, offer) else continue
    reason = Reason { position, distance }
    if best is some(leader) and @cost(leader) <= @cost(reason) { continue }
    best = reason
  }

  best
}

pub spec fn PersonalChoice.locales(self) -> [Locale] { @chain.map(link => link.locale) }

// Whether a chain begins as the ordinary one does before its default, and what it adds before its
// own default passes the script rule.
pub spec fn Matcher.extends(self, chain: [Locale], ordinary: [Locale]) -> Bool {
  0 < ordinary.size <= chain.size
    and (every at in 0..ordinary.size - 1 { chain[at] == ordinary[at] })
    and every at in ordinary.size - 1..chain.size - 1 { @passes(ordinary[0], chain[at]) }
}

// Whether these locales would make a sound personal chain if the default came next.
spec fn Matcher.is_under_way(self, links: [Locale], ordinary: [Locale]) -> Bool {
  @extends(links + [@default_locale], ordinary)
    and every locale in links { @supports(locale) and locale != @default_locale }
}

spec fn Matcher.is_best_candidate(self, found: Candidate, requested: [Locale]) -> Bool {
  @supports(found.locale)
    and found.filled_out == @tables.fill_out(found.locale)
    and @is_best_reason(found.reason, requested, found.locale)
    and @is_confidence(found.confidence, requested[found.reason.position], found.locale)
    and found.rank.cost == @cost(found.reason)
}

// Whether a locale has a lower total for some request than the default has for any.
pub spec fn Matcher.beats_default(self, locale: Locale, requested: [Locale]) -> Bool {
  any position, wanted in requested {
    @distance(wanted, locale) is some(distance) and every other_position, other in requested {
      if @distance(other, @default_locale) is some(other_distance) {
        position * @options.later_request + distance
          < other_position * @options.later_request + other_distance
      }
    }
  }
}

pub spec fn Matcher.passes(self, chosen: Locale, locale: Locale) -> Bool {
  @tables.scripts.allows(@tables.fill_out(chosen), @tables.fill_out(locale))
}

// Whether a link has the confidence and reason that its locale earns by itself.
pub spec fn Matcher.is_rated(self, link: Link, requested: [Locale]) -> Bool {
  if link.reason is some(reason) {
    @is_best_reason(reason, requested, link.locale)
      and @is_confidence(link.confidence, requested[reason.position], link.locale)
  } else {
    link.confidence == :no_match and @is_out_of_reach(requested, link.locale)
  }
}

spec fn Matcher.is_out_of_reach(self, requested: [Locale], locale: Locale) -> Bool {
  every wanted in requested { @distance(wanted, locale) is none }
}

// Whether a reason is true of a locale, and no request would give it a lower total, or an earlier
// one the same.
spec fn Matcher.is_best_reason(self, reason: Reason, requested: [Locale], locale: Locale) -> Bool {
  reason.position < requested.size
    and @distance(requested[reason.position], locale) == reason.distance
    and every position, wanted in requested {
      if @distance(wanted, locale) is some(distance) {
        (reason.position * @options.later_request + reason.distance, reason.position)
          <= (position * @options.later_request + distance, position)
      }
    }
}

// A message that the ordinary chain finds before the default comes from the same locale in the
// personal chain, and none that it finds goes missing.
pub proof fn loses_no_message(
  matcher: Matcher,
  requested: [Locale],
  id: Str,
  catalogs: Catalogs<Int>,
) {
  claim if matcher.choose(requested).supplier(id, catalogs) is some(locale) {
    matcher.choose_personal(requested).supplier(id, catalogs) is some(link)
      and (link.locale == locale or locale == matcher.default_locale)
  }
}

// Compares a matcher that has a limit with the same matcher without it.
pub proof fn limit_only_shortens(
  limited: Matcher,
  free: Matcher,
  limit: Size,
  requested: [Locale],
) {
  require limited.options.max_personal_chain == limit
  require identical(free, Matcher {
    ..limited,
    options: Options { ..limited.options, max_personal_chain: none },
  })

  spec ordinary = free.choose(requested)
  spec whole = free.choose_personal(requested)
  spec short = limited.choose_personal(requested)
  claim limited.choose(requested) == ordinary
  claim if whole.chain.size <= max(limit, 2) { short == whole }

  // A longer chain is cut to the limit, or to the ordinary chain's length if that's more.
  claim short.chain.size == min(whole.chain.size, max(max(limit, 2), ordinary.chain.size))

  // What's left is its start and then the default, with the same confidences and reasons.
  claim every at in 0..short.chain.size - 1 { short.chain[at] == whole.chain[at] }
  claim short.chain.last() == whole.chain.last()
}

proof fn comes_before_default(
  matcher: Matcher,
  ranked: [Candidate],
  requested: [Locale],
  locale: Locale,
) {
  require every found in ranked { matcher.is_best_candidate(found, requested) }
  require every later in 0..ranked.size {
    every earlier in 0..later {
      matcher.cost(ranked[earlier].reason) <= matcher.cost(ranked[later].reason)
    }
  }

  require matcher.beats_default(locale, requested)
  claim every at, found in ranked {
    if found.locale == locale {
      every earlier in 0..at { ranked[earlier].locale != matcher.default_locale }
    }
  }
}
