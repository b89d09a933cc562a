// The order of preference among supported locales. Both the choice and the personal chain go by it.

part of matcher

// A supported locale that's in reach of a request.
type Candidate {
  locale: Locale,
  filled_out: Locale,
  confidence: Confidence,
  reason: Reason,
  rank: Rank,
}

// The smaller rank wins, comparing the fields in order. Between equal ranks, it's the first in the
// list of supported locales.
data Rank {
  cost: Cost,

  // The confidence's position, so the higher one wins.
  confidence: Int,

  // The position of a request for this locale that names its region, or else the largest Int.
  named_at: Int,
  kinship: Kinship,
  is_outside_wanted_region: Bool,
  is_outside_main_region: Bool,
}

Rank is Ordered

// The part of a rank that follows from the reason, and so picks among the requests. The total is
// the distance, and what's added for a later request.
data Cost { total: i128, position: Size }

Cost is Ordered

fn Matcher.cost(self, reason: Reason) -> Cost {
  total = i128(reason.position) * @options.later_request + reason.distance
  Cost { total, position: reason.position }
}

// Ranks an offer for the request that the reason gives. `named` comes from `named_regions`. This
// and `keep_better` run for every pair in reach, where calls would add about 5% to a choice.
inline fn Matcher.candidate(
  self,
  wanted: Profile,
  offer: Profile,
  reason: Reason,
  named: Map<Locale, Int>,
) -> Candidate {
  (fit, filled_out) = (confidence(wanted, offer), offer.forms.full)
  in_main_region = @tables.fill_out(Locale { ..offer.forms.canonical, region: none })
  rank = Rank {
    cost: @cost(reason),
    confidence: Int(fit),
    named_at: named.get(filled_out) else Int.max_value(),
    kinship: kinship(wanted, offer),
    is_outside_wanted_region: filled_out.region != wanted.forms.full.region,
    is_outside_main_region: filled_out != in_main_region,
  }

  Candidate { locale: offer.locale, filled_out, confidence: fit, reason, rank }
}

// Keeps the better of two candidates, or the earlier if their ranks are equal.
inline fn keep_better(edit best: Candidate?, candidate: Candidate) {
  if best is some(leader) and leader.rank <= candidate.rank { return }
  best = candidate
}

// Returns the first position of each request that names a region, by its filled-out form. Browsers
// add a bare "es" after es-MX by themselves, so that shows no liking for Spain's Spanish.
fn Matcher.named_regions(self, requested: [Locale]) -> Map<Locale, Int> {
  var named = Map<Locale, Int>()
  for position, locale in requested {
    if locale.region is not none { _ = named.get_or_insert(@tables.fill_out(locale), position) }
  }

  named
}
