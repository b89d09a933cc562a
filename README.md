# locales

Your application is translated into a dozen locales, and a visitor asks for three that aren't quite
among them. This package chooses the closest locale that you support, and builds a chain of others
to fall back on for the messages that it lacks.

A locale is a language with an optional script and region, such as es, es-MX or zh-Hant-TW. The
package has no data about locales, and reads no files. You supply that data as tables, and would
usually take their rows from Unicode's CLDR.

## Choosing a locale and looking up a message
Add the package to a program with `stet add PATH_TO_THIS_FOLDER local/locales`. This program then
serves a visitor who asks for Traditional Chinese, Mexican Spanish and Catalan.

```stet
import local/locales { Locale, Matcher, Tables }

fn main() {
  // Make the tables, the matcher and the catalogs once, and use them for every visitor.
  tables = Tables.new(
    likely: [("es", "es-Latn-ES"), ("zh", "zh-Hans-CN"), ("zh-TW", "zh-Hant-TW")],
    parents: [("es-MX", "es-419")],
    distances: [("ca", "es", 20)],
  )

  supported = Locale.parse_all(["en", "es", "es-419", "zh"])
  matcher = Matcher.new(tables, supported, default_locale: Locale.parse("en"))
  catalogs = Map.of_pairs([(Locale.parse("es"), Map<Text, Text>.of_pairs([("hello", "Hola")]))])

  // The visitor writes this header, so limit its size.
  accept_language = "zh-TW, es-MX;q=0.8, ca;q=0.5"
  choice = matcher.choose(locales.parse_header_lossy(accept_language.first_bytes(1000)))
  Console.print("{choice.locale} {choice.confidence.name}")  // es-419 high
  Console.print("{choice.chain}")  // [es-419, es, en]

  for id in ["hello", "bye"] {
    if choice.supplier(id, catalogs) is some(locale) {
      Console.print("{catalogs[locale][id]}, from {locale}")  // Hola, from es
    } else {
      Console.print("{id} is missing")  // bye is missing
    }
  }
}
```

The visitor isn't given zh, because the tables say that it's in another script than zh-TW. They get
es-419, which is the parent of es-MX. `choice.supplier` then finds the first locale in the chain
whose catalog has a message, and `choice.report` does that for a list of messages. A message can be
of any type. The default has to be one of the supported locales.

**You must limit the size of a header,** since the package doesn't. Each request in it is compared
with each supported locale, so with 100 English regions supported, a header of 1 MB that repeats
"en," takes several seconds.

For a longer example, demo/main.stet is a shop in a dozen locales. Build it with
`stet build demo/main.stet -o tmp/demo`, and try `tmp/demo "es-MX, pt;q=0.8"`.

## Which call to use
`choose` and `choose_personal` give the same locale, confidence and reason. Only their chains
differ.

- Use `choose` if everyone who's given a locale should see the same page, as when you cache pages by
  locale, or if a page shouldn't mix related regions or several of the visitor's languages. Its
  chain, the ordinary one, depends only on the chosen locale.
- Use `choose_personal` if catalogs have gaps, and visitors should read as much as they can. Its
  chain tries their other languages and neighbouring regions before the default, and says how well
  each locale serves them, so a page can flag text that may not suit them.

```stet
import local/locales { Locale, Matcher, Tables }

fn main() {
  tables = Tables.new(likely: [("ca", "ca-Latn-ES"), ("es", "es-Latn-ES")])
  (ca, es, en) = (Locale.parse("ca"), Locale.parse("es"), Locale.parse("en"))
  matcher = Matcher.new(tables, [ca, es, en], default_locale: en)

  choice = matcher.choose_personal(locales.parse_header_lossy("ca, es"))
  Console.print("{choice.chain.map(link => link.locale)}")  // [ca, es, en]

  catalogs = Map.of_pairs([
    (es, Map<Text, Text>.of_pairs([("hello", "Hola")])),
    (en, Map<Text, Text>.of_pairs([("hello", "Hello"), ("bye", "Bye")])),
  ])

  for source in choice.report(["hello", "bye"], catalogs) {
    link = source.supplier else continue
    note: Str = if link.confidence is :low | :no_match { " (may not suit you)" } else { "" }

    // This prints "Hola", and then "Bye (may not suit you)".
    Console.print("{catalogs[link.locale][source.id]}{note}")
  }
}
```

## Tables
`Tables.new` takes five tables, and you may leave any of them out.

| Table | A row | What it says |
|-|-|-|
| `aliases` | `("iw", "he")`, `("und-UK", "und-GB")` | The first is an old name for the second. Here `und` is any language. |
| `likely` | `("zh-TW", "zh-Hant-TW")` | The second has the parts that the first leaves out. |
| `parents` | `("es-MX", "es-419")`, `("pt-PT", "root")` | The first inherits from the second, or from nothing if that's root. With no row, a locale's parent is itself without the region. |
| `distances` | `("nb", "da", 8)` | The second is this far for someone who wants the first, and not the other way. A side with no region covers every region. |
| `scripts` | `("Arab", "Latn")` | Someone who's given the first script may fall back to the second, in a personal chain only. A row goes one way, and rows don't join end to end. |

Give `likely` rows for each language that's written in several scripts, since they're what says that
zh-TW and zh differ. Aliases apply before those rows. If any of yours adds or drops a script or a
region, read "The finer rules of aliases" at the end of this page.

`Tables.new` refuses a bad tag, a script that isn't four ASCII letters, two rows that disagree, a
loop of parents, and an alias whose old name leads into a loop.

## How it chooses
A request is one of the locales that a visitor asks for. Requests and supported locales are first
filled out, which means that the aliases rename them and the likely rows add their missing parts.

Two locales that come out the same are at distance 0. Otherwise a row of distances decides. Without
one, a locale in the same language and script is at 4, and the rest are out of reach. So is anything
beyond 50. A request's distances count 5 more for each request before it, and the lowest total wins.
`Options` changes those three numbers.

| Confidence | The chosen locale is |
|-|-|
| `exact` | the request that it answers, just as that was written |
| `equivalent` | the same as that request, once both are filled out |
| `high` | in that request's language and script |
| `low` | in another language or script that a row allows, or only one of the scripts is known |
| `no_match` | the default, since nothing was in reach |

`choice.reason` gives that request's position and distance. `choice.chain` is the chosen locale, its
supported ancestors and then the default. A language's main region counts as the language, so de-AT
falls back to de-DE. NOTES.md says how ties are broken.

## The personal chain
`choose_personal` builds its chain in three steps.

1. If the choice is the default, the chain is the default alone. Otherwise it starts as the ordinary
   chain, without the default.
2. The candidates are the default, and each supported locale that isn't yet in the chain and passes
   the script rule. The next locale is the one that `choose` would pick among just those.
3. If that's the default, or nothing is in reach, the default ends the chain. Otherwise that locale
   is added, then the other candidates in its own ordinary chain, but not the default, and it's back
   to step 2.

A locale passes the script rule if, once filled out, it has the choice's script, or a row of
`scripts` leads from the choice's script to its own. Two unknown scripts are the same only within
one language, and an unknown one differs from a known one. Rows of distances and parents don't make
a locale pass.

The chain is a list of `Link`s. Each has a locale, with the confidence and reason that `choose`
would give if it alone were supported, or `no_match` and no reason if it's out of reach. `supplier`
and `report` give the link that has a message, or none if it's missing.

With hundreds of supported locales, a personal choice costs two to four ordinary ones, and about six
if nearly all of them join the chain. That's for lines of parents a few steps long, as real ones
are.

### Limiting its length
A page downloads a catalog for each locale in its chain. To have fewer, give `Matcher.new` an option
such as `Options { max_personal_chain: 3 }`, which counts the choice and the default. There's no
limit unless you set one, and 0 or 1 counts as 2.

A longer chain loses the locale just before the default, again and again until it fits, so
ca, fr, es, en becomes ca, fr, en. That may part an added locale from its ancestors. The rest keep
their order, confidence and reason. `supplier` and `report` use the shortened chain, so a message
that a dropped locale supplied comes from the default, or is missing if the default lacks it.

**The limit never drops a locale of the ordinary chain,** since the visitor would lose messages that
`choose` finds. If the ordinary chain is es-AR, es, en, then so is the personal chain with a limit
of 2. Allow for a chain that's as long as your longest ordinary one.

The limit never changes the choice, and `choose` ignores it. A personal choice costs about the same
with a limit as without.

## Limits
**Headers**
- A visitor sets the cost of a choice, so you must limit a header's size, as the first example does.
- `parse_header_lossy` only skips an entry whose weight is 0, so "fr-CA, fr;q=0" can still get fr.
- The `_lossy` calls drop any subtag that they have no place for, even one that names a language or
  a script. They read zh-yue and zh-CHT as zh, and sr-RS-Latn as sr-RS.

**Choices**
- The bare language that a browser adds counts as a request, and makes the later ones cost more.
  With the distance `("nb", "da", 8)`, and en and da supported, "nb, en" gets en, but
  "nb-NO, nb, en" gets da.
- A confidence is about the request that won, so a language that the visitor listed can be `low`.
  With that distance, "nb-NO, nb, da" gets da as `low`, for nb-NO.
- A row of parents doesn't put the parent in reach. With only `("nb", "no")`, nb doesn't get no. Add
  a row of distances too.
- A row for a language with no likely script covers only tags with no script. In the first example,
  ca-ES gets es but ca-Latn-ES doesn't. A likely row for ca is the cure.
- A side of a row of parents or distances is filled out like any other tag, even if it names no
  language. If the likely parts guess English for und-CH, a row for und-CH covers en-CH.

**Chains**
- An ordinary chain follows the chosen locale, and doesn't take in the person's other languages.
- A chain ends at the default, so make your fullest catalog the default. With a default of en-US,
  someone who's given en-US never falls back to en.
- A chain depends on how your catalogs are named. With the parent row `("ca-ES", "es")`, a request
  for ca-ES falls back to es if its catalog is named ca-ES, but not if it's named ca. Two spellings
  of an ancestor, such as sr and sr-Cyrl, come in the order of the supported list.

**Personal chains**
- Languages need likely scripts to share a personal chain. With no likely rows, "ca, es" goes from
  ca straight to the default.
- A regional catalog may lend its local wording to its neighbours, so an Argentine may read es-MX's
  words, or its prices and addresses if you keep those as messages.
- Making root a locale's parent doesn't keep its relatives out. With `("pt-PT", "root")`, pt-PT's
  personal chain still has pt.
- A limit can be spent on one language. With es-AR, es-MX, es-CO and fr supported and a limit of 4,
  "es-AR, fr" keeps the three Spanish locales and the default, and drops fr.

Aliases have some limits of their own, which are at the end of this page.

## What's proved
In short, it's proved that an exact match for the first request wins, that no locale has a lower
total than the choice, that a chain never repeats a locale or changes script before the default
unless a table allows it, and that loops of parents are refused. How the aliases and likely rows
fill a tag out is mostly only tested.

The statements below hold for every call that returns. They speak of tags and rows as the package
reads them, after the aliases and likely parts (see "Where the proofs stop").

**Tables**
- `Tables.new` refuses rows of parents that loop, even through a step that only drops a region,
  unless that step doesn't inherit the next row because an alias dropped the row's region. The check
  always ends, and a loop that it reports is really in your rows.
- It refuses a bad tag, a script that isn't four ASCII letters, and two rows that disagree once the
  aliases have renamed them. The only other thing that it refuses is a real loop of aliases, though
  it doesn't find every one (see "Limits of aliases").
- Likely rows that are copied to one new name only disagree if the copies give different values for
  one part. Which parts a copy has is only tested.
- Accepted tables have all your rows. The only ones added are copies of likely rows under their new
  names, which fill each other's gaps, and the rows that swaps imply. A swap is an alias from a
  script to a region within one language, such as `("zh-Hant", "zh-TW")`.
- A swap implies a likely row exactly when its new name has no row of its own, and no swap from
  another script. An implied row never displaces a locale's own row, or gets the tables refused for
  likely rows that disagree.
- Each locale's parent, and the distance between any two, is the one that your rows and the rules on
  this page give.
- A side that's written with a region is never read as one for every region. If an alias dropped
  that region, a row of distances covers no locale that has another, and no other region inherits a
  row of parents through its ordinary parent, unless its own row or one for the whole language says
  so. Working out which region was dropped is only tested.
- A likely row only fills gaps, and never overrules a part that the aliases left in a tag. Except in
  `und` alone, no gap is left that a row could fill.
- A likely row that gives a script still gives one under its own key after the aliases, though they
  may change which.

**Choices**
- A matcher keeps the tables, supported locales, default and options that you gave it. It's refused
  only if the default isn't supported.
- If the first request is supported just as it's written, it's chosen, with the confidence `exact`.
- The choice is supported, and no locale in reach has a lower total (its distance, plus what's added
  for a later request). Equal totals go to the earlier request.
- The confidence is `no_match` exactly when nothing is in reach, and the choice is then the default.
- The confidence is the highest that's true of the choice and the request that it answers.

**Ordinary chains and reports**
- A chain starts with the choice, ends with the default, has only supported locales, and repeats
  none.
- Between those two it has only the choice's other spellings, its ancestors and their main regions,
  nearest first. It skips none that's supported and nearer than the default.
- Before the default, each locale in a chain has the choice's language and script, or those that a
  row of parents leads to on the way up from the choice. Two unknown scripts count as the same, so
  with no likely rows, zh-TW falls back to zh.
- A message's supplier is the first locale in the chain that has it, and is none only if none has.

**Personal chains and reports**
- A personal choice has the ordinary one's locale, confidence and reason.
- Its chain starts with the choice, ends with the default, has only supported locales, and repeats
  none.
- It begins with all that the ordinary chain has before the default. So a message that's found there
  comes from the same locale, and none that the ordinary chain finds goes missing.
- Each locale that it adds before the default passes the script rule, by the rows that you gave.
- Unless the limit has shortened it, it has every supported locale that passes that rule, is in
  reach, and has a lower total than the default has for any request.
- A limit changes nothing in the ordinary choice, or in a personal one whose chain is within it. A
  longer chain is cut to the limit, or to the ordinary chain's length if that's more. What's left is
  the start of the chain with no limit and then the default, with the same confidences and reasons.
- Each link's reason is the request that gives its locale the lowest total, the earliest in a tie,
  and its confidence is the highest that's true of the two. It's `no_match`, with no reason, exactly
  when the locale is out of reach.
- A message's supplier is the first link whose locale has it, and is none only if none has.

**Where the proofs stop**
- Working out what a tag or a row means is only tested. That's reading it, applying the aliases
  (including swaps, implied scripts, and usual scripts and regions), and picking among likely rows.
  A slip there could give a locale the wrong script, or have a row cover the wrong locales, and
  leave the proofs true.
- So it's only tested that a visitor keeps the script that they wrote, that a region keeps its
  likely script and a script its main region, and that rows which agree as you wrote them are
  accepted.
- Following aliases isn't proved to end, though it stops at the first repeat.
- The proofs about messages use messages of type Int, but the code never reads a message.

## What's only tested
Besides what "Where the proofs stop" lists, these things are only tested:
- Tags and headers are read correctly. That's tested on examples and on generated ones.
- Ties within one request are broken as NOTES.md says.
- A locale's several spellings come in the right order in a chain, and the right spellings of the
  default come before it.
- A personal chain adds its locales in the right order, takes in an added locale's ancestors and a
  locale that wins a tie with the default, and adds no more.
- A personal choice costs only a few ordinary ones, with or without a limit. test/cost.stet checks
  that.

model.tests is a plain model that shares no code with the package, and locales.tests compares the
two on generated tables, which include `und` and aliases of any part. It compares which tables are
refused, how every tag is filled out, its ancestors, and each choice with its confidence, reason and
both chains. It does so under generated `Options`, and with every limit up to the personal chain's
length.

properties.tests checks the rules of aliases on generated tables without the model's answers, often
by comparing tables with and without an alias. The examples are in core/, where limits.tests has
many of the limits on this page.

## The finer rules of aliases
An alias that only renames a language or a region, such as `("iw", "he")`, needs none of these
rules. NOTES.md says what happens where several aliases meet.

**A usual script or region.** An alias from a bare language to the same language only gives that
language's usual parts, and gives way to a likely row:
- With `("zh", "zh-Hans")`, where a likely row for a tag's language and region gives a script, that
  row decides.
- With `("zh", "zh-CN")` or `("zh", "zh-Hans-CN")`, where a tag has a script and no region, and a
  likely row for that language and script gives a region, that row decides. So with the row
  `("zh-Hant", "zh-Hant-TW")`, zh-Hant is in TW, and zh is still in CN.

An alias that changes the language, such as `("sh", "sr-Latn")`, or whose old name has a region or a
script, wins over the row.

**A dropped script.** If an alias drops a script, as `("zh-Hans", "zh")` does, and the likely parts
say that its new name is in that script, the tag keeps it, whatever script a further alias would
add.

**A swap.** An alias that swaps a script for a region within one language, such as
`("zh-Hant", "zh-TW")`, counts as the likely row `("zh-TW", "zh-Hant-TW")`. A tag in that script
keeps it, whatever its region and whatever script another alias would add. No row is implied if the
new name has its own, or if two swaps give it different scripts, and the tables are still accepted.

**A dropped region.** If an alias drops a region, as `("pt-BR", "pt")` does, a row of parents or
distances for pt-BR still applies to pt-BR and to pt. It doesn't spread to pt-AO, even by way of its
ordinary parent. A side that's written as pt covers every region.

### Limits of aliases
- An alias that changes the language isn't a swap. With `("cmn-Hant", "zh-TW")`,
  `("cmn-Hans", "zh-CN")` and no likely rows, cmn-Hant-HK loses its script and may get zh-CN. A
  likely row for zh-TW is the cure.
- With no likely row for its new name, an alias that drops one script can lead to another. With
  `("zh-Hans", "zh")` and `("zh-Hant", "zh-TW")`, zh-Hans-TW is taken for zh-TW. A likely row for zh
  is the cure.
- A tag loses a swapped script if a row contradicts the swap. With the alias `("zh-Hant", "zh-TW")`
  and the likely row `("zh-TW", "zh-Hans-TW")`, zh-Hant is zh-Hans-TW.
- An alias that changes the language and adds a region narrows the rows for its old name. With
  `("iw", "he-IL")`, the distance `("iw", "ru", 8)` covers iw but not iw-US.
- `("zh", "zh-Hans")` and `("zh-Hans", "zh-CN")` together are refused as a loop. Write
  `("zh", "zh-CN")` for the first. `("zh", "zh-CN")` and `("zh-CN", "zh-Hans")` together are refused
  too.
- Aliases that only loop together are accepted. With `("sr-BA", "bs-BA")` and
  `("bs-Cyrl", "sr-Cyrl")`, sr-Cyrl-BA and bs-Cyrl-BA trade names.
