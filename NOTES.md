# Notes

## Rules that must always hold
Here and below, a plain "chain" is the ordinary one, which `choose` gives.

1. If my first language is supported just as I wrote it, I get it.
2. I get the nearest supported locale, and the default only when nothing is near enough.
3. A fallback chain starts with my locale, ends with the default, and never repeats a locale. Between
   them it has my locale's supported fallbacks, nearest first, and nothing else.
4. Before the final default, I never see another language or script unless the parent table allows
   it.
5. A parent table with a loop is refused. Tables with no bad tag, bad script, conflict or loop are
   accepted.
6. Each message comes from the first locale in my chain, ordinary or personal, that has it, and is
   reported as missing only if none has.
7. If my likely table says that a region uses a script, an alias that adds a script to the bare
   language never gives that region another.
8. Unless another row contradicts it, an alias that swaps my script for a region never turns me into
   a reader of another script, in the choice or in the chain before the default.
9. A message that my ordinary chain finds before the default comes from the same locale in my
   personal chain, and none that the ordinary chain finds goes missing.
10. My personal chain starts with my choice, ends with the default, has only supported locales, and
    repeats none.
11. Before the default, any locale that my personal chain adds to the ordinary one is in my choice's
    script, unless a row of scripts allows it.
12. A shortened chain is the start of the personal chain that I'd have had with no limit, followed
    by the default.
13. With no limit, or one that my personal chain is within, nothing is dropped from it. A limit
    never changes my choice, my ordinary chain, or the confidence and reason of a locale that stays.
14. If an alias only drops my script because its new name implies it, no further alias that adds a
    script makes me a reader of another.
15. A row of parents or distances for one region never spreads to other regions just because an
    alias drops that region.
16. If my likely table gives a script its main region, an alias that adds a region to the bare
    language never gives a tag that's written with that script another.

## Other rules
- Tags ignore case, and may use `_` for `-`. `Locale.parse` refuses variants and extensions, as in
  de-CH-1996, and the `_lossy` calls drop them.
- A header's `*`, its entries with a weight of 0 and its unreadable entries are skipped.
- The default has to be one of the supported locales.
- Two spellings of one locale, such as he and iw, may both be supported. Each has its own catalog,
  so a chain may have both.
- Aliases apply again and again, the most specific first. An alias replaces the parts that its key
  names, and otherwise only fills gaps. If rows only loop together, for a tag that's longer than any
  of their keys, the table is accepted and that tag keeps its last new name.
- A row of likely parts for an old name counts for the new name, unless that has a row of its own
  or the old name has all three parts. In the other tables, rows for an old name and a new one are
  refused if they disagree. That goes for rows for pt-BR and for pt too, with the alias
  `("pt-BR", "pt")`, since both name the locale pt.
- A likely row doesn't follow a name with all three parts to one whose script or region contradicts
  it, or any further.
- Likely rows for several old names add up under their new name, and are refused only if they give
  different values for one part. A row that repeats its key's region, as `("zh-HK", "zh-Hant-HK")`
  does, gives the new name none. Two rows that are written for one key have to give the same parts.
- An alias that only adds a region, such as `("es", "es-ES")`, doesn't narrow the rows for es. They
  still cover es-MX, and es is still es-ES's parent.
- With the alias `("pt-BR", "pt")`, a row of parents or distances for pt-BR covers pt-BR and pt. It
  doesn't cover another region, even the one that's guessed for pt, and for pt it outranks a row for
  that one. If the alias changes the language, the row covers the new language in that region too.
- pt-BR's parent isn't pt-AO's ancestor then, unless a row makes pt-BR its parent: `("pt-AO", "pt")`
  only spells out the ordinary parent. Another language inherits it under either name, as with
  `("gl", "pt")`. No loop passes through a step that doesn't inherit, so `("pt-BR", "pt-PT")` is
  accepted.
- An alias that adds a region as well as a script, such as `("zh", "zh-Hans-CN")`, gives way to a
  region's likely row too. The bare language always gets the alias's script.
- A region's row overrules a usual script even if a further alias drops that region. Of several
  regions that a tag has on the way, the first with a row counts. The tag then has the script that
  it would have without the usual one.
- A usual region gives way to a script's row however the tag comes to have a script and no region.
  With `("zh", "zh-CN")` and `("zh-HK", "zh-Hant")`, zh-HK has the same region as zh-Hant.
- Two likely rows that agree once a usual script is added aren't refused. If they disagree without
  it, neither overrules it.
- An alias may rename the script or region that a likely row guesses, but never removes it. Nor
  does it take a script from a tag if the likely parts say that its new name is in that script. So
  with `("cmn-Hant", "zh-TW")` and a likely row for zh-TW, cmn-Hant-US stays Traditional.
- That's the alias's new name, or any that it leads to, and not the tag's. The script may have come
  from an earlier alias. Further aliases still rename the tag's language and region.
- A swap of a script for a region is contradicted by a likely row that gives its new name another
  script. Without a row that gives one, it's contradicted by a swap from another script to that
  name. A tag that another alias gives the swapped script keeps it too.
- The row that a swap implies outranks a row for an old name. If further aliases lead two implied
  rows to one name, and they disagree, neither counts there.
- The likely parts never fill out `und` alone, since that guess would outrank a real request.
- Rows of parents and distances are for a locale's likely script, so a row for zh doesn't cover
  zh-Hant.
- A loop of parents may pass through an ordinary parent, so `("en", "en-GB")` is refused unless
  en-GB has a row too. A row between two spellings of one locale, such as `("zh-Hans", "zh")`, is a
  loop as well.
- As a parent, "root" means none, and so does a tag that's an alias of `und`. A row for "root" only
  covers `und`, so `("en", "root")` and `("root", "en")` aren't a loop.
- Only a row of parents lets a chain change language or script. A row of distances affects just the
  choice, and what's in reach for a personal chain.
- An unknown script may be matched with a known one, at the distance for another region. In a chain
  it counts as a different script.
- A row gives the whole distance, with nothing added for a region. If several apply, one that names
  the wanted region goes first, and then one that names the offered region.
- Within a request, ties go to the higher confidence, then a region that the person also listed (the
  earliest first), the closest relative by parents (the fewest steps up from the request, and then
  down), the person's own region, the language's main region, and the first in the supported list.
- In a personal chain, ties go the same way, and the default takes part from its own place in the
  supported list.
- An added locale's ordinary chain stops at the default, so a personal chain doesn't take its
  ancestors beyond that. It does go on past an ancestor that fails the script rule.
- The script rule always starts from the choice's script, even if the choice is in another script
  than the request, or a row of parents has led the chain into another.
- `und` isn't a language, so two tags that have neither a language nor a script, once filled out,
  don't pass the script rule together.
- In a row of scripts, case is ignored, aliases don't apply, and a repeated row is harmless. A bad
  side is refused as `TableError.bad_script`.
