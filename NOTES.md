# Notes

## Rules that must always hold
The ordinary chain is the one that `choose` gives, and the personal chain is `choose_personal`'s.

1. If my first language is supported just as I wrote it, I get it.
2. I get the nearest supported locale, and the default only when nothing is near enough.
3. Each of my chains starts with my choice, ends with the default, has only supported locales, and
   repeats none. Between those two, the ordinary chain has my choice's supported fallbacks, nearest
   first, and nothing else.
4. Before the default, my ordinary chain never has another language or script unless the parent
   table allows it. Any locale that my personal chain adds there is in my choice's script, unless a
   row of scripts allows it.
5. A parent table with a loop is refused. Tables with no bad tag, bad script, conflict or loop are
   accepted.
6. Each message comes from the first locale in my chain, ordinary or personal, that has it, and is
   reported as missing only if none has.
7. A message that my ordinary chain finds before the default comes from the same locale in my
   personal chain, and none that the ordinary chain finds goes missing.
8. A limit only shortens a personal chain that's over it, to the start of that chain and then the
   default. It never changes my choice, my ordinary chain, or the confidence and reason of a locale
   that stays.
9. An alias that adds a script or a region to a bare language never overrules my likely table. A
   region keeps the script that the table gives it, and a tag that's written with a script keeps
   that script's main region.
10. An alias that only respells my script never makes me a reader of another, in the choice or in
    the ordinary chain before the default, whatever script a further alias adds. That goes for a
    swap of my script for a region, unless another row contradicts it, and for an alias that drops
    my script because its new name implies it.
11. A row of parents or distances for one region never spreads to other regions just because an
    alias drops that region.

## Other rules

### Tags and headers
- Tags ignore case, and may use `_` for `-`. `Locale.parse` refuses variants and extensions, as in
  de-CH-1996.
- A header's `*` and its unreadable entries are skipped.
- Two spellings of one locale, such as he and iw, may both be supported. Each has its own catalog,
  so a chain may have both.

### Tables
- The likely parts never fill out `und` alone, since that guess would outrank a real request. Two
  likely rows that are written for one key have to give the same parts.
- Rows of parents and distances are for a locale's likely script, so a row for zh doesn't cover
  zh-Hant.
- A loop of parents may pass through an ordinary parent, so `("en", "en-GB")` is refused unless
  en-GB has a row too. A row between two spellings of one locale, such as `("zh-Hans", "zh")`, is a
  loop as well.
- As a parent, a tag that's an alias of `und` means none, as "root" does. A row for "root" only
  covers `und`, so `("en", "root")` and `("root", "en")` aren't a loop.
- A row of distances gives the whole distance, with nothing added for a region. If several apply,
  one that names the wanted region goes first, and then one that names the offered region.
- In a row of scripts, case is ignored, aliases don't apply, and a repeated row is harmless. A bad
  side is refused as `TableError.bad_script`.

### Choices and chains
- An unknown script may be matched with a known one, at the distance for another region. In a chain
  it counts as a different script.
- Within a request, ties go to the higher confidence, then a region that the person also listed (the
  earliest first), the closest relative by parents (the fewest steps up from the request, and then
  down), the person's own region, the language's main region, and the first in the supported list.
  In a personal chain, the default takes part in a tie from its own place in that list.
- An added locale's ordinary chain stops at the default, so a personal chain doesn't take its
  ancestors beyond that. It does go on past an ancestor that fails the script rule.
- The script rule always starts from the choice's script, even if the request or a locale in the
  ordinary chain has another. `und` isn't a language, so two tags that have neither a language nor a
  script, once filled out, don't pass it together.

### Aliases
- **Renaming.** Aliases apply again and again, the most specific first. An alias replaces the parts
  that its key names, and otherwise only fills gaps. If aliases only loop together, for a tag that's
  longer than any of their keys, that tag keeps its last new name.
- **Likely rows for an old name** count for the new name too, unless that has a row of its own or
  the old name has all three parts. A row doesn't follow a name with all three parts to one whose
  script or region contradicts it, or any further. An alias may rename the script or region that a
  row guesses, but never removes it.
- **Likely rows for several old names** add up under their new name, and are refused only if they
  give different values for one part. A row that repeats its key's region, as
  `("zh-HK", "zh-Hant-HK")` does, gives the new name none. Two rows that agree once a usual script
  is added aren't refused, and if they disagree without it, neither overrules it.
- **Rows of parents or distances for an old name and a new one** are refused if they disagree. That
  goes for pt-BR and pt too, with the alias `("pt-BR", "pt")`, since both name the locale pt.
- **A usual script** gives way to a region's row even if its alias adds a region too, as
  `("zh", "zh-Hans-CN")` does, or a further alias drops the tag's region. Of several regions that a
  tag has on the way, the first with a row counts, and the tag then has the script that it would
  have without the usual one. The bare language always gets the alias's script.
- **A usual region** gives way to a script's row however the tag comes to have a script and no
  region. With `("zh", "zh-CN")` and `("zh-HK", "zh-Hant")`, zh-HK has the same region as zh-Hant.
  It doesn't narrow the language's rows, so with `("es", "es-ES")`, those for es still cover es-MX,
  and es is still es-ES's parent.
- **A dropped script** is kept if it's implied by the alias's new name, or any that it leads to, and
  not by the tag's. So with `("cmn-Hant", "zh-TW")` and a likely row for zh-TW, cmn-Hant-US stays
  Traditional. The script may have come from an earlier alias, and further aliases still rename the
  tag's language and region.
- **A swap** is contradicted by a likely row that gives its new name another script, or if no row
  gives one, by a swap from another script to that name. A tag that another alias gives the swapped
  script keeps it too. The row that a swap implies outranks a row for an old name, but if further
  aliases lead two implied rows to one name, and they disagree, neither counts there.
- **A dropped region's row** doesn't cover even the region that's guessed for its new name. With
  `("pt-BR", "pt")`, a row for pt-BR outranks one for that guess when the locale is pt. If the alias
  changes the language, the row covers the new language in the dropped region too.
- **A dropped region's parent** is pt-AO's ancestor only if a row makes pt-BR its parent, since
  `("pt-AO", "pt")` just spells out the ordinary one. Another language inherits it under either
  name, as with `("gl", "pt")`. No loop passes through a step that doesn't inherit, so the parent
  row `("pt-BR", "pt-PT")` is accepted.
