# Reviews

Each review describes the commit that it names. Since then, bugs 1 to 4 and point 3 have been fixed,
and the second table of point 14 is accepted. The owner settled bug 5 and point 1 as they are, and
README.md gives both.

## 2027-01-06, at 9d5ea04
Three bugs, all where two or more aliases meet. Every answer below was seen from a program outside
the project that imports the package. The default is en, and tables that aren't named are empty.

**What was tried**
- README.md's two examples, odd tags and headers, repeated requests and supported locales, options
  at 0 and at their largest, limits on the personal chain, and a table in the style of CLDR's. No
  bug or panic turned up there.
- 40,000 tables drawn from plausible aliases and likely rows for Chinese, checked against known
  answers: a tag keeps its script, a row covers the tags that it names, and reversing and repeating
  the rows changes no filled-out tag. The three bugs came from these.
- Cost. With 500 locales, a personal choice took 2 to 2.4 ordinary ones, and 7 when all joined its
  chain, which is about what README.md says.

### Bug 1: a Simplified reader is given Traditional Chinese, as `equivalent`
- **Input:** the aliases `("zh-Hans", "zh")` and `("zh-HK", "zh-Hant")`, and the likely rows
  `("zh", "zh-Hans-CN")` and `("zh-HK", "zh-Hant-HK")`. en, zh and zh-Hant are supported. The request
  is zh-Hans-HK.
- **Right answer:** zh, as it is with either alias alone, or with neither. The visitor wrote Hans.
  NOTES.md says that an alias doesn't take a script from a tag if the likely parts say that its new
  name is in that script, and that an alias only fills gaps in the parts that its key doesn't name.
- **What it did:** it chose zh-Hant, as `equivalent` at distance 0. If zh-Hans-HK is supported too,
  its chain is zh-Hans-HK, zh-Hant, en, and zh-Hant's is zh-Hant, zh-Hans-HK, en. With no rows of
  parents, that breaks rule 4 and SPEC.md's rule that a chain never changes script.
- **Also:** with `("sr-Cyrl", "sr")`, `("sr-ME", "sr-Latn")` and the likely row
  `("sr", "sr-Cyrl-RS")`, sr-Cyrl-ME gets sr-Latn and not sr.

### Bug 2: likely rows that agree are refused as a conflict
- **Input:** the aliases `("zh", "zh-Hans")` and `("zh-CN", "zh-Hans")`, and the likely rows
  `("zh", "zh-Hans-CN")` and `("zh-CN", "zh-Hans-CN")`.
- **Right answer:** the tables are accepted, by rule 5, as they are with either alias alone. The two
  rows give the very same locale.
- **What it did:** `Tables.new` failed with "two rows of likely disagree about zh-Hans".
- **Also:** the aliases `("zh", "zh-CN")` and `("zh-HK", "zh-Hant")`, with the likely rows
  `("zh-HK", "zh-Hant-HK")` and `("zh-Hant", "zh-Hant-TW")`, fail with "two rows of likely disagree
  about zh-Hant-CN". No row names that locale, it has nothing left to guess, and either alias alone
  is accepted.

### Bug 3: a usual script overrules a region's likely row
- **Input:** the aliases `("zh", "zh-Hans")`, `("und-MO", "und-HK")` and `("zh-HK", "zh-Hant")`, and
  the likely rows `("zh-MO", "zh-Hant-MO")` and `("zh-HK", "zh-Hant-HK")`. en, zh-Hans and zh-Hant
  are supported. The request is zh-MO.
- **Right answer:** zh-Hant, by rule 7, since the rows say that both regions use Hant. That's the
  answer without the first alias, or with `("zh-MO", "zh-HK")` for the second.
- **What it did:** it chose zh-Hans, as `equivalent`.

### For the owner to decide
These follow README.md and NOTES.md, or fall where they're silent, but could hurt a user.
1. **A personal chain can be well over its limit.** With en, es-AR, es-419 and es supported, the
   parent row `("es-AR", "es-419")` and a limit of 2, "es-AR" gets all four. The ticket's words give
   es-AR, en. This is the open question in NOTES.md.
2. **An alias that changes the language as well isn't a swap,** though rule 8's words seem to cover
   it. With `("cmn-Hant", "zh-TW")`, `("cmn-Hans", "zh-CN")` and no likely rows, and en, zh-CN and
   zh-TW supported, cmn-Hant-HK gets zh-CN as `high`.
3. **`("zh", "zh-CN")`, which README.md recommends, makes CN the main region of zh-Hant too,** despite
   the row `("zh-Hant", "zh-Hant-TW")`. With likely rows for zh, zh-TW and zh-HK as well, zh-HK's
   chain goes from zh-HK, zh-TW, en to zh-HK, en, so its missing messages come in English.
4. **An alias that only drops a script can lead to the other one.** With `("zh-Hans", "zh")`,
   `("zh-Hant", "zh-TW")` and no likely rows, zh-Hans-TW gets zh-TW as `equivalent`, and not zh.
5. **Two unknown scripts count as one.** With no likely rows, zh-TW's chain is zh-TW, zh, en.
6. **The `_lossy` calls can drop a script.** zh-CHT, an old name for Traditional Chinese, gets a
   Simplified zh as `exact`, and sr-RS-Latn gets a Cyrillic sr as `equivalent`.
7. **An alias that changes the language and adds a region narrows its rows.** With `("iw", "he-IL")`
   and the distance `("iw", "ru", 8)`, iw gets ru, but iw-US gets the default.
8. **A visitor sets the cost of a choice.** With 100 English regions supported, a header that repeats
   "en," takes 0.1 s at 8 KB and 13 s at 1 MB, so the caller has to limit its size.

The limits that the owner has already settled act as README.md says. Those that can hurt a visitor:
"fr-CA, fr;q=0" falls back to fr, zh-yue gets zh even if yue is supported, a default of en-US never
falls back to en, ca-Latn-ES misses a row for ca, es-AR may read es-MX's messages, and a swap that a
row contradicts, or aliases that only loop together, are accepted without a word.

## 2027-01-06, at fefb40f
Two more bugs, both where a row of parents or distances covers locales that it doesn't name. They
were seen as above, with the same default, and the numbers carry on from that review.

**What was tried**
- 46,656 tables with one alias and one row each of parents and distances, checked that a row covers
  its own tag and no other region. Only aliases that drop a region failed that, which is bug 4.
- Rows for `und` and "root" beside likely rows and aliases for them, which gave bug 5.
- 30,000 tables with no aliases, many ties and varied options and limits, against a new model of the
  rules in Python. Each was tried again with its rows shuffled, repeated and respelled with old
  names. Every refusal, choice, chain, link and report agreed.
- ICU 72's aliases, likely parts and parents, with 804 locales supported. Each fills out as in ICU
  and has ICU's parents in its chain, in the same order but for item 13.
- Size. 250,000 rows of distances load in 0.3 s. Both reports of 100,000 messages, one over a chain
  of 51, take 0.13 s together.

### Bug 4: an alias that drops a region spreads that region's rows over the whole language
- **Input:** the alias `("pt-BR", "pt")`, the likely row `("pt", "pt-Latn-BR")`, the parent row
  `("pt-AO", "pt-PT")` and the distance `("pt-BR", "pt-PT", 10)`. en, pt and pt-PT are supported.
  The request is pt-AO.
- **Right answer:** pt-PT at distance 4, as it is without the alias. Neither the alias nor the
  distance names Angola, and by README.md it's a side with no region that covers every region.
- **What it did:** it chose pt, the Brazilian catalog, with the chain pt, en.
- **Also, another language wins:** with the alias `("en-US", "en")`, the likely row
  `("en", "en-Latn-US")` and the distance `("en-AU", "en-US", 10)`, and en, en-GB and fr supported,
  "en-AU, fr" gets fr and not en-GB.
- **Also, a chain changes script:** take the alias `("zh-HK", "zh-Hant")`, the likely rows
  `("zh", "zh-Hans-CN")`, `("zh-TW", "zh-Hant-TW")` and `("zh-HK", "zh-Hant-HK")`, and the parent row
  `("zh-HK", "zh-CN")`, with en, zh-CN and zh-TW supported. zh-TW's chain is zh-TW, zh-CN, en, and
  not zh-TW, en. The parent table allowed Simplified only for Hong Kong (rule 4).

### Bug 5: a row for `und` is applied to visitors who did name a language
- **Input:** the likely rows `("und", "en-Latn-US")` and `("en", "en-Latn-US")`, and the distance
  `("und-Latn", "en", 40)`. en and fr are supported. The requests are "en-GB, fr".
- **Right answer:** en, as `high` at distance 4, as it is without the likely row for `und`. The
  comment on `Tables.new` says that outside the aliases, `und` "only stands for a tag that names no
  language".
- **What it did:** it chose fr.
- **Also:** with those likely rows and the distance `("und-CH", "de", 3)`, and en and de supported,
  en-CH gets de and not en. With the parent row `("und-CH", "de")` instead, and en-CH supported too,
  its chain is en-CH, de, en (rule 4).

### For the owner to decide
9. **A language that the visitor listed can be flagged as not theirs.** With the distance
   `("nb", "da", 8)`, "nb-NO, nb, da" gets da as `low`, which README.md's example prints as "not in
   your languages".
10. **The bare language that a browser adds counts as a request.** With that distance, and en and da
    supported, "nb, en" gets en, but "nb-NO, nb, en" gets da, which the visitor never listed.
11. **A row of parents doesn't put the parent in reach.** With only `("nb", "no")`, and en and no
    supported, nb gets en as `no_match`. It needs a row of distances too.
12. **A limit can be spent on one language.** With likely rows, en, es-AR, es-MX, es-CO and fr
    supported and a limit of 4, "es-AR, fr" keeps es-MX and es-CO, and drops fr.
13. **A chain depends on how a catalog is spelled.** With the likely row `("ca", "ca-Latn-ES")` and
    the parent row `("ca-ES", "es")`, a request for ca-ES falls back to es if the catalog is named
    ca-ES, but not if it's named ca. And two spellings come in the supported list's order, so
    sr-Cyrl-BA may read sr before sr-Cyrl.
14. **Two more natural tables are refused as loops,** and README.md's limits name neither. One is
    the alias `("zh", "zh-CN")`, which it recommends, with `("zh-CN", "zh-Hans")`. The other is the
    alias `("en-GB", "en")` with CLDR's parent row `("en-GB", "en-001")`, which may be part of bug 4.
15. **"root" as a parent doesn't keep a relative out of a personal chain.** With
    `("pt-PT", "root")`, pt-PT's personal chain is still pt-PT, pt, en.
