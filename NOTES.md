# Notes

## Open questions
- Should a fallback chain include the person's other languages? Today it doesn't. It follows the
  chosen locale's parents, since French text amid Russian would be a change of script that no table
  allowed.
- Should a chain go on past the default? Today it doesn't, since the spec calls the default final.
  With a default of en-US, an en catalog is never used for someone who was given en-US.

## Rules that must always hold
1. If my first language is supported just as I wrote it, I get it.
2. I get the nearest supported locale, and the default only when nothing is near enough.
3. A fallback chain starts with my locale, ends with the default, and never repeats a locale.
4. Before the final default, I never see another script unless the parent table allows it.
5. A parent table with a loop is refused.
6. Each message comes from the first locale in my chain that has it, and is reported as missing
   only if none has.
