// Applies the aliases to a locale, but leaves it a script that one of them only respells.

import ./aliases { Aliases }
import ./likely { Likely }
import ./swaps { Swaps }
import ./tags { Locale, Subtag }

pub data Renamer { aliases: Aliases, swaps: Swaps, keeping: Keeping }

// Which script a locale keeps when an alias drops it, besides one that's swapped for a region.
// - implied_script: one that these likely rows give the alias's new name. This is the package's
//   rule.
// - written_script: the one that it was written in. This is for working out those rows.
pub type Keeping = implied_script(Likely) | written_script

// Takes a locale's names, and returns the current one. An alias whose new name implies the script
// that it drops, as from cmn-Hant to zh-TW, leaves it in place whatever a further alias adds.
// Otherwise cmn-Hant-US would become zh-US, and be taken for Simplified.
pub fn Renamer.current(self, names: [Locale]) -> Locale {
  name = names[names.size - 1]
  kept = first_dropped_script(names, (before, after) => @keeps_script(names[0], before, after))
  Locale { ..name, script: kept else name.script }
}

// Takes a locale's names, and says whether an alias swapped its script for a region on the way.
pub fn Renamer.has_swapped_script(self, names: [Locale]) -> Bool {
  first_dropped_script(names, (before, _) => @swaps.upholds(before)) is not none
}

// Returns the first script that's dropped between one name and the next, in a step that counts.
fn first_dropped_script(names: [Locale], counts: fn(Locale, Locale) -> Bool) -> Subtag? {
  for at in 1..names.size {
    (before, after) = (names[at - 1], names[at])
    is_dropped = before.script is not none and after.script is none
    if is_dropped and counts(before, after) { return before.script }
  }

  none
}

// Whether a locale keeps the script that an alias drops in one step.
fn Renamer.keeps_script(self, written: Locale, before: Locale, after: Locale) -> Bool {
  @swaps.upholds(before) or match @keeping {
    :implied_script(likely) => @is_implied(likely, written, before, after)
    :written_script => before.script == written.script
  }
}

// Whether the script that a locale loses in one step is implied by the alias's new name, or by a
// new name of that script in the language as it was written. The locale's own region has no say.
fn Renamer.is_implied(
  self,
  likely: Likely,
  written: Locale,
  before: Locale,
  after: Locale,
) -> Bool {
  (_, new_name) = @aliases.row_for(before) else panic("an alias renamed this locale")
  starts = [
    Locale { ..new_name, language: after.language },
    Locale { language: written.language, script: before.script },
  ]
  starts.any(start => {
    @aliases.names(start)
      .any(name => name.script is none and likely.fill(name).script == before.script)
  })
}
