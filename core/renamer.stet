// Applies the aliases to a locale, but leaves it a script that one of them only respells.

import ./aliases { Aliases }
import ./likely { Likely }
import ./swaps { Swaps }
import ./tags { Locale, Subtag }

pub data Renamer {
  aliases: Aliases,
  swaps: Swaps,

  // The rows that say which script an alias's new name is in. With none, the script that was
  // written is always kept.
  implying: Likely?,
}

// Takes a locale's names, and returns the current one. An alias whose new name implies the script
// that it drops, as from cmn-Hant to zh-TW, leaves it in place whatever a further alias adds.
// Otherwise cmn-Hant-US would become zh-US, and be taken for Simplified.
pub fn Renamer.current(self, names: [Locale]) -> Locale {
  name = names[names.size - 1]
  Locale { ..name, script: @kept_script(names) else name.script }
}

fn Renamer.kept_script(self, names: [Locale]) -> Subtag? {
  for at in 1..names.size {
    (before, after) = (names[at - 1], names[at])
    is_dropped = before.script is not none and after.script is none
    if is_dropped and @is_implied(names[0], before, after) { return before.script }
  }

  none
}

// Whether the script that a locale loses in one step is implied by the alias's new name, or by a
// new name of that script in the language as it was written. The locale's own region has no say.
fn Renamer.is_implied(self, written: Locale, before: Locale, after: Locale) -> Bool {
  if @swaps.upholds(before) { return true }
  likely = @implying else return before.script == written.script

  (_, new_name) = @aliases.row_for(before) else panic("an alias renamed this locale")
  starts = [
    Locale { ..new_name, language: after.language },
    Locale { language: written.language, script: before.script },
  ]
  starts.any(start => {
    @aliases.names(start)
      .any(name => name.script is none and likely.fill(name).script == before.script)
  })
}
