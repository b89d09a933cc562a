// Reads the aliases that swap a script for a region. One from zh-Hant to zh-TW says that zh-TW is
// written in Hant.

import ./rows { Row, has_key, undisputed, without_keys_of }
import ./tags { Locale }

pub type Swaps {
  // The rows of likely parts that the swaps count as.
  pub readonly implied: List<Row>,

  // The old names of the swaps that no row contradicts.
  upheld: Set<Locale>,
}

pub fn Swaps.new(alias_rows: [Row], likely_rows: [Row]) -> Swaps {
  // A row is implied for each swap, unless its new name has a row or a swap from another script.
  claim every row: Row {
    result.implied.has(row)
      == ((any alias in alias_rows { is_swap(alias) and row == with_script(alias.1, alias.0) })
        and not has_key(likely_rows, row.0)
        and every alias in alias_rows {
          if is_swap(alias) and alias.1 == row.0 { alias.0.script == row.1.script }
        })
  }

  swaps = alias_rows.filter(alias => is_swap(alias))
  if swaps.is_empty() { return Swaps { implied: [], upheld: Set() } }

  said = undisputed(swaps.map(((old_name, new_name)) => with_script(new_name, old_name)))
  implied = without_keys_of(said, likely_rows)

  // The likely table has the last word on a region's script, where it gives one.
  given = likely_rows.filter(row => row.1.script is not none).map(row => with_script(row.0, row.1))
  scripts = Map.of_pairs(said + undisputed(given))
  upheld = swaps.filter(((old_name, new_name)) => scripts.get(new_name)?.script == old_name.script)
  Swaps { implied, upheld: Set.of(upheld.map(alias => alias.0)) }
}

// Whether the locale's script is swapped for a region, and no row contradicts that.
pub fn Swaps.upholds(self, locale: Locale) -> Bool {
  @upheld.has(Locale { ..locale, region: none })
}

fn is_swap(alias: Row) -> Bool {
  (old_name, new_name) = alias
  old_name.language is not none
    and old_name.language == new_name.language
    and (old_name.script is not none and old_name.region is none)
    and (new_name.script is none and new_name.region is not none)
}

// Returns the row of likely parts that gives a key the script of another locale.
fn with_script(key: Locale, source: Locale) -> Row {
  (key, Locale { ..key, script: source.script })
}
