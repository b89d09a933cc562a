// Chooses the closest supported locale from a person's ordered languages, and builds a fallback
// chain for the messages that it lacks.

pub module

import ./core/tags

pub type Locale = tags.Locale
pub type Subtag = tags.Subtag
pub type BadTag = tags.BadTag
