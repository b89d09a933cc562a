// Chooses the closest supported locale from a person's ordered languages, and builds a fallback
// chain for the messages that it lacks.

pub module

import ./core/distances
import ./core/header
import ./core/matcher
import ./core/profiles
import ./core/reports
import ./core/rows
import ./core/tables
import ./core/tags

pub type Locale = tags.Locale
pub type Subtag = tags.Subtag
pub type BadTag = tags.BadTag
pub type Tables = tables.Tables
pub type Distance = distances.Distance
pub type TableError = rows.TableError
pub type Conflict = rows.Conflict
pub type Matcher = matcher.Matcher
pub type Options = matcher.Options
pub type UnsupportedDefault = matcher.UnsupportedDefault
pub type Choice = matcher.Choice
pub type PersonalChoice = matcher.PersonalChoice
pub type Link = matcher.Link
pub type Reason = matcher.Reason
pub type Confidence = profiles.Confidence
pub type Catalogs<Message> = reports.Catalogs<Message>
pub type Source = reports.Source
pub type PersonalSource = matcher.PersonalSource

// Returns the locales of an Accept-Language header such as "da, en-GB;q=0.8", the most wanted
// first. It skips "*", entries with a weight of 0, and entries that it can't read.
pub fn parse_header_lossy(accept_language: Str) -> List<Locale> {
  header.parse_header_lossy(accept_language)
}
