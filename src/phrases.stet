// The phrase table that the operator supplies, with its thresholds.
import ./elements { ByElement, Value }

pub const max_phrases = 50

// A paragraph is sent as one line, so a control character could break the protocol.
pub type Words = Text where is_printable(it), "must be 1 to 200 bytes, with no control characters"

fn is_printable(text: Str) -> Bool {
  not text.is_blank() and text.size <= 200 and not text.chars.any(it => it.is_unsafe_to_print())
}

// What to say of the values from `at_least` to `at_most`. Two phrases' ranges may overlap.
pub data Phrase {
  words: Words,
  at_least: Value = elements.min_value,
  at_most: Value = elements.max_value,
  hazardous: Bool = false,
  change: Words? = none,  // for when it's new to a place, as "clearing" is for "dry"
} where at_least <= at_most, "has at_least above at_most"

// One element's phrases, with the most notable first.
pub type Phrases = List<Phrase> where it.size <= max_phrases, "has more than 50 phrases"

// A position in Phrases.
pub type PhraseId = u8 where it < max_phrases

pub type Percent = Int where 1 <= it <= 100

// The share of an area's cells that a phrase needs.
pub data Coverage {
  widespread: Percent,  // to be said of the whole area
  scattered: Percent,   // to be said at all, unless it's hazardous
} where scattered <= widespread, "has scattered above widespread"

// The words that go around the phrases.
pub data Links {
  north: Words = "in the north",
  south: Words = "in the south",
  east: Words = "in the east",
  west: Words = "in the west",
  scattered: Words = "in places",
  widespread: Words = "widespread",
  at_first: Words = "at first",
  later: Words = "later",
  for_a_time: Words = "for a time",
  at_times: Words = "at times",
  warning: Words = "warning:",
  extent_unknown: Words = "extent unknown",  // after a hazard whose element lacks a value
  nothing: Words = "nothing to report",      // the whole paragraph, if no phrase fits

  // These are only for bulletins.
  time_from: Words = "from",
  time_to: Words = "to",
  time_until: Words = "until",
  time_and: Words = "and",
  high: Words = "high",
  low: Words = "low",
  top_wind: Words = "wind up to",
  rain_chance: Words = "chance of rain up to",
  incomplete: Words = "forecast incomplete",
  temperature_unit: Words? = none,  // A unit follows its figure directly, with no space added.
  wind_unit: Words? = none,
}

pub data PhraseTable { coverage: Coverage, phrases: ByElement<Phrases>, links: Links = Links {} }
