import ./change { follows_another }
import ./phrases { Coverage, Phrase, PhraseId }
import ./summary { Mention }

const english = PhraseTable {
  coverage: Coverage { widespread: 80, scattered: 20 },
  phrases: ByElement {
    rain: [
      Phrase { words: "showers", at_least: 30 },
      Phrase { words: "dry", at_most: 29, change: "clearing" },
    ],
    wind: [Phrase { words: "gales", at_least: 62, hazardous: true }, Phrase { words: "breezy" }],
    temperature: [Phrase { words: "ice", at_most: 0, hazardous: true }, Phrase { words: "mild" }],
  },
}

const blank = Summary { headline: none, most_notable: none, hazards: [] }

fn mostly(phrase: PhraseId, place: Place = :widespread) -> Summary {
  Summary { headline: Mention { phrase, place }, most_notable: none, hazards: [] }
}

fn Summary.with_hazard(self, place: Place) -> Summary {
  Summary { ..self, hazards: [Mention { phrase: 0, place }] }
}

fn hour(
  rain: Summary = blank,
  wind: Summary = blank,
  temperature: Summary = blank,
) -> ByElement<Summary> {
  ByElement { rain, wind, temperature }
}

// There's no grid here, so a phrase that takes over is always new to its place.
fn topic_with_changes(summaries: [Summary]) -> Topic {
  var chosen = topic(summaries)
  for edit clause in chosen.clauses { clause.is_change = follows_another(clause, summaries) }
  chosen
}

fn compose(wording: PhraseTable, hours: [ByElement<Summary>], start: HourOfDay? = none) -> Text {
  topics = by_element(element => topic_with_changes(hours.map(hour => hour.of(element))))
  word(wording, topics, start).text()
}

test "showers in the north clear later, as in SPEC.md" {
  expect compose(english, [hour(mostly(0, :north)), hour(mostly(1))])
    == "Showers in the north, clearing later."
}

test "an opening spell says 'at first' if it's short, or if nothing follows it" {
  dry = hour(mostly(1))
  showers = hour(mostly(0, :east))
  expect compose(english, [dry, showers, showers]) == "Dry at first, showers in the east later."
  expect compose(english, [dry, dry, hour()]) == "Dry at first."
}

test "change words are only for a phrase that takes over from another" {
  patchy = hour(mostly(1, :scattered))
  expect compose(english, [patchy, patchy]) == "Dry in places."
  expect compose(english, [hour(), patchy]) == "Dry in places later."
  expect compose(english, [patchy, hour(mostly(1))]) == "Dry in places, dry later."
  expect compose(english, [hour(mostly(0)), patchy]) == "Showers, clearing in places later."
}

test "a paragraph has room for all the warnings that a table can give" {
  hazards = by_element(element => {
    List.filled_by(50, at => Phrase { words: "{element.name}-{at}", hazardous: true })
  })

  all = Summary {
    headline: none,
    most_notable: none,
    hazards: List.filled_by(50, at => Mention { phrase: u8(at), place: :widespread }),
  }

  words = (hazards.rain + hazards.wind + hazards.temperature).map(phrase => phrase.words)
  expect compose(PhraseTable { ..english, phrases: by_element(it => hazards.of(it)) }, [
    hour(all, all, all),
  ]) == "Warning: {words.join("; ")}."
}

test "warnings come first, and then each element" {
  hours = [
    hour(mostly(1), mostly(1).with_hazard(:west), mostly(1)),
    hour(mostly(1), mostly(0).with_hazard(:widespread), mostly(1)),
    hour(mostly(1), mostly(1), mostly(1).with_hazard(:south)),
  ]

  expect compose(english, hours)
    == "Warning: gales in places at first, widespread for a time; ice in the south later. Dry. "
      + "Breezy at first, gales for a time, breezy later. Mild."
}

test "clock times are for both parts of a warning, and not for the other sentences" {
  hours = [
    hour(wind: mostly(1).with_hazard(:west)),
    hour(wind: mostly(0).with_hazard(:widespread)),
    hour(wind: mostly(1)),
  ]

  expect compose(english, hours, start: 6)
    == "Warning: gales in places until 08:00, widespread from 07:00 to 08:00. "
      + "Breezy at first, gales for a time, breezy later."
}

// The warning is of two hours and the sentence would be of one, but both are "at first".
test "clock times don't change which sentences are left out" {
  hours = [mostly(0, :north), blank].map(it => hour(wind: it.with_hazard(:north))) + [hour()]
  expect compose(english, hours) == "Warning: gales in the north at first."
  expect compose(english, hours, start: 6) == "Warning: gales in the north until 08:00."
}

test "a sentence doesn't just repeat a warning" {
  expect compose(english, [hour(wind: mostly(0).with_hazard(:widespread))]) == "Warning: gales."
}

test "a sentence doesn't repeat two warnings in turn, unless it has change words" {
  hours = [0, 1].map(phrase => {
    mention = Mention { phrase: u8(phrase), place: :widespread }
    hour(temperature: Summary { headline: mention, most_notable: none, hazards: [mention] })
  })

  var wording = english
  wording.phrases.temperature[1] = Phrase { words: "heat", at_least: 38, hazardous: true }
  expect compose(wording, hours) == "Warning: ice at first; heat later."

  wording.phrases.temperature[1].change = "turning hot"
  expect compose(wording, hours) == "Warning: ice at first; heat later. Ice, turning hot later."
}

test "a sentence is kept if its place or timing differs from the warning's" {
  expect compose(english, [hour(wind: mostly(0, :north).with_hazard(:scattered))])
    == "Warning: gales in places. Gales in the north."

  hours = [mostly(0, :north), blank].map(it => hour(wind: it.with_hazard(:north)))
  expect compose(english, hours) == "Warning: gales in the north. Gales in the north at first."
}

test "an aside takes the place of a sentence that's left out, and has no change words" {
  var wording = english
  wording.phrases.wind = [
    Phrase { words: "squalls", change: "turning squally" },
    Phrase { words: "gales", hazardous: true },
  ]

  gales = Mention { phrase: 1, place: :widespread }
  hours = [gales, Mention { phrase: 0, place: :west }].map(most_notable => {
    hour(mostly(1), Summary { headline: gales, most_notable, hazards: [gales] }, mostly(1))
  })

  expect compose(wording, hours, start: each(none, 6))
    == "Warning: gales. Dry. Squalls in the west later. Mild."
}

test "the table can replace the linking words" {
  expect compose(english, [hour()]) == "Nothing to report."
  french = PhraseTable { ..english, links: Links { nothing: "état inconnu" } }
  expect compose(french, [hour()]) == "État inconnu."
}

// This tries every run of six hours of these four kinds.
test "a phrase with no timing holds to the last hour, unless something comes later" {
  kinds = [mostly(0), mostly(0, :north), mostly(1), blank]
  for day in 0..kinds.size.pow(6) {
    winds = List.filled_by(6, at => kinds[day / kinds.size.pow(at) % kinds.size])
    text = compose(english, winds.map(wind => hour(wind: wind)))
    for at, words in ["Gales", "Gales in the north", "Breezy"] {
      if text.starts_with("{words},") and not text.ends_with(" later.") or text == "{words}." {
        expect winds.all(wind => wind == kinds[at])
      }
    }
  }
}
