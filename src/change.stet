// Decides which clauses get change words, such as "clearing" in place of "dry". Only the hour
// before a clause's first is looked at.
import ./elements { Element }
import ./grid { Grid }
import ./outline { Clause }
import ./phrases { PhraseTable }
import ./report { Part }
import ./summary { Mention, Summary, is_covering }

// They're due if the clause takes over from another phrase, and its own is new to its place.
// `summaries` are the element's, for each of the part's hours.
pub fn is_due(
  part: Part,
  wording: PhraseTable,
  grid: Grid,
  element: Element,
  summaries: [Summary],
  clause: Clause,
) -> Bool {
  follows_another(clause, summaries) and not is_old_news(part, wording, grid, element, clause)
}

// Whether another phrase described the hour before.
pub fn follows_another(clause: Clause, summaries: [Summary]) -> Bool {
  claim result == takes_over(clause, summaries.map(summary => summary.headline))

  first = clause.first_hour()
  first > 0
    and summaries[first - 1].headline is some(previous)
    and previous.phrase != clause.mention.phrase
}

spec fn takes_over(clause: Clause, mentions: [Mention?]) -> Bool {
  clause.hours.find(true) is some(first)
    and mentions.get(first - 1) is some(some(previous))
    and previous.phrase != clause.mention.phrase
}

// Whether the clause's change words would be said of a place that its phrase already covered. The
// hour before is read again, since keeping every phrase's coverage would double a call's memory.
fn is_old_news(
  part: Part,
  wording: PhraseTable,
  grid: Grid,
  element: Element,
  clause: Clause,
) -> Bool {
  require part.is_inside(grid.shape) and 0 < clause.first_hour() < part.hours.size()

  spec weather = part.subject(grid).weather(wording, element)
  claim result == weather.announces_old_news(Clause { ..clause, is_change: true })

  Mention { phrase: id, place } = clause.mention
  phrase = wording.phrases.of(element)[id]
  if phrase.change is none { return false }
  values = grid.values(part.district, part.hours.first + clause.first_hour() - 1)
  readings = part.district.readings(values.of(element)) else panic("the part has all its values")
  is_covering(wording.coverage, phrase, place, readings)
}
