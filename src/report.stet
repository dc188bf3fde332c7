// Works out what's said of one part of a call. Each of its hours is summarized as it's read, and
// the summaries are then worded together.
part report_terms, proofs/report_is_true, proofs/report_stays

import ./change
import ./clock { HourOfDay }
import ./district { District }
import ./elements { ByElement, Element, by_element }
import ./figures { Figures }
import ./grid { Grid }
import ./outline { Clause }
import ./paragraph { Paragraph, Topic }
import ./phrases { PhraseTable }
import ./shape { Shape, Span }
import ./summary { Summary, Survey, survey }
import ./support { Subject }

// Hours that are worded together. A forecast has one part, and a bulletin has one for each period.
// Only those have a `start`, which is when their first hour begins.
pub data Part { district: Frozen<District>, hours: Span, start: HourOfDay? }

pub fn Part.is_inside(self, shape: Shape) -> Bool {
  shape.has_hours(@hours) and @district.is_inside(shape)
}

// A part is incomplete if one of its cells has no value at one of its hours. Then all that's said
// is its warning, if it has one. Only a bulletin's complete periods have figures.
pub data Report { said: Paragraph, is_complete: Bool, figures: Figures? = none }

pub data HourSummary { surveys: ByElement<Survey>, figures: Figures? }

pub fn summarize_hour(wording: PhraseTable, part: Part, values: grid.Values) -> HourSummary {
  surveys = by_element(element => {
    survey(wording.coverage, wording.phrases.of(element), part.district, values.of(element))
  })

  HourSummary { surveys, figures: if part.start is none { none } else { figures.of_hour(values) } }
}

pub fn report_from(
  part: Part,
  wording: PhraseTable,
  grid: Grid,
  summaries: [HourSummary],
) -> Report {
  hours = summaries.filter_map(if_whole)
  if hours.size < summaries.size {
    warning = paragraph.warn(wording, summaries.map(hour => hour.surveys), part.start)
    return Report { said: Paragraph { warning, others: [] }, is_complete: false }
  }

  Report {
    said: paragraph_from(part, wording, grid, hours),
    is_complete: true,
    figures: figures.of_period(summaries.map(hour => hour.figures)),
  }
}

fn paragraph_from(
  part: Part,
  wording: PhraseTable,
  grid: Grid,
  hours: [ByElement<Summary>],
) -> Paragraph {
  claim any topics: ByElement<Topic> {
    paragraph.word(wording, topics, part.start) returns _
      and result == paragraph.word(wording, topics, part.start)
      and paragraph.names_warnings(result.warning else "", wording, topics)
      and every element: Element {
        weather = part.subject(grid).weather(wording, element)
        if weather.is_summed_up_by(hours.map(hour => hour.of(element))) {
          weather.is_told_by(topics.of(element))
        }
      }
  }

  topics = by_element(
    element => topic_from(part, wording, grid, element, hours.map(hour => hour.of(element)))
  )
  paragraph.word(wording, topics, part.start)
}

fn topic_from(
  part: Part,
  wording: PhraseTable,
  grid: Grid,
  element: Element,
  summaries: [Summary],
) -> Topic {
  spec weather = part.subject(grid).weather(wording, element)
  claim if weather.is_summed_up_by(summaries) { weather.is_told_by(result) }

  Topic { warnings, clauses, aside } = paragraph.topic(summaries)
  marked = clauses.map(clause => {
    Clause { ..clause, is_change: change.is_due(part, wording, grid, element, summaries, clause) }
  })

  Topic { warnings, clauses: marked, aside }
}

fn if_whole(hour: HourSummary) -> ByElement<Summary>? {
  ByElement {
    rain: try hour.surveys.rain.summary(),
    wind: try hour.surveys.wind.summary(),
    temperature: try hour.surveys.temperature.summary(),
  }
}
