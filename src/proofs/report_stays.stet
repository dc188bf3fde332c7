// Proves that an edit of other cells or hours leaves a report true, and would leave it the same.
part of report

pub proof fn report_stays(
  report: Report,
  part: Part,
  wording: PhraseTable,
  before: Grid,
  after: Grid,
) {
  require is_report_on(report, part, wording, before) and part.reads_alike(before, after)

  claim is_report_on(report, part, wording, after)

  subjects_are_alike(part, before, after)
  prove is_true_of(report, part, wording, before)
  truth_stays(report, part, wording, before, after)
  prove every source: Grid {
    if part.reads_alike(source, before) { part.reads_alike(source, after) }
  }
}

proof fn truth_stays(report: Report, part: Part, wording: PhraseTable, before: Grid, after: Grid) {
  spec one = part.subject(before)
  spec other = part.subject(after)

  require is_true_of(report, part, wording, before) and one.is_like(other)

  claim is_true_of(report, part, wording, after)

  // The prover can do without some of these, but together they show each part of `is_true_of`.
  support.weather_carries_over(one, other, wording)
  support.naming_carries_over(one, other, wording, report.said.warning else "")
  if report.figures is some(it) { support.figures_carry_over(one, other, it) }
  if report.is_complete {
    support.text_carries_over(one, other, wording, report.said, part.start)
  } else {
    support.warning_carries_over(one, other, wording, report.said.warning, part.start)
  }
}

proof fn subjects_are_alike(part: Part, one: Grid, other: Grid) {
  require part.reads_alike(one, other)

  claim part.subject(one).is_like(part.subject(other))

  prove every element in Element.all, hour in part.hours.first..=part.hours.last {
    part.subject(one).values(element, hour) == one.values(part.district, hour).of(element)
      and part.subject(other).values(element, hour) == other.values(part.district, hour).of(element)
  }
}

// So a report that was worded before an edit elsewhere is the one that would be worded after it.
pub proof fn other_cells_play_no_part(
  part: Part,
  wording: PhraseTable,
  one: Grid,
  other: Grid,
  summaries: [HourSummary],
) {
  require part.reads_alike(one, other)

  claim if report_from(part, wording, one, summaries) returns earlier
      and report_from(part, wording, other, summaries) returns later {
    earlier == later
  }

  subjects_are_alike(part, one, other)
  support.weather_carries_over(part.subject(one), part.subject(other), wording)
  hours = summaries.filter_map(if_whole)
  if hours.size == summaries.size { paragraphs_are_alike(part, wording, one, other, hours) }
}

proof fn paragraphs_are_alike(
  part: Part,
  wording: PhraseTable,
  one: Grid,
  other: Grid,
  hours: [ByElement<Summary>],
) {
  require every element: Element {
    identical(
      part.subject(one).weather(wording, element),
      part.subject(other).weather(wording, element),
    )
  }

  claim if paragraph_from(part, wording, one, hours) returns earlier
      and paragraph_from(part, wording, other, hours) returns later {
    earlier == later
  }

  topics_are_alike(part, wording, one, other, :rain, hours.map(hour => hour.of(:rain)))
  topics_are_alike(part, wording, one, other, :wind, hours.map(hour => hour.of(:wind)))
  topics_are_alike(
    part,
    wording,
    one,
    other,
    :temperature,
    hours.map(hour => hour.of(:temperature)),
  )
}

proof fn topics_are_alike(
  part: Part,
  wording: PhraseTable,
  one: Grid,
  other: Grid,
  element: Element,
  summaries: [Summary],
) {
  require identical(
    part.subject(one).weather(wording, element),
    part.subject(other).weather(wording, element),
  )

  claim if topic_from(part, wording, one, element, summaries) returns earlier
      and topic_from(part, wording, other, element, summaries) returns later {
    earlier == later
  }
}
