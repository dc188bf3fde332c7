// Proves that a report is true of the grid that its hours were read from.
part of report

pub proof fn report_is_on_its_part(
  report: Report,
  part: Part,
  summaries: [HourSummary],
  wording: PhraseTable,
  grid: Grid,
) {
  require are_read_from(summaries, part, wording, grid) and summaries.size == part.hours.size()
  require report_from(part, wording, grid, summaries) returns _
  require report == report_from(part, wording, grid, summaries)

  claim is_report_on(report, part, wording, grid)

  subject = part.subject(grid)
  prove every at, summary in summaries {
    sums_up(summary, wording, subject, part.hours.first + at)
      and has_figures_of(summary, part, grid, part.hours.first + at)
  } by {
    hour_is_summed_up(summary, wording, part, grid, part.hours.first + at)
  }

  report_is_true(report, part, summaries, wording, grid)
  prove part.reads_alike(grid, grid) and comes_from(report, part, wording, grid)
}

spec fn sums_up(summary: HourSummary, wording: PhraseTable, subject: Subject, hour: Int) -> Bool {
  every element: Element {
    subject.is_surveyed_by(summary.surveys.of(element), wording, element, hour)
  }
}

spec fn has_figures_of(summary: HourSummary, part: Part, grid: Grid, hour: Int) -> Bool {
  subject = part.subject(grid)
  (summary.figures is none)
      == (part.start is none or any element: Element { subject.values(element, hour).has(none) })
    and if summary.figures is some(found) {
      every element: Element {
        support.are_extremes(found.of(element), subject.values(element, hour))
      }
    }
}

proof fn hour_is_summed_up(
  summary: HourSummary,
  wording: PhraseTable,
  part: Part,
  grid: Grid,
  hour: Size,
) {
  spec subject = part.subject(grid)

  require hour < subject.grid.shape.hours and subject.district.is_inside(subject.grid.shape)
  require is_summary_of(summary, wording, part, grid.values(part.district, hour))

  claim sums_up(summary, wording, subject, hour)
  claim has_figures_of(summary, part, grid, hour)

  values = subject.grid.values(subject.district, hour)
  district.has_a_cell(subject.district)
  prove every element: Element { values.of(element) == subject.values(element, hour) }
  prove every element: Element {
    if subject.district.readings(values.of(element)) is some(readings) {
      readings == subject.readings(element, hour)
    }
  }
}

proof fn report_is_true(
  report: Report,
  part: Part,
  summaries: [HourSummary],
  wording: PhraseTable,
  grid: Grid,
) {
  spec subject = part.subject(grid)

  require summaries.size == subject.hours.size()
  require every at, summary in summaries {
    sums_up(summary, wording, subject, subject.hours.first + at)
      and has_figures_of(summary, part, grid, subject.hours.first + at)
  }

  require report_from(part, wording, grid, summaries) returns _
  require report == report_from(part, wording, grid, summaries)

  claim is_true_of(report, part, wording, grid)

  support.gap_is_a_lack(subject)
  prove every at, summary in summaries {
    (if_whole(summary) is none)
      == any element: Element { subject.values(element, subject.hours.first + at).has(none) }
  }

  prove subject.has_gap() == any summary in summaries { if_whole(summary) is none }
  said = report.said
  if not report.is_complete {
    support.warning_is_true(
      subject,
      wording,
      summaries.map(hour => hour.surveys),
      said.warning,
      part.start,
    )
  } else {
    figures_are_true(report.figures, part, summaries, grid)
    hours = summaries.filter_map(if_whole)
    prove hours.size == summaries.size
      and every at, hour in hours { if_whole(summaries[at]) == hour }
    prove every element: Element {
      subject.weather(wording, element).is_summed_up_by(hours.map(hour => hour.of(element)))
    }

    prove subject.supports_text(wording, said, part.start)
    prove every topics: ByElement<Topic> {
      if paragraph.names_warnings(said.warning else "", wording, topics)
          and every element: Element {
            subject.weather(wording, element).bears_out(topics.of(element))
          } {
        subject.has_hazards_named(wording, said.warning else "")
      }
    } by {
      support.hazards_are_named(subject, wording, topics, said.warning else "")
    }
  }
}

proof fn figures_are_true(found: Figures?, part: Part, summaries: [HourSummary], grid: Grid) {
  spec subject = part.subject(grid)

  require summaries.size == part.hours.size() and not subject.has_gap()
  require every at, summary in summaries {
    has_figures_of(summary, part, grid, part.hours.first + at)
  }

  require found == figures.of_period(summaries.map(hour => hour.figures))

  claim (found is none) == (part.start is none)
  claim if found is some(it) { subject.has_figures(it) }

  support.gap_is_a_lack(subject)
  hourly = summaries.map(hour => hour.figures)
  prove every at in 0..summaries.size { (hourly[at] is none) == (part.start is none) }
  prove (hourly[0] is none) == (part.start is none)
  prove every hour in part.hours.first..=part.hours.last {
    has_figures_of(summaries[hour - part.hours.first], part, grid, hour)
      and hourly[hour - part.hours.first] == summaries[hour - part.hours.first].figures
  }
}
