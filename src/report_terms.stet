// What makes a report true of the grid. The claims on a call's answer are stated in these terms.
part of report

pub spec fn Part.subject(self, grid: Grid) -> Subject {
  Subject { grid, district: @district.value, hours: @hours }
}

pub spec fn is_report_on(report: Report, part: Part, wording: PhraseTable, grid: Grid) -> Bool {
  opaque
  is_true_of(report, part, wording, grid) and any source: Grid {
    part.reads_alike(source, grid) and comes_from(report, part, wording, source)
  }
}

// The grids differ at most in cells or hours that aren't the part's. `other_cells_play_no_part`
// shows that they then give the same report.
pub spec fn Part.reads_alike(self, one: Grid, other: Grid) -> Bool {
  @is_inside(one.shape) and one.shape == other.shape and every hour in @hours.first..=@hours.last {
    identical(one.values(@district, hour), other.values(@district, hour))
  }
}

// The report is the one that reading every hour from this grid gives.
spec fn comes_from(report: Report, part: Part, wording: PhraseTable, grid: Grid) -> Bool {
  Part { district, hours, .. } = part
  part.is_inside(grid.shape)
    and report == report_from(
      part,
      wording,
      grid,
      range_list(0, hours.size())
        .map(at => summarize_hour(wording, part, grid.values(district, hours.first + at))),
    )
}

// What the report has to be for these cells, without regard to how it's worked out.
spec fn is_true_of(report: Report, part: Part, wording: PhraseTable, grid: Grid) -> Bool {
  subject = part.subject(grid)
  Report { said, is_complete, figures: found } = report
  is_complete == (not subject.has_gap())
    and subject.has_hazards_named(wording, said.warning else "")
    and (found is not none) == (is_complete and part.start is not none)
    and (if found is some(it) { subject.has_figures(it) })
    and if is_complete {
      subject.supports_text(wording, said, part.start)
    } else {
      said.others.is_empty() and subject.supports_warning_text(wording, said.warning, part.start)
    }
}

pub spec fn are_read_from(
  summaries: [HourSummary],
  part: Part,
  wording: PhraseTable,
  grid: Grid,
) -> Bool {
  part.is_inside(grid.shape)
    and summaries.size <= part.hours.size()
    and every at, hour in summaries {
      is_summary_of(hour, wording, part, grid.values(part.district, part.hours.first + at))
    }
}

spec fn is_summary_of(
  summary: HourSummary,
  wording: PhraseTable,
  part: Part,
  values: grid.Values,
) -> Bool {
  summarize_hour(wording, part, values) returns _
    and summary == summarize_hour(wording, part, values)
}
