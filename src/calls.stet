// One connection's unfinished calls. A call asks for one district's paragraph or bulletin, and is
// worked on an hour at a time, in turn with the others, so a short one doesn't wait for a long one.
import ./bulletin { Bulletin }
import ./clock { HourOfDay }
import ./district { District }
import ./elements { ByElement, Element, by_element }
import ./figures { Figures }
import ./grid { Comparison, Grid }
import ./message { MaxLength }
import ./outline { Clause }
import ./paragraph { Paragraph, Topic }
import ./phrases { PhraseTable }
import ./refusal { Refusal }
import ./setup { Name }
import ./shape { Shape, Span }
import ./summary { Mention, Summary, Survey, is_covering, survey }
import ./support { Subject }

// These bound a connection's memory, and the time that it takes to check its calls after an edit.
const max_calls = 2 * setup.max_districts
const max_cell_hours = 10 * shape.max_cell_hours

pub type Product = forecast(hours: Span) | bulletin(Frozen<Bulletin>)

pub data Call {
  request: Name,
  district: Frozen<District>,
  product: Product,
  max_length: MaxLength? = none,
}

// Hours that are worded together. A forecast has one part, and a bulletin has one for each period.
// Only those have a `start`, which is when their first hour begins.
data Part { district: Frozen<District>, hours: Span, start: HourOfDay? }

fn Call.part_count(self) -> Size {
  match @product {
    :forecast(_) => 1
    :bulletin(it) => it.periods.size
  }
}

fn Call.part(self, at: Size) -> Part {
  require at < @part_count()

  // The claims on answers are stated of these parts, so they have to be the ones asked for.
  claim identical(result.district, @district)
  claim match @product {
    :forecast(hours) => @part_count() == 1 and result.hours == hours and result.start is none
    :bulletin(it) => {
      @part_count() == it.periods.size
        and result.hours == it.periods[at].hours
        and result.start is some(start)
        and start == (it.clock + result.hours.first) % 24
    }
  }

  match @product {
    :forecast(hours) => Part { district: @district, hours, start: none }
    :bulletin(it) => {
      hours = it.periods[at].hours
      Part { district: @district, hours, start: clock.hours_after(it.clock, hours.first) }
    }
  }
}

fn Call.spans(self) -> List<Span> { List.filled_by(@part_count(), at => @part(at).hours) }

fn Call.is_inside(self, shape: Shape) -> Bool {
  @spans().all(hours => shape.has_hours(hours)) and @district.is_inside(shape)
}

fn Call.cell_hours(self) -> Int { @district.cell_count * @spans().sum(hours => hours.size()) }

fn Part.is_inside(self, shape: Shape) -> Bool {
  shape.has_hours(@hours) and @district.is_inside(shape)
}

spec fn Part.subject(self, grid: Grid) -> Subject {
  Subject { grid, district: @district.value, hours: @hours }
}

// There's a report for each of the call's parts.
pub data Answer { call: Call, reports: List<Report> }

// A part is incomplete if one of its cells has no value at one of its hours. Only a bulletin's
// paragraphs have figures.
pub type Report = paragraph(said: Paragraph, figures: Figures?) | incomplete(warning: Text?)

// The sentence that names all of the part's hazards, or "" if it has none.
pub spec fn Report.warning(self) -> Text {
  match self {
    :paragraph(said, _) => said.warning else ""
    :incomplete(warning) => warning else ""
  }
}

data HourSummary { surveys: ByElement<Survey>, figures: Figures? }

// `reports` has the parts that are finished, and `summaries` has the hours that have been read of
// the next. Wording a part rereads some hours, so leaving them all to the end would make that turn
// a long one.
type Progress { call: Call, reports: List<Report> = [], summaries: List<HourSummary> = [] }

pub type Calls {
  pub readonly wording: Frozen<PhraseTable>,
  pub readonly grid: Grid,  // the snapshot that every summary agrees with
  unfinished: Deque<Progress> = Deque(),
}
  claim every progress in @unfinished { is_current(progress, @wording, @grid) }

spec fn is_current(progress: Progress, wording: PhraseTable, grid: Grid) -> Bool {
  Progress { call, reports, summaries } = progress
  call.is_inside(grid.shape)
    and reports.size < call.part_count()
    and (every at, report in reports { is_report_on(report, call.part(at), wording, grid) })
    and summaries.size < call.part(reports.size).hours.size()
    and are_read_from(summaries, call.part(reports.size), wording, grid)
}

spec fn are_read_from(
  summaries: [HourSummary],
  part: Part,
  wording: PhraseTable,
  grid: Grid,
) -> Bool {
  part.is_inside(grid.shape)
    and summaries.size <= part.hours.size()
    and every at, hour in summaries {
      is_summary_of(hour, wording, part, grid.values(part.district, part.hours.first + at))
    }
}

spec fn is_summary_of(
  summary: HourSummary,
  wording: PhraseTable,
  part: Part,
  values: grid.Values,
) -> Bool {
  summarize_hour(wording, part, values) returns _
    and summary == summarize_hour(wording, part, values)
}

// Each of the call's parts has its report, and they're all about this one grid.
spec fn is_answer_for(answer: Answer, wording: PhraseTable, grid: Grid) -> Bool {
  answer.reports.size == answer.call.part_count() and every at, report in answer.reports {
    is_report_on(report, answer.call.part(at), wording, grid)
  }
}

spec fn is_report_on(report: Report, part: Part, wording: PhraseTable, grid: Grid) -> Bool {
  opaque
  is_true_of(report, part, wording, grid) and any source: Grid {
    part.reads_alike(source, grid) and comes_from(report, part, wording, source)
  }
}

// The grids differ at most in cells or hours that aren't the part's. `other_cells_play_no_part`
// shows that they then give the same report.
spec fn Part.reads_alike(self, one: Grid, other: Grid) -> Bool {
  @is_inside(one.shape) and one.shape == other.shape and every hour in @hours.first..=@hours.last {
    identical(one.values(@district, hour), other.values(@district, hour))
  }
}

// The report is the one that reading every hour from this grid gives.
spec fn comes_from(report: Report, part: Part, wording: PhraseTable, grid: Grid) -> Bool {
  Part { district, hours, .. } = part
  part.is_inside(grid.shape)
    and report == report_from(
      part,
      wording,
      grid,
      range_list(0, hours.size())
        .map(at => summarize_hour(wording, part, grid.values(district, hours.first + at))),
    )
}

// What the report has to be for these cells, without regard to how it's worked out.
spec fn is_true_of(report: Report, part: Part, wording: PhraseTable, grid: Grid) -> Bool {
  subject = part.subject(grid)
  match report {
    :paragraph(said, found) => {
      not subject.has_gap()
        and (found is none) == (part.start is none)
        and (if found is some(it) { subject.has_figures(it) })
        and subject.supports_text(wording, said, part.start)
        and subject.has_hazards_named(wording, said.warning else "")
    }
    :incomplete(warning) => {
      subject.has_gap()
        and subject.supports_warning_text(wording, warning, part.start)
        and subject.has_hazards_named(wording, warning else "")
    }
  }
}

spec fn Calls.times_waiting(self, call: Call) -> Int { @unfinished.count(it => it.call == call) }

pub fn Calls.new(wording: Frozen<PhraseTable>, grid: Grid) -> Calls { Calls { wording, grid } }

pub fn Calls.is_empty(self) -> Bool { @unfinished.is_empty() }

// Accepts all the calls, or none of them.
pub fn Calls.add(edit self, calls: [Call]) {
  claim if fails { identical(self, old self) }
  claim if succeeds {
    every call: Call {
      @times_waiting(call) == (old self).times_waiting(call) + calls.count(it => it == call)
    }
  }

  if not calls.all(call => call.is_inside(@grid.shape)) { fail Refusal.outside_grid }
  var cell_hours = calls.sum(call => call.cell_hours())
  for progress in @unfinished { cell_hours += progress.call.cell_hours() }
  if @unfinished.size + calls.size > max_calls or cell_hours > max_cell_hours {
    fail Refusal.too_many_calls
  }

  for call in calls { @unfinished.push_back(Progress { call }) }
}

// Moves to the comparison's newer grid. The calls whose values have changed start again, and are
// returned. The others keep their progress.
pub fn Calls.catch_up(edit self, edit comparison: Comparison) -> List<Call> {
  require comparison.before == @grid

  claim @grid == old comparison.after and @unfinished.size == (old @unfinished).size
  claim every at, was in old @unfinished {
    @unfinished[at]
      == if has_changed(was.call, old @grid, @grid) { Progress { call: was.call } } else { was }
  }

  claim every call: Call {
    result.has(call)
      == any was in old @unfinished { was.call == call and has_changed(call, old @grid, @grid) }
  }

  latest = comparison.after
  var restarted = List<Call>()
  for at in 0..@unfinished.size {
    invariant every done in 0..at { is_current(@unfinished[done], @wording, latest) }
    invariant every done in 0..at {
      was = (old @unfinished)[done]
      @unfinished[done]
        == if has_changed(was.call, @grid, latest) { Progress { call: was.call } } else { was }
    }

    invariant every left in at..@unfinished.size {
      identical(@unfinished[left], (old @unfinished)[left])
    }

    invariant every it: Call {
      restarted.has(it) == any done in 0..at {
        (old @unfinished)[done].call == it and has_changed(it, @grid, latest)
      }
    }

    call = @unfinished[at].call
    if call.is_touched_in(edit comparison) {
      restarted.push(call)
      @unfinished[at] = Progress { call }
    } else {
      proof stays_current(@unfinished[at], @wording, @grid, latest)
    }
  }

  @grid = latest
  restarted
}

// Reads one more hour for each call, but stops once it has read `cell_budget` cells. The next turn
// goes on from there. Returns the answers of the calls that finished. The few hours that are read
// again to word their changes aren't counted.
pub fn Calls.take_turn(edit self, cell_budget: Int) -> List<Answer> {
  claim @grid == old @grid and @wording == old @wording
  claim every answer in result { is_answer_for(answer, @wording, @grid) }
  claim every call: Call {
    (old self).times_waiting(call) == @times_waiting(call) + result.count(it => it.call == call)
  }

  var answers = List<Answer>(), cells_read = 0
  for _ in 0..@unfinished.size {
    if cells_read >= cell_budget { break }
    cells_read += @unfinished[0].call.district.cell_count
    if @step() is some(answer) { answers.push(answer) }
  }

  answers
}

// Reads an hour for the call that's first in line, and then answers it or sends it to the back.
fn Calls.step(edit self) -> Answer? {
  claim identical(@grid, old @grid) and identical(@wording, old @wording)
  claim if result is some(answer) { is_answer_for(answer, @wording, @grid) }
  claim every call: Call {
    (old self).times_waiting(call)
      == @times_waiting(call) + if result?.call == call { 1 } else { 0 }
  }

  var progress = try @unfinished.pop_front()
  progress.read_hour(@wording, @grid)
  if progress.reports.size < progress.call.part_count() {
    @unfinished.push_back(progress)
    return none
  }

  Answer { call: progress.call, reports: progress.reports }
}

// Reads the next hour, and words its part if that was the part's last.
fn Progress.read_hour(edit self, wording: PhraseTable, grid: Grid) {
  proved require is_current(self, wording, grid)

  claim identical(@call, old @call)
  claim if @reports.size < @call.part_count() {
    is_current(self, wording, grid)
  } else {
    is_answer_for(Answer { call: @call, reports: @reports }, wording, grid)
  }

  part = @call.part(@reports.size)
  hour = part.hours.first + @summaries.size
  @summaries.push(summarize_hour(wording, part, grid.values(part.district, hour)))
  if hour < part.hours.last { return }

  spec subject = part.subject(grid)
  prove every at, summary in @summaries {
    sums_up(summary, wording, subject, part.hours.first + at)
      and has_figures_of(summary, part, grid, part.hours.first + at)
  } by {
    hour_is_summed_up(summary, wording, part, grid, part.hours.first + at)
  }

  report = report_from(part, wording, grid, @summaries)
  proof report_is_true(report, part, @summaries, wording, grid)
  prove part.reads_alike(grid, grid) and comes_from(report, part, wording, grid)
  prove is_report_on(report, part, wording, grid)
  @reports.push(report)
  @summaries.clear()
}

// ## Wording a part

fn summarize_hour(wording: PhraseTable, part: Part, values: grid.Values) -> HourSummary {
  surveys = by_element(element => {
    survey(wording.coverage, wording.phrases.of(element), part.district, values.of(element))
  })

  HourSummary { surveys, figures: if part.start is none { none } else { figures.of_hour(values) } }
}

fn report_from(part: Part, wording: PhraseTable, grid: Grid, summaries: [HourSummary]) -> Report {
  hours = summaries.filter_map(if_whole)
  if hours.size < summaries.size {
    return :incomplete(paragraph.warn(wording, summaries.map(hour => hour.surveys), part.start))
  }

  said = paragraph_from(part, wording, grid, hours)
  :paragraph(said, figures.of_period(summaries.map(hour => hour.figures)))
}

fn paragraph_from(
  part: Part,
  wording: PhraseTable,
  grid: Grid,
  hours: [ByElement<Summary>],
) -> Paragraph {
  claim any topics: ByElement<Topic> {
    paragraph.word(wording, topics, part.start) returns _
      and result == paragraph.word(wording, topics, part.start)
      and paragraph.names_warnings(result.warning else "", wording, topics)
      and every element: Element {
        weather = part.subject(grid).weather(wording, element)
        if weather.is_summed_up_by(hours.map(hour => hour.of(element))) {
          weather.is_told_by(topics.of(element))
        }
      }
  }

  topics = by_element(
    element => topic_from(part, wording, grid, element, hours.map(hour => hour.of(element)))
  )
  paragraph.word(wording, topics, part.start)
}

fn topic_from(
  part: Part,
  wording: PhraseTable,
  grid: Grid,
  element: Element,
  summaries: [Summary],
) -> Topic {
  spec weather = part.subject(grid).weather(wording, element)
  claim if weather.is_summed_up_by(summaries) { weather.is_told_by(result) }

  Topic { warnings, clauses, aside } = paragraph.topic(summaries)
  checked = clauses.map(clause => {
    is_change = clause.is_change and not is_old_news(part, wording, grid, element, clause)
    Clause { ..clause, is_change }
  })

  Topic { warnings, clauses: checked, aside }
}

// Whether the clause's change words would be said of a place that its phrase already covered. The
// hour before is read again, since keeping every phrase's coverage would double a call's memory.
fn is_old_news(
  part: Part,
  wording: PhraseTable,
  grid: Grid,
  element: Element,
  clause: Clause,
) -> Bool {
  require part.is_inside(grid.shape)
    and clause.is_change
    and 0 < clause.first_hour() < part.hours.size()

  claim result == part.subject(grid).weather(wording, element).announces_old_news(clause)

  Mention { phrase: id, place } = clause.mention
  phrase = wording.phrases.of(element)[id]
  if phrase.change is none { return false }
  values = grid.values(part.district, part.hours.first + clause.first_hour() - 1)
  readings = part.district.readings(values.of(element)) else panic("the part has all its values")
  is_covering(wording.coverage, phrase, place, readings)
}

fn if_whole(hour: HourSummary) -> ByElement<Summary>? {
  ByElement {
    rain: try hour.surveys.rain.summary(),
    wind: try hour.surveys.wind.summary(),
    temperature: try hour.surveys.temperature.summary(),
  }
}

// ## After an edit

fn Call.is_touched_in(self, edit comparison: Comparison) -> Bool {
  proved require @is_inside(comparison.before.shape)

  claim identical(comparison.before, old comparison.before)
  claim identical(comparison.after, old comparison.after)
  claim result == has_changed(self, comparison.before, comparison.after)

  prove every at, hours in @spans() {
    grid.differ_during(comparison.before, comparison.after, @district, hours)
      == @part(at).has_changed(comparison.before, comparison.after)
  } by {
    grid.runs_differ(comparison.before, comparison.after, @district, hours)
  }

  comparison.touches(@district, @spans())
}

// What a call has read is still right for a grid in which none of its cells has changed.
proof fn stays_current(progress: Progress, wording: PhraseTable, before: Grid, after: Grid) {
  require is_current(progress, wording, before) and before.shape == after.shape
  require not has_changed(progress.call, before, after)

  claim is_current(progress, wording, after)

  Progress { call, reports, .. } = progress
  prove every at in 0..call.part_count() { call.part(at).reads_alike(before, after) } by {
    unchanged_reads_alike(call.part(at), before, after)
  }

  prove every at, report in reports { is_report_on(report, call.part(at), wording, after) } by {
    report_stays(report, call.part(at), wording, before, after)
  }
}

proof fn unchanged_reads_alike(part: Part, before: Grid, after: Grid) {
  require before.shape == after.shape and part.is_inside(before.shape)
  require not part.has_changed(before, after)

  claim part.reads_alike(before, after)

  prove every hour in part.hours.first..=part.hours.last {
    identical(before.values(part.district, hour), after.values(part.district, hour))
  } by {
    grid.reads_the_same(before, after, part.district, hour)
  }
}

proof fn report_stays(report: Report, part: Part, wording: PhraseTable, before: Grid, after: Grid) {
  require is_report_on(report, part, wording, before) and part.reads_alike(before, after)

  claim is_report_on(report, part, wording, after)

  subjects_are_alike(part, before, after)
  prove is_true_of(report, part, wording, before)
  truth_stays(report, part, wording, before, after)
  prove every source: Grid {
    if part.reads_alike(source, before) { part.reads_alike(source, after) }
  }
}

proof fn truth_stays(report: Report, part: Part, wording: PhraseTable, before: Grid, after: Grid) {
  spec one = part.subject(before)
  spec other = part.subject(after)

  require is_true_of(report, part, wording, before) and one.is_like(other)

  claim is_true_of(report, part, wording, after)

  // The prover can do without two of these, but together they show each part of `is_true_of`.
  support.weather_carries_over(one, other, wording)
  match report {
    :paragraph(said, found) => {
      support.text_carries_over(one, other, wording, said, part.start)
      support.naming_carries_over(one, other, wording, said.warning else "")
      if found is some(it) { support.figures_carry_over(one, other, it) }
    }
    :incomplete(warning) => {
      support.warning_carries_over(one, other, wording, warning, part.start)
      support.naming_carries_over(one, other, wording, warning else "")
    }
  }
}

proof fn subjects_are_alike(part: Part, one: Grid, other: Grid) {
  require part.reads_alike(one, other)

  claim part.subject(one).is_like(part.subject(other))

  prove every element in Element.all, hour in part.hours.first..=part.hours.last {
    part.subject(one).values(element, hour) == one.values(part.district, hour).of(element)
      and part.subject(other).values(element, hour) == other.values(part.district, hour).of(element)
  }
}

// So a report that was worded before an edit elsewhere is the one that would be worded after it.
pub proof fn other_cells_play_no_part(
  part: Part,
  wording: PhraseTable,
  one: Grid,
  other: Grid,
  summaries: [HourSummary],
) {
  require part.reads_alike(one, other)

  claim if report_from(part, wording, one, summaries) returns earlier
      and report_from(part, wording, other, summaries) returns later {
    earlier == later
  }

  subjects_are_alike(part, one, other)
  support.weather_carries_over(part.subject(one), part.subject(other), wording)
  hours = summaries.filter_map(if_whole)
  if hours.size == summaries.size { paragraphs_are_alike(part, wording, one, other, hours) }
}

proof fn paragraphs_are_alike(
  part: Part,
  wording: PhraseTable,
  one: Grid,
  other: Grid,
  hours: [ByElement<Summary>],
) {
  require every element: Element {
    identical(
      part.subject(one).weather(wording, element),
      part.subject(other).weather(wording, element),
    )
  }

  claim if paragraph_from(part, wording, one, hours) returns earlier
      and paragraph_from(part, wording, other, hours) returns later {
    earlier == later
  }

  topics_are_alike(part, wording, one, other, :rain, hours.map(hour => hour.of(:rain)))
  topics_are_alike(part, wording, one, other, :wind, hours.map(hour => hour.of(:wind)))
  topics_are_alike(
    part,
    wording,
    one,
    other,
    :temperature,
    hours.map(hour => hour.of(:temperature)),
  )
}

proof fn topics_are_alike(
  part: Part,
  wording: PhraseTable,
  one: Grid,
  other: Grid,
  element: Element,
  summaries: [Summary],
) {
  require identical(
    part.subject(one).weather(wording, element),
    part.subject(other).weather(wording, element),
  )

  claim if topic_from(part, wording, one, element, summaries) returns earlier
      and topic_from(part, wording, other, element, summaries) returns later {
    earlier == later
  }
}

spec fn has_changed(call: Call, before: Grid, after: Grid) -> Bool {
  require before.shape == after.shape and call.is_inside(before.shape)

  any at in 0..call.part_count() { call.part(at).has_changed(before, after) }
}

spec fn Part.has_changed(self, before: Grid, after: Grid) -> Bool {
  require before.shape == after.shape and @is_inside(before.shape)

  any hour in @hours.first..=@hours.last, element in Element.all, run in @district.runs {
    before.cells(element, hour, run.row, run.columns)
      != after.cells(element, hour, run.row, run.columns)
  }
}

// ## From the cells to the answer

spec fn sums_up(summary: HourSummary, wording: PhraseTable, subject: Subject, hour: Int) -> Bool {
  every element: Element {
    subject.is_surveyed_by(summary.surveys.of(element), wording, element, hour)
  }
}

spec fn has_figures_of(summary: HourSummary, part: Part, grid: Grid, hour: Int) -> Bool {
  subject = part.subject(grid)
  (summary.figures is none)
      == (part.start is none or any element: Element { subject.values(element, hour).has(none) })
    and if summary.figures is some(found) {
      every element: Element {
        support.are_extremes(found.of(element), subject.values(element, hour))
      }
    }
}

proof fn hour_is_summed_up(
  summary: HourSummary,
  wording: PhraseTable,
  part: Part,
  grid: Grid,
  hour: Size,
) {
  spec subject = part.subject(grid)

  require hour < subject.grid.shape.hours and subject.district.is_inside(subject.grid.shape)
  require is_summary_of(summary, wording, part, grid.values(part.district, hour))

  claim sums_up(summary, wording, subject, hour)
  claim has_figures_of(summary, part, grid, hour)

  values = subject.grid.values(subject.district, hour)
  district.has_a_cell(subject.district)
  prove every element: Element { values.of(element) == subject.values(element, hour) }
  prove every element: Element {
    if subject.district.readings(values.of(element)) is some(readings) {
      readings == subject.readings(element, hour)
    }
  }
}

proof fn report_is_true(
  report: Report,
  part: Part,
  summaries: [HourSummary],
  wording: PhraseTable,
  grid: Grid,
) {
  spec subject = part.subject(grid)

  require summaries.size == subject.hours.size()
  require every at, summary in summaries {
    sums_up(summary, wording, subject, subject.hours.first + at)
      and has_figures_of(summary, part, grid, subject.hours.first + at)
  }

  require report_from(part, wording, grid, summaries) returns _
  require report == report_from(part, wording, grid, summaries)

  claim is_true_of(report, part, wording, grid)

  support.gap_is_a_lack(subject)
  prove every at, summary in summaries {
    (if_whole(summary) is none)
      == any element: Element { subject.values(element, subject.hours.first + at).has(none) }
  }

  prove subject.has_gap() == any summary in summaries { if_whole(summary) is none }
  if report is :incomplete(warning) {
    support.warning_is_true(
      subject,
      wording,
      summaries.map(hour => hour.surveys),
      warning,
      part.start,
    )
  }

  if report is :paragraph(said, found) {
    figures_are_true(found, part, summaries, grid)
    hours = summaries.filter_map(if_whole)
    prove hours.size == summaries.size
      and every at, hour in hours { if_whole(summaries[at]) == hour }
    prove every element: Element {
      subject.weather(wording, element).is_summed_up_by(hours.map(hour => hour.of(element)))
    }

    prove subject.supports_text(wording, said, part.start)
    prove every topics: ByElement<Topic> {
      if paragraph.names_warnings(said.warning else "", wording, topics)
          and every element: Element {
            subject.weather(wording, element).bears_out(topics.of(element))
          } {
        subject.has_hazards_named(wording, said.warning else "")
      }
    } by {
      support.hazards_are_named(subject, wording, topics, said.warning else "")
    }
  }
}

proof fn figures_are_true(found: Figures?, part: Part, summaries: [HourSummary], grid: Grid) {
  spec subject = part.subject(grid)

  require summaries.size == part.hours.size() and not subject.has_gap()
  require every at, summary in summaries {
    has_figures_of(summary, part, grid, part.hours.first + at)
  }

  require found == figures.of_period(summaries.map(hour => hour.figures))

  claim (found is none) == (part.start is none)
  claim if found is some(it) { subject.has_figures(it) }

  support.gap_is_a_lack(subject)
  hourly = summaries.map(hour => hour.figures)
  prove every at in 0..summaries.size { (hourly[at] is none) == (part.start is none) }
  prove (hourly[0] is none) == (part.start is none)
  prove every hour in part.hours.first..=part.hours.last {
    has_figures_of(summaries[hour - part.hours.first], part, grid, hour)
      and hourly[hour - part.hours.first] == summaries[hour - part.hours.first].figures
  }
}
