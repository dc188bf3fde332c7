// One connection's unfinished calls. A call asks for one district's paragraph or bulletin, and is
// worked on an hour at a time, in turn with the others, so a short one doesn't wait for a long one.
import ./answer { Answer }
import ./bulletin { Bulletin }
import ./clock
import ./district { District }
import ./elements { Element }
import ./grid { Comparison, Grid }
import ./message { MaxLength }
import ./phrases { PhraseTable }
import ./refusal { Refusal }
import ./report {
  HourSummary, Part, Report, are_read_from, is_report_on, report_from, report_is_on_its_part,
  report_stays, summarize_hour,
}
import ./setup { Name }
import ./shape { Shape, Span }

// These bound a connection's memory, and the time that it takes to check its calls after an edit.
const max_calls = 2 * setup.max_districts
const max_cell_hours = 10 * shape.max_cell_hours

// ## A call

pub type Product = forecast(hours: Span) | bulletin(Frozen<Bulletin>)

pub data Call {
  request: Name,
  district: Frozen<District>,
  product: Product,
  max_length: MaxLength? = none,
}

fn Call.part_count(self) -> Size {
  match @product {
    :forecast(_) => 1
    :bulletin(it) => it.periods.size
  }
}

fn Call.part(self, at: Size) -> Part {
  require at < @part_count()

  // The claims on answers are stated of these parts, so they have to be the ones asked for.
  claim identical(result.district, @district)
  claim match @product {
    :forecast(hours) => @part_count() == 1 and result.hours == hours and result.start is none
    :bulletin(it) => {
      @part_count() == it.periods.size
        and result.hours == it.periods[at].hours
        and result.start is some(start)
        and start == (it.clock + result.hours.first) % 24
    }
  }

  match @product {
    :forecast(hours) => Part { district: @district, hours, start: none }
    :bulletin(it) => {
      hours = it.periods[at].hours
      Part { district: @district, hours, start: clock.hours_after(it.clock, hours.first) }
    }
  }
}

fn Call.spans(self) -> List<Span> { List.filled_by(@part_count(), at => @part(at).hours) }

fn Call.is_inside(self, shape: Shape) -> Bool {
  @spans().all(hours => shape.has_hours(hours)) and @district.is_inside(shape)
}

fn Call.cell_hours(self) -> Int { @district.cell_count * @spans().sum(hours => hours.size()) }

// How a line names the call, and the version of the grid that the line is about.
pub fn Call.label(self, version: Int) -> Text { "{@request} {@district.name} {version}" }

// ## The queue

// `reports` has the parts that are finished, and `summaries` has the hours that have been read of
// the next. Wording a part rereads some hours, so leaving them all to the end would make that turn
// a long one.
type Progress { call: Call, reports: List<Report> = [], summaries: List<HourSummary> = [] }

pub type Calls {
  pub readonly wording: Frozen<PhraseTable>,
  pub readonly grid: Grid,  // the snapshot that every summary agrees with
  unfinished: Deque<Progress> = Deque(),
}
  claim every progress in @unfinished { is_current(progress, @wording, @grid) }

spec fn is_current(progress: Progress, wording: PhraseTable, grid: Grid) -> Bool {
  Progress { call, reports, summaries } = progress
  call.is_inside(grid.shape)
    and reports.size < call.part_count()
    and (every at, report in reports { is_report_on(report, call.part(at), wording, grid) })
    and summaries.size < call.part(reports.size).hours.size()
    and are_read_from(summaries, call.part(reports.size), wording, grid)
}

// Each of the call's parts has its report, and they're all about this one grid.
spec fn is_answer_for(answer: Answer, wording: PhraseTable, grid: Grid) -> Bool {
  answer.reports.size == answer.call.part_count() and every at, report in answer.reports {
    is_report_on(report, answer.call.part(at), wording, grid)
  }
}

spec fn Calls.times_waiting(self, call: Call) -> Int { @unfinished.count(it => it.call == call) }

pub fn Calls.new(wording: Frozen<PhraseTable>, grid: Grid) -> Calls { Calls { wording, grid } }

pub fn Calls.is_empty(self) -> Bool { @unfinished.is_empty() }

// Accepts all the calls, or none of them.
pub fn Calls.add(edit self, calls: [Call]) {
  claim if fails { identical(self, old self) }
  claim if succeeds {
    every call: Call {
      @times_waiting(call) == (old self).times_waiting(call) + calls.count(it => it == call)
    }
  }

  if not calls.all(call => call.is_inside(@grid.shape)) { fail Refusal.outside_grid }
  var cell_hours = calls.sum(call => call.cell_hours())
  for progress in @unfinished { cell_hours += progress.call.cell_hours() }
  if @unfinished.size + calls.size > max_calls or cell_hours > max_cell_hours {
    fail Refusal.too_many_calls
  }

  for call in calls { @unfinished.push_back(Progress { call }) }
}

// Moves to the comparison's newer grid. The calls whose values have changed start again, and are
// returned. The others keep their progress.
pub fn Calls.switch_grid(edit self, edit comparison: Comparison) -> List<Call> {
  require comparison.before == @grid

  claim @grid == old comparison.after and @unfinished.size == (old @unfinished).size
  claim every at, was in old @unfinished {
    @unfinished[at]
      == if has_changed(was.call, old @grid, @grid) { Progress { call: was.call } } else { was }
  }

  claim every call: Call {
    result.has(call)
      == any was in old @unfinished { was.call == call and has_changed(call, old @grid, @grid) }
  }

  latest = comparison.after
  var restarted = List<Call>()
  for at in 0..@unfinished.size {
    invariant every done in 0..at { is_current(@unfinished[done], @wording, latest) }
    invariant every done in 0..at {
      was = (old @unfinished)[done]
      @unfinished[done]
        == if has_changed(was.call, @grid, latest) { Progress { call: was.call } } else { was }
    }

    invariant every left in at..@unfinished.size {
      identical(@unfinished[left], (old @unfinished)[left])
    }

    invariant every it: Call {
      restarted.has(it) == any done in 0..at {
        (old @unfinished)[done].call == it and has_changed(it, @grid, latest)
      }
    }

    call = @unfinished[at].call
    if call.is_touched_in(edit comparison) {
      restarted.push(call)
      @unfinished[at] = Progress { call }
    } else {
      proof stays_current(@unfinished[at], @wording, @grid, latest)
    }
  }

  @grid = latest
  restarted
}

// Reads one more hour for each call, but stops once it has read `cell_budget` cells. The next turn
// goes on from there. Returns the answers of the calls that finished. The few hours that are read
// again to word their changes aren't counted.
pub fn Calls.take_turn(edit self, cell_budget: Int) -> List<Answer> {
  claim @grid == old @grid and @wording == old @wording
  claim every answer in result { is_answer_for(answer, @wording, @grid) }
  claim every call: Call {
    (old self).times_waiting(call) == @times_waiting(call) + result.count(it => it.call == call)
  }

  var answers = List<Answer>(), cells_read = 0
  for _ in 0..@unfinished.size {
    if cells_read >= cell_budget { break }
    cells_read += @unfinished[0].call.district.cell_count
    if @step() is some(answer) { answers.push(answer) }
  }

  answers
}

// Reads an hour for the call that's first in line, and then answers it or sends it to the back.
fn Calls.step(edit self) -> Answer? {
  claim identical(@grid, old @grid) and identical(@wording, old @wording)
  claim if result is some(answer) { is_answer_for(answer, @wording, @grid) }
  claim every call: Call {
    (old self).times_waiting(call)
      == @times_waiting(call) + if result?.call == call { 1 } else { 0 }
  }

  var progress = try @unfinished.pop_front()
  progress.read_hour(@wording, @grid)
  if progress.reports.size < progress.call.part_count() {
    @unfinished.push_back(progress)
    return none
  }

  Answer { call: progress.call, reports: progress.reports }
}

// Reads the next hour, and words its part if that was the part's last.
fn Progress.read_hour(edit self, wording: PhraseTable, grid: Grid) {
  proved require is_current(self, wording, grid)

  claim identical(@call, old @call)
  claim if @reports.size < @call.part_count() {
    is_current(self, wording, grid)
  } else {
    is_answer_for(Answer { call: @call, reports: @reports }, wording, grid)
  }

  part = @call.part(@reports.size)
  hour = part.hours.first + @summaries.size
  @summaries.push(summarize_hour(wording, part, grid.values(part.district, hour)))
  if hour < part.hours.last { return }

  report = report_from(part, wording, grid, @summaries)
  proof report_is_on_its_part(report, part, @summaries, wording, grid)
  @reports.push(report)
  @summaries.clear()
}

// ## Which calls restart

// The rule for restarts: one of the district's values has changed, in one of the call's hours.
spec fn has_changed(call: Call, before: Grid, after: Grid) -> Bool {
  require before.shape == after.shape and call.is_inside(before.shape)

  any at in 0..call.part_count() { part_has_changed(call.part(at), before, after) }
}

spec fn part_has_changed(part: Part, before: Grid, after: Grid) -> Bool {
  require before.shape == after.shape and part.is_inside(before.shape)

  any hour in part.hours.first..=part.hours.last, element in Element.all, run in part.district.runs {
    before.cells(element, hour, run.row, run.columns)
      != after.cells(element, hour, run.row, run.columns)
  }
}

fn Call.is_touched_in(self, edit comparison: Comparison) -> Bool {
  proved require @is_inside(comparison.before.shape)

  claim identical(comparison.before, old comparison.before)
  claim identical(comparison.after, old comparison.after)
  claim result == has_changed(self, comparison.before, comparison.after)

  prove every at, hours in @spans() {
    grid.differ_during(comparison.before, comparison.after, @district, hours)
      == part_has_changed(@part(at), comparison.before, comparison.after)
  } by {
    grid.runs_differ(comparison.before, comparison.after, @district, hours)
  }

  comparison.touches(@district, @spans())
}

// What a call has read is still right for a grid in which none of its cells has changed.
proof fn stays_current(progress: Progress, wording: PhraseTable, before: Grid, after: Grid) {
  require is_current(progress, wording, before) and before.shape == after.shape
  require not has_changed(progress.call, before, after)

  claim is_current(progress, wording, after)

  Progress { call, reports, .. } = progress
  prove every at in 0..call.part_count() { call.part(at).reads_alike(before, after) } by {
    unchanged_reads_alike(call.part(at), before, after)
  }

  prove every at, report in reports { is_report_on(report, call.part(at), wording, after) } by {
    report_stays(report, call.part(at), wording, before, after)
  }
}

proof fn unchanged_reads_alike(part: Part, before: Grid, after: Grid) {
  require before.shape == after.shape and part.is_inside(before.shape)
  require not part_has_changed(part, before, after)

  claim part.reads_alike(before, after)

  prove every hour in part.hours.first..=part.hours.last {
    identical(before.values(part.district, hour), after.values(part.district, hour))
  } by {
    grid.reads_the_same(before, after, part.district, hour)
  }
}
