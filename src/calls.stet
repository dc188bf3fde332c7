// One connection's unfinished calls. A call asks for one district's paragraph, and is worked on an
// hour at a time, in turn with the others, so a short one doesn't wait for a long one.
import ./district { District }
import ./elements { ByElement }
import ./grid { Comparison, Grid }
import ./paragraph
import ./phrases { PhraseTable }
import ./refusal { Refusal }
import ./setup { Name }
import ./shape { Span }
import ./summary { Summary, summarize }

// These bound a connection's memory, and the time that it takes to check its calls after an edit.
const max_calls = 2 * setup.max_districts
const max_cell_hours = 10 * shape.max_cell_hours

pub data Call { request: Name, district: Frozen<District>, hours: Span }

fn Call.cell_hours(self) -> Int { @district.cell_count * @hours.size() }

// A call has no paragraph if one of its cells has no value at one of its hours.
pub data Answer { call: Call, paragraph: Text? }

// This is none if a cell has no value.
type HourSummary = ByElement<Summary>?

// `summaries` has the hours that have been read so far.
type Progress { call: Call, summaries: List<HourSummary> = [] }

pub type Calls {
  wording: Frozen<PhraseTable>,
  pub readonly grid: Grid,  // the snapshot that every summary agrees with
  unfinished: Deque<Progress> = Deque(),
}

pub fn Calls.new(wording: Frozen<PhraseTable>, grid: Grid) -> Calls { Calls { wording, grid } }

pub fn Calls.is_empty(self) -> Bool { @unfinished.is_empty() }

// Accepts all the calls, or none of them.
pub fn Calls.add(edit self, calls: [Call]) {
  var cell_hours = calls.sum(call => call.cell_hours())
  for progress in @unfinished { cell_hours += progress.call.cell_hours() }
  if @unfinished.size + calls.size > max_calls or cell_hours > max_cell_hours {
    fail Refusal.too_many_calls
  }

  for call in calls { @unfinished.push_back(Progress { call }) }
}

// Moves to a newer grid. The calls whose values have changed start again, and are returned. The
// others keep their progress.
pub fn Calls.catch_up(edit self, take latest: Grid) -> List<Call> {
  comparison = Comparison(@grid, latest)
  var restarted = List<Call>()
  for at in 0..@unfinished.size {
    call = @unfinished[at].call
    if comparison.touches(call.district, call.hours) {
      restarted.push(call)
      @unfinished[at].summaries.clear()
    }
  }

  @grid = latest
  restarted
}

// Reads one more hour for each call, but stops once it has read `cell_budget` cells. The next turn
// goes on from there. Returns the answers of the calls that finished.
pub fn Calls.take_turn(edit self, cell_budget: Int) -> List<Answer> {
  var answers = List<Answer>(), cells_read = 0
  for _ in 0..@unfinished.size {
    if cells_read >= cell_budget { break }
    cells_read += @unfinished[0].call.district.cell_count
    if @step() is some(answer) { answers.push(answer) }
  }

  answers
}

// Reads an hour for the call that's first in line, and then answers it or sends it to the back.
fn Calls.step(edit self) -> Answer? {
  var progress = try @unfinished.pop_front()
  call = progress.call
  hour = call.hours.first + progress.summaries.size
  progress.summaries.push(
    summarize_hour(@wording, call.district, @grid.values(call.district, hour))
  )
  if hour < call.hours.last {
    @unfinished.push_back(progress)
    return none
  }

  Answer { call, paragraph: paragraph_from(@wording, progress.summaries) }
}

fn summarize_hour(wording: PhraseTable, district: District, values: grid.Values) -> HourSummary {
  PhraseTable { coverage, phrases: known, .. } = wording
  ByElement {
    rain: summarize(coverage, known.rain, try district.readings(values.rain)),
    wind: summarize(coverage, known.wind, try district.readings(values.wind)),
    temperature: summarize(coverage, known.temperature, try district.readings(values.temperature)),
  }
}

fn paragraph_from(wording: PhraseTable, summaries: [HourSummary]) -> Text? {
  if summaries.has(none) { return none }
  paragraph.compose(wording, summaries.filter_map(hour => hour))
}
