// Finds which districts and hours differ between two versions of the grid.
part of grid

// Two versions of the grid. Every unfinished call asks about them while all the connections wait.
// So a row is compared just once, when a call first asks about it, and a call then checks 64 hours
// of a cell at a time, however they're split into periods.
pub type Comparison { pub readonly before: Grid, pub readonly after: Grid, windows: List<Window> }
  claim @before.shape == @after.shape
  claim @windows.size * 64 >= @before.shape.hours
  claim every at, window in @windows {
    window.start == at * 64 and window.is_true_of(@before, @after)
  }

// What's known so far of the 64 hours from `start`. No cell differs outside `changed_hours`. A
// row is none until it has been compared.
type Window { start: Index, changed_hours: HourSet, rows: List<RowChanges?> }

// The hours in which each of a row's cells differs. It's empty if none does.
type RowChanges = List<HourSet>

spec fn differ(before: Grid, after: Grid, hour: Int, cell: Cell) -> Bool {
  any element: Element {
    before.value(element, hour, cell) != after.value(element, hour, cell)
  }
}

spec fn differ_in(before: Grid, after: Grid, hour: Int, run: Run) -> Bool {
  any column in run.columns.first..=run.columns.last {
    differ(before, after, hour, Cell { row: run.row, column })
  }
}

spec fn Window.is_true_of(self, before: Grid, after: Grid) -> Bool {
  @rows.size == before.shape.rows
    and (every offset in 0..64 {
      if @changed_hours.has(offset) {
        @start + offset < before.shape.hours
      } else {
        every cell: Cell { not differ(before, after, @start + offset, cell) }
      }
    })
    and every row, it in @rows {
      if it is some(changes) { lists_changes(changes, before, after, row, @start, 64) }
    }
}

// They're the row's changes in the `count` hours from `start`.
spec fn lists_changes(
  changes: [HourSet],
  before: Grid,
  after: Grid,
  row: Int,
  start: Int,
  count: Int,
) -> Bool {
  (changes.is_empty() or changes.size == before.shape.columns)
    and every column in 0..before.shape.columns, offset in 0..64 {
      is_listed(changes, column, offset)
        == (offset < count and differ(before, after, start + offset, Cell { row, column }))
    }
}

spec fn is_listed(changes: [HourSet], column: Int, offset: Int) -> Bool {
  changes.get(column) is some(hours) and hours.has(offset)
}

pub fn Comparison.new(before: Grid, after: Grid) -> Comparison {
  require before.shape == after.shape

  claim result.before == before and result.after == after

  windows = List.filled_by(before.shape.hours.ceil_div(hour_set.capacity), at => {
    Window(before, after, at * hour_set.capacity)
  })

  Comparison { before, after, windows }
}

fn Window.new(before: Grid, after: Grid, start: Index) -> Window {
  proved require before.shape == after.shape

  claim result.start == start and result.is_true_of(before, after)

  var changed_hours = HourSet()
  for offset in 0..min(hour_set.capacity, before.shape.hours - start) {
    if is_hour_changed(before, after, start + offset) { changed_hours.add(offset) }
  }

  Window { start, changed_hours, rows: List.filled(before.shape.rows, none) }
}

// Starts a comparison of two other versions, with what's known of the rows that they share with
// these.
pub fn Comparison.reused_for(self, before: Grid, after: Grid) -> Comparison {
  require before.shape == after.shape == @before.shape

  claim result.before == before and result.after == after

  windows = @windows.map(window => window.reused_for(@before, @after, before, after))
  Comparison { before, after, windows }
}

// This window is true of `known_before` and `known_after`, and the result is true of `before` and
// `after`. What's known of a row still holds only if both sides have it as they did, in every hour.
// So a row is forgotten if either side has changed it, and is compared again when a call asks.
fn Window.reused_for(
  self,
  known_before: Grid,
  known_after: Grid,
  before: Grid,
  after: Grid,
) -> Window {
  proved require known_before.shape == known_after.shape == before.shape == after.shape
  proved require @is_true_of(known_before, known_after)

  claim result.start == @start and result.is_true_of(before, after)

  var changed_hours = HourSet(), rows = @rows
  for offset in 0..min(hour_set.capacity, before.shape.hours - @start) {
    invariant every it in 0..64 {
      if changed_hours.has(it) {
        it < offset
      } else {
        it >= offset or every cell: Cell { not differ(before, after, @start + it, cell) }
      }
    }

    invariant rows.size == @rows.size and every row, it in rows {
      it is none
        or it == @rows[row] and every done in 0..offset, column in 0..before.shape.columns {
          cell = Cell { row, column }
          differ(known_before, known_after, @start + done, cell)
            == differ(before, after, @start + done, cell)
        }
    }

    hour = @start + offset
    if is_hour_changed(known_before, before, hour) or is_hour_changed(known_after, after, hour) {
      // The new pair may not differ in this hour, but `changed_hours` is allowed to have extras.
      changed_hours.add(offset)
      forget_changed_rows(edit rows, known_before, before, hour)
      forget_changed_rows(edit rows, known_after, after, hour)
    } else if @changed_hours.has(offset) {
      changed_hours.add(offset)
    }
  }

  Window { start: @start, changed_hours, rows }
}

fn forget_changed_rows(edit rows: List<RowChanges?>, was: Grid, now: Grid, hour: Size) {
  proved require was.shape == now.shape and hour < was.shape.hours and rows.size == was.shape.rows

  claim rows.size == (old rows).size and every row, it in rows {
    it is none
      or it == (old rows)[row] and every column in 0..was.shape.columns {
        not differ(was, now, hour, Cell { row, column })
      }
  }

  for row in 0..rows.size {
    if rows[row] is not none
        and Element.all.any(it => was.layers.of(it)[hour][row] != now.layers.of(it)[hour][row]) {
      rows[row] = none
    }
  }
}

fn is_hour_changed(before: Grid, after: Grid, hour: Int) -> Bool {
  Element.all.any(element => before.layers.of(element)[hour] != after.layers.of(element)[hour])
}

// Whether any of the district's values in those hours has changed.
pub fn Comparison.touches(edit self, district: District, spans: [Span]) -> Bool {
  proved require district.is_inside(@before.shape)
  proved require every hours in spans { @before.shape.has_hours(hours) }

  claim identical(@before, old @before) and identical(@after, old @after)
  claim result == any hours in spans { differ_during(@before, @after, district, hours) }

  for at in 0..@windows.size {
    invariant every hour in 0..at * 64 { not is_touched_at(hour, @before, @after, district, spans) }

    if @windows[at].touches(@before, @after, district, spans) { return true }
  }

  false
}

pub spec fn differ_during(before: Grid, after: Grid, district: District, hours: Span) -> Bool {
  any hour in hours.first..=hours.last, run in district.runs { differ_in(before, after, hour, run) }
}

spec fn is_touched_at(
  hour: Int,
  before: Grid,
  after: Grid,
  district: District,
  spans: [Span],
) -> Bool {
  (any span in spans { span.first <= hour <= span.last })
    and any run in district.runs { differ_in(before, after, hour, run) }
}

fn Window.touches(edit self, before: Grid, after: Grid, district: District, spans: [Span]) -> Bool {
  proved require before.shape == after.shape and district.is_inside(before.shape)
  proved require @is_true_of(before, after)

  claim @start == old @start and @is_true_of(before, after)
  claim result
    == any hour in @start..@start + 64 { is_touched_at(hour, before, after, district, spans) }

  wanted = HourSet.of_spans(spans, @start)
  prove every hour in @start..@start + 64 {
    wanted.has(hour - @start) == any span in spans { span.first <= hour <= span.last }
  }

  if not @changed_hours.meets(wanted) { return false }
  for at, run in district.runs {
    invariant every done in district.runs[..at], hour in @start..@start + 64 {
      not (wanted.has(hour - @start) and differ_in(before, after, hour, done))
    }

    if @touches_run(before, after, run, wanted) { return true }
  }

  false
}

fn Window.touches_run(edit self, before: Grid, after: Grid, run: Run, wanted: HourSet) -> Bool {
  proved require before.shape == after.shape and run.is_inside(before.shape)
  proved require @is_true_of(before, after)

  claim @start == old @start and @is_true_of(before, after)
  claim result == any hour in @start..@start + 64 {
    wanted.has(hour - @start) and differ_in(before, after, hour, run)
  }

  if @rows[run.row] is none { @rows[run.row] = @compare_row(before, after, run.row) }
  changes = @rows[run.row] else panic("it was just set")
  not changes.is_empty()
    and changes[run.columns.first..run.columns.last + 1].any(hours => hours.meets(wanted))
}

fn Window.compare_row(self, before: Grid, after: Grid, row: Index) -> RowChanges {
  proved require before.shape == after.shape and row < before.shape.rows
  proved require @is_true_of(before, after)

  claim lists_changes(result, before, after, row, @start, 64)

  var changes = RowChanges()
  for offset in 0..hour_set.capacity {
    invariant lists_changes(changes, before, after, row, @start, offset)

    if not @changed_hours.has(offset) { continue }
    for at, element in Element.all {
      invariant changes.is_empty() or changes.size == before.shape.columns
      invariant every column in 0..before.shape.columns, it in 0..64 {
        cell = Cell { row, column }
        is_listed(changes, column, it)
          == if it == offset {
            any done in Element.all[..at] {
              before.value(done, @start + it, cell) != after.value(done, @start + it, cell)
            }
          } else {
            it < offset and differ(before, after, @start + it, cell)
          }
      }

      one = before.layers.of(element)[@start + offset][row]
      other = after.layers.of(element)[@start + offset][row]
      note_changes(edit changes, offset, one, other)
    }
  }

  changes
}

fn note_changes(edit changes: RowChanges, offset: Int, one: Row, other: Row) {
  proved require 0 <= offset < 64 and one.cells.size == other.cells.size
  proved require changes.is_empty() or changes.size == one.cells.size

  claim changes.is_empty() or changes.size == one.cells.size
  claim every column in 0..one.cells.size, it in 0..64 {
    is_listed(changes, column, it)
      == (is_listed(old changes, column, it)
        or it == offset and one.cells[column] != other.cells[column])
  }

  if one == other { return }
  changes.grow_to(one.cells.size, HourSet())
  for column in 0..changes.size {
    if one.cells[column] != other.cells[column] { changes[column].add(offset) }
  }
}

// Comparing a district cell by cell is the same as comparing it run by run.
pub proof fn runs_differ(before: Grid, after: Grid, district: District, hours: Span) {
  require before.shape == after.shape
    and before.shape.has_hours(hours)
    and district.is_inside(before.shape)

  claim differ_during(before, after, district, hours)
    == any hour in hours.first..=hours.last, element in Element.all, run in district.runs {
      before.cells(element, hour, run.row, run.columns)
        != after.cells(element, hour, run.row, run.columns)
    }

  prove every hour in hours.first..=hours.last, element in Element.all, run in district.runs {
    (before.cells(element, hour, run.row, run.columns)
        == after.cells(element, hour, run.row, run.columns))
      == every column in run.columns.first..=run.columns.last {
        cell = Cell { row: run.row, column }
        before.value(element, hour, cell) == after.value(element, hour, cell)
      }
  }
}
