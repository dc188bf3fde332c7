// A district is any set of cells. Its north, south, east and west are the halves of the smallest
// block that holds them all.
import ./elements { Value }
import ./shape { Block, Index, Shape, Span, max_side }

// Cells that are side by side.
pub data Run { row: Index, columns: Span }

pub fn Run.is_inside(self, shape: Shape) -> Bool {
  @row < shape.rows and @columns.last < shape.columns
}

pub type District {
  pub readonly name: Text,
  pub readonly runs: List<Run>,
  pub readonly cell_count: Size,
  bounds: Block,
} where runs.size <= max_side * max_side
  claim are_in_order(@runs)
  claim every run in @runs {
    @bounds.has(run.row, run.columns.first) and @bounds.has(run.row, run.columns.last)
  }

  // No smaller block would hold the cells.
  claim any run in @runs { run.row == @bounds.rows.first }
  claim any run in @runs { run.row == @bounds.rows.last }
  claim any run in @runs { run.columns.first == @bounds.columns.first }
  claim any run in @runs { run.columns.last == @bounds.columns.last }

// Each run ends before the next begins, so no cell is counted twice.
spec fn are_in_order(runs: [Run]) -> Bool {
  every later in 0..runs.size, earlier in 0..later {
    runs[earlier].row < runs[later].row
      or (runs[earlier].row == runs[later].row
        and runs[earlier].columns.last < runs[later].columns.first)
  }
}

spec fn hold(runs: [Run], row: Int, column: Int) -> Bool {
  any run in runs {
    run.row == row and run.columns.first <= column <= run.columns.last
  }
}

pub spec fn District.has(self, row: Int, column: Int) -> Bool { hold(@runs, row, column) }

pub spec data Cell { row: Int, column: Int }

// The runs' cells, one by one.
pub spec fn cells_in(runs: [Run]) -> [Cell] {
  claim result.size <= runs.size * max_side
  claim every cell: Cell { result.has(cell) == hold(runs, cell.row, cell.column) }

  last = runs.last() else return []
  cells_in(runs[..runs.size - 1]) + last.cells()
}

spec fn Run.cells(self) -> [Cell] {
  claim every cell: Cell { result.has(cell) == hold([self], cell.row, cell.column) } by {
    prove if hold([self], cell.row, cell.column) { result[cell.column - @columns.first] == cell }
  }

  range_list(@columns.first, @columns.last + 1).map(column => Cell { row: @row, column })
}

pub proof fn has_a_cell(district: District) { claim cells_in(district.runs).size > 0 }

// No cell counts twice toward a threshold.
pub proof fn cells_differ(district: District) {
  spec cells = cells_in(district.runs)
  claim every later in 0..cells.size, earlier in 0..later { cells[earlier] != cells[later] }

  cells_of_runs_differ(district.runs)
}

proof fn cells_of_runs_differ(runs: [Run]) {
  require are_in_order(runs)

  spec cells = cells_in(runs)
  claim every later in 0..cells.size, earlier in 0..later { cells[earlier] != cells[later] }

  if runs.size > 0 { cells_of_runs_differ(runs[..runs.size - 1]) }
}

// Where a cell is along one axis. A middle row or column belongs to neither half.
pub type Position = before | middle | after

// One cell's value, and where it is in its district.
pub data Reading { value: Value, north_to_south: Position, west_to_east: Position }

pub spec fn District.reading(self, cell: Cell, value: Value) -> Reading {
  Reading {
    value,
    north_to_south: side_of(@bounds.rows, cell.row),
    west_to_east: side_of(@bounds.columns, cell.column),
  }
}

spec fn side_of(span: Span, index: Int) -> Position {
  if 2 * index == span.first + span.last { return :middle }
  if 2 * index < span.first + span.last { :before } else { :after }
}

// The blocks may overlap.
pub fn District.new(name: Str, blocks: [Block]) -> District {
  require not blocks.is_empty()

  claim every row: Index, column: Index {
    result.has(row, column) == any block in blocks { block.has(row, column) }
  }

  bounds = Block {
    columns: span_around(blocks.map(block => block.columns)),
    rows: span_around(blocks.map(block => block.rows)),
  }

  var runs = List<Run>()
  for row in bounds.rows.first..bounds.rows.last + 1 {
    invariant are_in_order(runs) and every run in runs { bounds.rows.first <= run.row < row }
    invariant every y: Index, x: Index {
      hold(runs, y, x) == (y < row and any block in blocks { block.has(y, x) })
    }

    runs.append(runs_in(blocks, row))
  }

  District { name, runs, cell_count: runs.sum(run => run.columns.size()), bounds }
}

pub fn District.is_inside(self, shape: Shape) -> Bool { @runs.all(run => run.is_inside(shape)) }

fn runs_in(blocks: [Block], row: Index) -> List<Run> {
  claim are_in_order(result) and every run in result { run.row == row }
  claim every column: Index {
    hold(result, row, column) == any block in blocks { block.has(row, column) }
  }

  spans = blocks.filter(block => block.rows.has(row)).map(block => block.columns)
  merged(spans).map(columns => Run { row, columns })
}

fn span_around(spans: [Span]) -> Span {
  claim every span in spans { result.first <= span.first and span.last <= result.last }
  claim any span in spans { span.first == result.first }
  claim any span in spans { span.last == result.last }

  var whole = spans[0]
  for span in spans { whole = whole.joined(span) }
  whole
}

// Joins the spans that overlap or touch.
fn merged(spans: [Span]) -> List<Span> {
  claim are_apart(result)
  claim every index: Index { spans_have(result, index) == spans_have(spans, index) }

  var apart = List<Span>()
  sorted = spans.sorted_by(span => span.first)
  for at, span in sorted {
    invariant every done in apart, left in at..sorted.size { done.first <= sorted[left].first }
    invariant every index: Index { spans_have(apart, index) == spans_have(sorted[..at], index) }

    if apart.last() is some(previous) and span.first <= previous.last + 1 {
      apart[apart.size - 1] = previous.joined(span)
    } else {
      apart.push(span)
    }
  }

  apart
}

spec fn are_apart(spans: [Span]) -> Bool {
  every later in 0..spans.size, earlier in 0..later { spans[earlier].last < spans[later].first }
}

spec fn spans_have(spans: [Span], index: Int) -> Bool {
  any span in spans { span.first <= index <= span.last }
}

// Pairs the cells' values, which are in the order of `runs`, with their positions. Returns none if
// a cell has no value.
pub fn District.readings(self, values: [Value?]) -> List<Reading>? {
  spec cells = cells_in(@runs)
  claim if values.size == cells.size { (result is none) == values.has(none) }
  claim if result is some(found) {
    found.size == cells.size <= values.size and every at, reading in found {
      values[at] is some(value) and reading == @reading(cells[at], value)
    }
  }

  var readings = List<Reading>()
  readings.reserve(values.size)
  for at, run in @runs {
    invariant readings.size == cells_in(@runs[..at]).size <= values.size
    invariant every done, reading in readings {
      values[done] is some(value) and reading == @reading(cells_in(@runs[..at])[done], value)
    }

    north_to_south = position_in(@bounds.rows, run.row)
    for column in run.columns.first..run.columns.last + 1 {
      invariant readings.size
        == cells_in(@runs[..at]).size + column - run.columns.first
        <= values.size

      value = try values[readings.size]
      west_to_east = position_in(@bounds.columns, column)
      readings.push(Reading { value, north_to_south, west_to_east })
    }
  }

  readings
}

fn position_in(span: Span, index: Index) -> Position {
  from_first = index - span.first
  to_last = span.last - index
  if from_first < to_last { :before } else if from_first > to_last { :after } else { :middle }
}
