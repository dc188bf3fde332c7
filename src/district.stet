// A district is any set of cells. Its north, south, east and west are the halves of the smallest
// block that holds them all.
import ./elements { Value }
import ./shape { Block, Index, Shape, Span, max_side }

// Cells that are side by side.
pub data Run { row: Index, columns: Span }

pub fn Run.is_inside(self, shape: Shape) -> Bool {
  @row < shape.rows and @columns.last < shape.columns
}

pub type District {
  pub readonly name: Text,
  pub readonly runs: List<Run>,  // These have each cell once.
  pub readonly cell_count: Size,
  bounds: Block,
} where runs.size <= max_side * max_side

// Where a cell is along one axis. A middle row or column belongs to neither half.
pub type Position = before | middle | after

// One cell's value, and where it is in its district.
pub data Reading { value: Value, north_to_south: Position, west_to_east: Position }

// The blocks may overlap.
pub fn District.new(name: Str, blocks: [Block]) -> District {
  require not blocks.is_empty()

  bounds = Block {
    columns: span_around(blocks.map(block => block.columns)),
    rows: span_around(blocks.map(block => block.rows)),
  }

  var runs = List<Run>()
  for row in bounds.rows.first..=bounds.rows.last {
    spans = blocks.filter(block => block.rows.has(row)).map(block => block.columns)
    for columns in merged(spans) { runs.push(Run { row, columns }) }
  }

  District { name, runs, cell_count: runs.sum(run => run.columns.size()), bounds }
}

pub fn District.is_inside(self, shape: Shape) -> Bool { @runs.all(run => run.is_inside(shape)) }

fn span_around(spans: [Span]) -> Span {
  var whole = spans[0]
  for span in spans { whole = whole.joined(span) }
  whole
}

// Joins the spans that overlap or touch.
fn merged(spans: [Span]) -> List<Span> {
  var apart = List<Span>()
  for span in spans.sorted_by(span => span.first) {
    if apart.last() is some(previous) and span.first <= previous.last + 1 {
      apart[apart.size - 1] = previous.joined(span)
    } else {
      apart.push(span)
    }
  }

  apart
}

// Pairs the cells' values, which are in the order of `runs`, with their positions. Returns none if
// a cell has no value.
pub fn District.readings(self, values: [Value?]) -> List<Reading>? {
  var readings = List<Reading>()
  readings.reserve(values.size)
  for run in @runs {
    north_to_south = position_in(@bounds.rows, run.row)
    for column in run.columns.first..=run.columns.last {
      value = try values[readings.size]
      west_to_east = position_in(@bounds.columns, column)
      readings.push(Reading { value, north_to_south, west_to_east })
    }
  }

  readings
}

fn position_in(span: Span, index: Index) -> Position {
  from_first = index - span.first
  to_last = span.last - index
  if from_first < to_last { :before } else if from_first > to_last { :after } else { :middle }
}
