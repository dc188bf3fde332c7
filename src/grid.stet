// The forecasters' hourly grids. A copy of a Grid is a cheap snapshot, since it shares every row
// of cells with the original until an edit replaces that row.
part comparison

import ./district { Cell, District, Run, cells_in }
import ./elements { ByElement, Element, Value, by_element }
import ./hour_set { HourSet }
import ./refusal { Refusal }
import ./shape { Block, Index, Shape, Span }

// Everyone waits for an edit, so it may write only this many more rows than all the grids have.
const max_extra_rows = 100_000

// A cell is none until a forecaster gives it a value.
// Rows that share their cells compare as equal at once, where bare lists would be read through.
data Row { cells: Frozen<List<Value?>> }

// One element at one hour.
type Layer = Frozen<List<Row>>

pub type Grid {
  pub readonly shape: Shape,
  pub readonly version: Int = 0,  // how many edits there have been
  layers: ByElement<List<Layer>>,
}
  claim every element: Element {
    @layers.of(element).size == @shape.hours
      and every layer in @layers.of(element) { has_shape(layer.value, @shape) }
  }

spec fn has_shape(rows: [Row], shape: Shape) -> Bool {
  rows.size == shape.rows and every row in rows { row.cells.size == shape.columns }
}

// New values for a block of cells, which are the same in each of the hours. There's one value for
// all the cells, or one for each, row by row. A none leaves its cell as it is.
pub data Patch { element: Element, hours: Span, block: Block, values: List<Value?> }

spec fn Patch.value_for(self, cell: Cell) -> Value? {
  if not @block.has(cell.row, cell.column) { return none }
  if @values.size == 1 { return @values[0] }
  Block { columns, rows } = @block
  try @values.get((cell.row - rows.first) * columns.size() + cell.column - columns.first)
}

// The value that the last patch to give the cell one does, if any does.
spec fn written(patches: [Patch], element: Element, hour: Int, cell: Cell) -> Value? {
  last = patches.last() else return none
  if last.element == element
      and last.hours.first <= hour <= last.hours.last
      and last.value_for(cell) is some(value) {
    return value
  }

  written(patches[..patches.size - 1], element, hour, cell)
}

spec fn Patch.is_valid(self, shape: Shape) -> Bool {
  @hours.last < shape.hours
    and @block.columns.last < shape.columns
    and @block.rows.last < shape.rows
    and (@values.size == 1 or @values.size == @block.cell_count())
}

pub fn Grid.new(shape: Shape) -> Grid {
  claim every element: Element, hour: Int, cell: Cell { result.value(element, hour, cell) is none }

  row = Row { cells: Frozen.of(List.filled(shape.columns, none)) }
  layer: Layer = Frozen.of(List.filled(shape.rows, row))
  Grid { shape, layers: by_element(_ => List.filled(shape.hours, layer)) }
}

pub fn Grid.cells(self, element: Element, hour: Int, row: Index, columns: Span) -> [Value?] {
  @layers.of(element)[hour][row].cells[columns.first..columns.last + 1]
}

// One cell's value. There's none outside the grid.
pub spec fn Grid.value(self, element: Element, hour: Int, cell: Cell) -> Value? {
  value_in((try @layers.of(element).get(hour)).value, cell)
}

spec fn value_in(rows: [Row], cell: Cell) -> Value? {
  try (try rows.get(cell.row)).cells.value.get(cell.column)
}

// A district's values at one hour, in the order of its runs.
pub type Values = ByElement<List<Value?>>

pub fn Grid.values(self, district: District, hour: Int) -> Values {
  proved require 0 <= hour < @shape.hours and district.is_inside(@shape)

  claim never panics
  claim every element: Element {
    result.of(element) == cells_in(district.runs).map(cell => @value(element, hour, cell))
  }

  by_element(element => @values_of(element, district, hour))
}

fn Grid.values_of(self, element: Element, district: District, hour: Int) -> List<Value?> {
  proved require 0 <= hour < @shape.hours and district.is_inside(@shape)

  claim never panics
  claim result == @joined_cells(element, hour, district.runs)

  var values = List<Value?>()
  for run in district.runs { values.extend(@cells(element, hour, run.row, run.columns)) }

  values
}

spec fn Grid.joined_cells(self, element: Element, hour: Int, runs: [Run]) -> [Value?] {
  require 0 <= hour < @shape.hours and every run in runs { run.is_inside(@shape) }

  claim result.size <= runs.size * shape.max_side
  claim result == cells_in(runs).map(cell => @value(element, hour, cell))

  last = runs.last() else return []
  @joined_cells(element, hour, runs[..runs.size - 1])
    + @cells(element, hour, last.row, last.columns)
}

// Makes one edit of all the patches. Where they overlap, the later one wins.
pub fn Grid.apply(edit self, patches: [Patch]) {
  claim if succeeds { @version == old @version + 1 }
  claim if fails { identical(self, old self) }
  claim succeeds == @allows(patches)

  // Each cell gets the value that's written to it, and the rest keep theirs.
  claim if succeeds {
    every element: Element, hour: Int, cell: Cell {
      @value(element, hour, cell)
        == (written(patches, element, hour, cell) else (old self).value(element, hour, cell))
    }
  }

  @check(patches)
  for element in Element.all { paint_layers(edit @layers.of(element), element, patches) }
  @version += 1
}

spec fn Grid.allows(self, patches: [Patch]) -> Bool {
  (every patch in patches { patch.is_valid(@shape) })
    and patches.sum(patch => patch.hours.size() * patch.block.rows.size())
      <= 3 * @shape.hours * @shape.rows + 100_000
}

fn paint_layers(edit layers: List<Layer>, element: Element, patches: [Patch]) {
  claim layers.size == (old layers).size
  claim every hour, layer in layers {
    is_painted(layer.value, (old layers)[hour].value, patches, element, hour)
  }

  var drafts: List<Draft> = List.filled(layers.size, none)
  for at, patch in patches {
    invariant every hour, layer in layers {
      is_painted(rows_of(drafts[hour], layer), layer.value, patches[..at], element, hour)
    }

    if patch.element == element { patch.paint_drafts(edit drafts, layers) }
  }

  spec painted = drafts
  for hour in 0..layers.size {
    invariant every done in 0..hour {
      identical(layers[done].value, rows_of(painted[done], (old layers)[done]))
    }

    if drafts[hour].take() is some(rows) { layers[hour] = Frozen.of(rows) }
  }
}

// A layer's rows while an edit is changing them, or none until it does. If they were frozen, each
// patch would copy them all.
type Draft = List<Row>?

spec fn rows_of(draft: Draft, layer: Layer) -> List<Row> { draft else layer.value }

fn Patch.paint_drafts(self, edit drafts: List<Draft>, layers: [Layer]) {
  proved require drafts.size == layers.size

  claim drafts.size == layers.size
  claim every hour, layer in layers {
    was = rows_of((old drafts)[hour], layer)
    is_painted(rows_of(drafts[hour], layer), was, [self], @element, hour)
  }

  for hour in @hours.first..@hours.last + 1 {
    var rows = drafts[hour].take() else copy layers[hour].value
    @paint(edit rows)
    drafts[hour] = rows
  }
}

spec fn is_painted(
  rows: [Row],
  before: [Row],
  patches: [Patch],
  element: Element,
  hour: Int,
) -> Bool {
  rows.size == before.size
    and (every at, row in rows { row.cells.size == before[at].cells.size })
    and every cell: Cell {
      value_in(rows, cell) == (written(patches, element, hour, cell) else value_in(before, cell))
    }
}

// At most how many bytes the edit's new rows take. Nothing is taken off for the ones that they
// replace, which are kept until the edit is complete. Fails if `apply` would.
pub fn Grid.memory_for(self, patches: [Patch]) -> Int {
  @check(patches)
  var rows_written = Map<(Element, Int), Int>()
  for patch in patches {
    for hour in patch.hours.first..=patch.hours.last {
      rows_written.get_or_insert((patch.element, hour), 0) += patch.block.rows.size()
    }
  }

  // A cell takes 3 or 4 bytes, depending on the build, and a layer 8 for each row. The allocator
  // may round a list up by a quarter.
  row_size = 5 * @shape.columns + 128
  layer_size = 10 * @shape.rows + 128
  rows_written.values().sum(count => min(count, @shape.rows) * row_size + layer_size)
}

fn Grid.check(self, patches: [Patch]) {
  claim succeeds == @allows(patches)

  for patch in patches {
    if not (@shape.has_hours(patch.hours) and @shape.has_block(patch.block)) {
      fail Refusal.outside_grid
    }

    if patch.values.size != 1 and patch.values.size != patch.block.cell_count() {
      fail Refusal.wrong_value_count
    }
  }

  rows_written = patches.sum(patch => patch.hours.size() * patch.block.rows.size())
  if rows_written > Element.all.size * @shape.hours * @shape.rows + max_extra_rows {
    fail Refusal.edit_too_large
  }
}

fn Patch.paint(self, edit rows: List<Row>) {
  claim rows.size == (old rows).size
  claim every at, row in rows { row.cells.size == (old rows)[at].cells.size }
  claim every cell: Cell {
    value_in(rows, cell) == (@value_for(cell) else value_in(old rows, cell))
  }

  Block { columns, rows: span } = @block
  for row in span.first..span.last + 1 {
    invariant every cell: Cell {
      value_in(rows, cell)
        == if cell.row < row {
          @value_for(cell) else value_in(old rows, cell)
        } else {
          value_in(old rows, cell)
        }
    }

    var cells = rows[row].cells.value
    start = (row - span.first) * columns.size()
    for offset in 0..columns.size() {
      invariant every column, value in cells {
        value
          == if column < columns.first + offset {
            @value_for(Cell { row, column }) else rows[row].cells[column]
          } else {
            rows[row].cells[column]
          }
      }

      invariant every column in cells.size..columns.first + offset {
        @value_for(Cell { row, column }) is none
      }

      if @values[if @values.size == 1 { 0 } else { start + offset }] is some(value) {
        cells[columns.first + offset] = value
      }
    }

    rows[row].cells = Frozen.of(cells)
  }
}

// If none of a district's cells has changed at an hour, it reads the same in both grids.
pub proof fn reads_the_same(before: Grid, after: Grid, district: District, hour: Int) {
  require before.shape == after.shape
    and 0 <= hour < before.shape.hours
    and district.is_inside(before.shape)
  require every element in Element.all, run in district.runs {
    before.cells(element, hour, run.row, run.columns)
      == after.cells(element, hour, run.row, run.columns)
  }

  claim before.values(district, hour) == after.values(district, hour)
}
