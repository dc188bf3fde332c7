import ./helpers { span, span_of }

// The grid has 3 of everything, so a 3 is outside it.
type Small = Int where 0 <= it <= 3

data Stroke {
  element: Element,
  hours: (Small, Small),
  columns: (Small, Small),
  rows: (Small, Small),
  values: [u8?; 16],
  is_uniform: Bool,
}

fn Stroke.patch(self) -> Patch {
  block = Block { columns: span_of(@columns), rows: span_of(@rows) }
  count = if @is_uniform { 1 } else { block.cell_count() }
  values = List.filled_by(count, i => Value.of(Int(try @values[i])))
  Patch { element: @element, hours: span_of(@hours), block, values }
}

type Model = Map<(Element, Int, Int, Int), Value>

fn paint_model(edit model: Model, patch: Patch) {
  for hour in patch.hours.first..=patch.hours.last {
    var next = 0
    for row in patch.block.rows.first..=patch.block.rows.last {
      for column in patch.block.columns.first..=patch.block.columns.last {
        if patch.values[next % patch.values.size] is some(value) {
          model[(patch.element, hour, row, column)] = value
        }

        next += 1
      }
    }
  }
}

fn expect_same(grid: Grid, model: Model) {
  for element in Element.all {
    for hour in 0..3 {
      for row in 0..3 {
        for column, cell in grid.cells(element, hour, row, Span { first: 0, last: 2 }) {
          expect cell == model.get((element, hour, row, column))
        }
      }
    }
  }
}

test "edits agree with a plain map, and leave a snapshot alone" (edits: List<List<Stroke>>) {
  var grid = Grid.new(Shape { columns: 3, rows: 3, hours: 3 }), model = Model()
  for strokes in edits {
    patches = strokes.map(stroke => stroke.patch())
    snapshot = grid
    earlier_model = model
    if patches.any(
      it => [it.hours, it.block.columns, it.block.rows].any(range => range.last == 3)
    ) {
      expect grid.apply(patches) fails Refusal.outside_grid
    } else {
      grid.apply(patches)
      for patch in patches { paint_model(edit model, patch) }
    }

    expect_same(grid, model)
    expect_same(snapshot, earlier_model)
  }
}

test "an edit may write all the grids, but not over and over" {
  var grid = Grid.new(Shape { columns: 1, rows: 100, hours: 10 })
  block = Block { columns: Span { first: 0, last: 0 }, rows: Span { first: 0, last: 99 } }
  patch = Patch { element: :rain, hours: Span { first: 0, last: 9 }, block, values: [5] }
  grid.apply(List.filled(103, patch))
  expect grid.apply(List.filled(104, patch)) fails Refusal.edit_too_large
}

// These are on both sides of where a comparison's windows meet.
const edges: List<Index> = [0, 62, 63, 64, 65, 127, 128, 382, 383]

test "a comparison finds a change in just its own cell and hour, however often it's asked" {
  (element, hour) = (each(Element.all), each(edges))
  before = Grid.new(Shape { columns: 3, rows: 2, hours: 384 })
  blocks =
    List.filled_by(6, at => Block { columns: span(at % 3, at % 3), rows: span(at / 3, at / 3) })

  var after = copy before
  after.apply([
    Patch { element, hours: Span { first: hour, last: hour }, block: blocks[4], values: [0] },
  ])

  var comparison = Comparison(before, after)
  for block in blocks {
    for at, first in edges {
      for last in edges[at..] {
        whole = Span { first, last }
        ends = [Span { first, last: first }, Span { first: last, last }]
        cell = District.new("cell", [block])
        expect comparison.touches(cell, [whole]) == (block == blocks[4] and first <= hour <= last)
        expect comparison.touches(cell, ends) == (block == blocks[4] and [first, last].has(hour))
      }
    }
  }
}

type Version = Int where 0 <= it < 5

test "a reused comparison gives the answers of a new one, for any two versions" (
  strokes: [Stroke; 4],
  pairs: List<(Version, Version)>,
) {
  var grid = Grid.new(Shape { columns: 4, rows: 4, hours: 4 })
  var versions: List<Grid> = [grid], reused = Comparison(grid, grid)
  for stroke in strokes {
    grid.apply([stroke.patch()])
    versions.push(grid)
  }

  for (before, after) in pairs {
    reused = reused.reused_for(versions[before], versions[after])
    var fresh = Comparison(versions[before], versions[after])
    for stroke in strokes {
      Patch { block, hours, .. } = stroke.patch()
      area = District.new("area", [block])
      expect reused.touches(area, [hours]) == fresh.touches(area, [hours])
    }
  }
}
