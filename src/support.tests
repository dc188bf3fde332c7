// The proofs stop at the clauses. This test reads the finished text, as a member of the public
// would, and checks it against the cells of the grid with arithmetic of its own.
import ./calls { Call, Calls }
import ./district { District }
import ./elements { Element, Value, by_element }
import ./grid { Grid, Patch }
import ./phrases { PhraseTable }
import ./shape { Block, Shape, Span }

// The grid has five columns, rows and hours.
type Five = Int where 0 <= it < 5
type Ends = (Five, Five)
type Level = Int where 0 <= it <= 3

data Area { columns: Ends, rows: Ends }
data Stroke { hours: Ends, area: Area, level: Level }
data Cell { x: Int, y: Int, levels: List<Value?> }

// The words for each level. The last two are hazardous.
const names: List<Text> = ["calm", "breeze", "gale", "storm"]

fn span(ends: Ends) -> Span {
  Span { first: min(ends.0, ends.1), last: max(ends.0, ends.1) }
}

fn Area.block(self) -> Block { Block { columns: span(@columns), rows: span(@rows) } }

fn Stroke.patch(self, element: Element) -> Patch {
  Patch { element, hours: span(@hours), block: @area.block(), values: [Value.of(@level)] }
}

fn paragraph_for(grid: Grid, element: Element, blocks: [Block], hours: Span) -> Text {
  known = [3, 2, 1, 0].map(level => {
    Phrase { words: names[level], at_least: i16(level), at_most: i16(level), hazardous: level >= 2 }
  })

  wording = PhraseTable {
    coverage: Coverage { widespread: 70, scattered: 30 },
    phrases: by_element(it => if it == element { known } else { [] }),
  }

  var calls = Calls(Frozen.of(wording), grid)
  calls.add([Call { request: "x", district: Frozen.of(District.new("vale", blocks)), hours }])
  loop {
    if calls.take_turn(1) is [answer] { return answer.paragraph else panic("incomplete") }
  }
}

fn cells_of(grid: Grid, element: Element, blocks: [Block], hours: Span) -> List<Cell> {
  var cells = List<Cell>()
  for y in 0..5 {
    for x in 0..5 {
      if not blocks.any(block => block.columns.has(x) and block.rows.has(y)) { continue }
      levels = List.filled_by(
        hours.size(),
        at => grid.cells(element, hours.first + at, y, span((x, x)))[0],
      )
      cells.push(Cell { x, y, levels })
    }
  }

  cells
}

// The cells of the half that the words name, or all of them if they name none.
fn half(cells: [Cell], words: Str) -> List<Cell> {
  xs = cells.map(cell => cell.x).sorted()
  ys = cells.map(cell => cell.y).sorted()
  cells.filter(cell => {
    east = 2 * cell.x - xs[0] - xs[xs.size - 1]
    south = 2 * cell.y - ys[0] - ys[ys.size - 1]
    [("north", -south), ("south", south), ("west", -east), ("east", east)].all(
      ((name, distance)) => distance > 0 or not words.contains(name)
    )
  })
}

fn count_at(cells: [Cell], level: Int, hour: Int) -> Int {
  cells.count(cell => cell.levels[hour] == Value.of(level))
}

fn level_in(words: Str) -> Int {
  names.find_where(name => words.starts_with(name)) else panic("no such phrase")
}

// For each hour, whether the level covers as much of the place as the words say.
fn hours_covered(cells: [Cell], level: Int, words: Str) -> List<Bool> {
  place = half(cells, words)
  percent = if words.contains("in places") { 30 } else { 70 }
  List.filled_by(cells[0].levels.size, hour => {
    count_at(place, level, hour) > 0 and count_at(place, level, hour) * 100 >= place.size * percent
  })
}

fn expect_supported(cells: [Cell], words: Str, has_sequel: Bool) {
  covered = hours_covered(cells, level_in(words), words)
  if words.ends_with("at first") {
    expect covered[0]
  } else if words.ends_with("later") {
    expect covered[covered.size - 1]
  } else if words.ends_with("for a time") {
    expect covered.has(true)
  } else if words.ends_with("at times") {
    expect covered.count(it => it) >= 2
  } else {
    expect covered[..if has_sequel { covered.size.ceil_div(2) } else { covered.size }].all(it => it)
  }
}

// A warning's timing is exact, so it mustn't leave out an hour either.
fn expect_timing(words: Str, hours: [Bool]) {
  pattern = hours.chunks_by(it => it).map(run => if run[0] { "#" } else { "." }).join("")
  timing = ["at first", "later", "for a time", "at times"].first_where(it => words.ends_with(it))
  expect (timing else "") == match pattern {
    "#" => ""
    "#." => "at first"
    ".#" => "later"
    ".#." => "for a time"
    "." => "never"
    else => "at times"
  }
}

fn expect_warning(cells: [Cell], level: Int, warnings: [Str]) {
  counts = List.filled_by(cells[0].levels.size, hour => count_at(cells, level, hour))
  about = warnings.filter(words => level_in(words) == level)
  expect about.size == if level >= 2 and counts.sum() > 0 { 1 } else { 0 }

  (extent, peak) = (about.first() else return).cut_text(", ")
  expect_timing(extent, counts.map(count => count > 0))
  for hour, count in counts { expect count_at(half(cells, extent), level, hour) == count }

  widespread = hours_covered(cells, level, "")
  if extent.contains(" in ") {
    expect (peak is not none) == widespread.has(true)
    if peak is some(words) { expect_timing(words, widespread) }
  } else {
    expect_timing(extent, widespread)
  }
}

test "the text is supported by the cells, and names every hazard" (
  element: Element,
  strokes: List<Stroke>,
  area: Area,
  annex: Area?,
  hours: Ends,
) {
  var grid = Grid.new(Shape { columns: 5, rows: 5, hours: 5 })
  calm = Stroke { hours: (0, 4), area: Area { columns: (0, 4), rows: (0, 4) }, level: 0 }
  grid.apply(Element.all.map(it => calm.patch(it)) + strokes.map(stroke => stroke.patch(element)))
  blocks = [area, annex else area].map(it => it.block())
  cells = cells_of(grid, element, blocks, span(hours))

  text = paragraph_for(grid, element, blocks, span(hours)).lower_ascii()
  var warnings = List<Str>()
  for sentence in text.trim_suffix(".").split_text(". ") {
    if sentence.strip_prefix("warning: ") is some(rest) {
      warnings = rest.split_text("; ").list()
    } else if sentence != "nothing to report" {
      clauses = sentence.split_text(", ").list()
      for at, words in clauses {
        expect_supported(cells, words, has_sequel: at + 1 < clauses.size)
      }
    }
  }

  for level in 0..names.size { expect_warning(cells, level, warnings) }
}
