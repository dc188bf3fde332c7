import ./bulletin { Period, Periods }
import ./elements { Element, Value, by_element }
import ./grid { Patch }
import ./helpers { span, span_of, undisturbed_answer }
import ./phrases { Coverage, Phrase }
import ./shape { Block, Index, Shape }

fn wording() -> Frozen<PhraseTable> {
  known = [
    Phrase { words: "two", at_least: 2, hazardous: true },
    Phrase { words: "one", at_least: 1, at_most: 1 },
    Phrase { words: "zero", at_most: 0 },
  ]

  Frozen.of(PhraseTable {
    coverage: Coverage { widespread: 75, scattered: 25 },
    phrases: by_element(_ => known),
  })
}

// The grid is three cells square. The corners' bounds hold both of the other districts.
table Area | cells: List<(Index, Index)> {
  corners  | [(0, 0), (2, 2)]
  top      | [(0, 0), (1, 0), (2, 0)]
  center   | [(1, 1)]
}

fn bulletin_of(spans: [Span]) -> Product {
  periods = Periods.of(spans.map(hours => Period { name: "A", hours })) else panic("bad periods")
  :bulletin(Frozen.of(Bulletin { clock: 22, periods }))
}

fn call_for(request: Name, area: Area, product: Product) -> Call {
  blocks = area.cells.map(((x, y)) => Block { columns: span(x, x), rows: span(y, y) })
  Call { request, district: Frozen.of(District.new(area.name, blocks)), product }
}

fn zeros() -> Grid {
  var grid = Grid.new(Shape { columns: 3, rows: 3, hours: 3 })
  block = Block { columns: span(0, 2), rows: span(0, 2) }
  grid.apply(Element.all.map(element => Patch { element, hours: span(0, 2), block, values: [0] }))
  grid
}

fn values_of(grid: Grid, area: Area, hours: [Int]) -> List<Value?> {
  var values = List<Value?>()
  for element in Element.all {
    for hour in hours {
      for (x, y) in area.cells { values.extend(grid.cells(element, hour, y, span(x, x))) }
    }
  }

  values
}

type Three = Int where 0 <= it <= 2

// The periods that a bulletin may ask for.
table Plan | spans: List<(Index, Index)> {
  whole    | [(0, 2)]
  hourly   | [(0, 0), (1, 1), (2, 2)]
  uneven   | [(0, 0), (1, 2)]
  ends     | [(0, 0), (2, 2)]
  late     | [(1, 1), (2, 2)]
}

type Step =
  | ask(area: Area, hours: (Three, Three))
  | ask_bulletin(area: Area, plan: Plan)
  | paint(element: Element, hour: Three, columns: (Three, Three), row: Three, value: Three)
  | turn

// A call that the model expects an answer to, after exactly `turns_left` more turns.
data Expected { call: Call, area: Area, hours: List<Int>, turns_left: Int }

fn Expected.new(call: Call, area: Area, spans: [Span]) -> Expected {
  hours = [0, 1, 2].filter(hour => spans.any(it => it.has(hour)))
  Expected { call, area, hours, turns_left: hours.size }
}

fn expect_restarts_and_answers(start: Grid, steps: [Step]) {
  var grid = start, calls = Calls(wording(), grid), model = List<Expected>()
  var comparison = Comparison(grid, grid)
  for at, step in steps + [Step.turn, :turn, :turn] {
    match step {
      :ask(area, (first, last)) => {
        call = call_for("call-{at}", area, :forecast(span(first, last)))
        calls.add([call])
        model.push(Expected(call, area, [span(first, last)]))
      }
      :ask_bulletin(area, plan) => {
        spans = plan.spans.map(span_of)
        call = call_for("call-{at}", area, bulletin_of(spans))
        calls.add([call])
        model.push(Expected(call, area, spans))
      }
      :paint(element, hour, (left, right), row, value) => {
        before = grid
        block = Block { columns: span(left, right), rows: span(row, row) }
        grid.apply([Patch { element, hours: span(hour, hour), block, values: [Value.of(value)] }])
        var touched = List<Call>()
        for edit it in model {
          if values_of(before, it.area, it.hours) != values_of(grid, it.area, it.hours) {
            touched.push(it.call)
            it.turns_left = it.hours.size
          }
        }

        comparison = comparison.reused_for(before, grid)
        expect calls.switch_grid(edit comparison) == touched
      }
      :turn => {
        for edit it in model { it.turns_left -= 1 }
        finished = model.filter(it => it.turns_left == 0)
        model.retain(it => it.turns_left > 0)
        expect calls.take_turn(Int.max_value())
          == finished.map(it => undisturbed_answer(it.call, wording(), grid))
      }
    }
  }

  expect calls.is_empty()
}

test "edits restart just the calls that they touch, and no answer mixes grids" (steps: List<Step>) {
  expect_restarts_and_answers(zeros(), steps)
}

test "while the grid is being filled in, just the touched calls restart, and none mixes grids" (
  steps: List<Step>,
) {
  expect_restarts_and_answers(Grid.new(zeros().shape), steps)
}

test "a turn stops at its budget, and the next goes on from there" {
  var calls = Calls(wording(), zeros())
  calls.add(["a", "b", "c"].map(name => call_for(name, :top, :forecast(span(0, 0)))))
  expect calls.take_turn(4).map(answer => answer.call.request) == ["a", "b"]
  expect calls.take_turn(4).map(answer => answer.call.request) == ["c"]
}

test "calls past a quota are all refused" {
  var calls = Calls(wording(), Grid.new(Shape { columns: 500, rows: 500, hours: 200 }))
  small = call_for("a", :center, :forecast(span(0, 0)))
  everywhere = District.new("everywhere", [Block { columns: span(0, 499), rows: span(0, 499) }])
  large = Call { request: "b", district: Frozen.of(everywhere), product: :forecast(span(0, 199)) }

  expect calls.add(List.filled(2001, small)) fails Refusal.too_many_calls
  expect calls.add(List.filled(11, large)) fails Refusal.too_many_calls
  expect calls.is_empty()

  calls.add(List.filled(10, large))
  expect calls.add([small]) fails Refusal.too_many_calls
}

test "a bulletin's periods count toward the quota, and its gaps don't" {
  var calls = Calls(wording(), Grid.new(Shape { columns: 500, rows: 500, hours: 200 }))
  everywhere = District.new("everywhere", [Block { columns: span(0, 499), rows: span(0, 499) }])
  product = bulletin_of([span(0, 11), span(192, 199)])
  calls.add(List.filled(100, Call { request: "b", district: Frozen.of(everywhere), product }))
  expect calls.add([call_for("a", :center, :forecast(span(0, 0)))]) fails Refusal.too_many_calls
}

test "an edit of a period that's already worded restarts the whole bulletin" {
  edit_hour = Step.paint(:wind, each(0, 1, 2), (1, 1), 1, 2)
  expect_restarts_and_answers(zeros(), [:ask_bulletin(:center, each(Plan.all)), :turn, edit_hour])
}

test "a connection may have 2,000 calls, and another once one has finished" {
  var calls = Calls(wording(), zeros())
  call = call_for("a", :center, :forecast(span(0, 0)))
  calls.add(List.filled(2000, call))
  expect calls.add([call]) fails Refusal.too_many_calls
  expect calls.take_turn(1).size == 1
  calls.add([call])
}
