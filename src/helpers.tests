// What the modules' tests share.
import json
import ./answer { Answer }
import ./calls { Call, Calls }
import ./grid { Grid }
import ./phrases { PhraseTable }
import ./setup { Setup, SetupFile }
import ./shape { Index, Span }

// The coast is columns 0-3 and the hills are columns 4-7, apart from the lake in their south-east.
pub const setup_json: [u8] = embed "../example/setup.json"

pub fn example_setup() -> Setup {
  Setup(json.decode<SetupFile>(setup_json) catch _ { panic("a bad example") })
}

// The ends may come in either order, as generated ones do.
pub fn span(one: Index, other: Index) -> Span {
  Span { first: min(one, other), last: max(one, other) }
}

pub fn span_of(ends: (Index, Index)) -> Span { span(ends.0, ends.1) }

// What the call is answered if nobody edits the grid.
pub fn undisturbed_answer(call: Call, wording: Frozen<PhraseTable>, grid: Grid) -> Answer {
  var calls = Calls(wording, grid)
  calls.add([call])
  loop {
    if calls.take_turn(1) is [answer] { return answer }
  }
}
