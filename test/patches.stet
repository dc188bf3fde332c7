// Times the built server on edits of many patches, since everyone waits for an edit. Each time is
// compared with another from the same machine.
import ./client { ask, with_small_server }

// The best of three tries.
fn time_to_edit(size: (Int, Int, Int), patches: [Text]) -> Duration {
  var best = forever
  with_small_server(size, connection => {
    line = "edit {patches.join(";")}"
    for version in 1..=3 {
      start = Clock.monotonic()
      ask(edit connection, line, "edited {version}")
      best = min(best, Clock.monotonic() - start)
    }
  })

  best
}

const count = 100_000

// `patch` gives the text of the nth patch, which is of one cell in one hour.
fn check_time(usual: Duration, size: (Int, Int, Int), patch: fn(Int) -> Text) {
  time = time_to_edit(size, List.filled_by(count, n => patch(n)))
  if time > usual * 5 {
    panic("it took {time} on a grid of {size}, and {usual} on one cell")
  }
}

// An edit's time depends on the rows that it writes, and not on the rest of the grid or on their
// order.
fn main() {
  usual = time_to_edit((1, 1, 1), List.filled_by(count, _ => "rain 0 0 0 1"))
  elements = ["rain", "wind", "temperature"]
  for (rows, hours) in [(1, 384), (1024, 1), (1024, 384)] {
    size = (1, rows, hours)
    check_time(usual, size, _ => "rain 0 0 0 1")
    check_time(usual, size, n => "{elements[n % 3]} {n / 3 % hours} 0 0 1")
    check_time(usual, size, n => "wind {n / rows % hours} 0 {n % rows} 1")
  }
}
