// Times the built server on edits of many patches, since everyone waits for an edit. Each time is
// compared with another from the same machine.
import ./client { ask, with_small_server }

// The best of three tries.
fn time_to_edit(size: (Int, Int, Int), patches: [Text]) -> Duration {
  var best = forever
  with_small_server(size, connection => {
    line = "edit {patches.join(";")}"
    for version in 1..=3 {
      start = Clock.monotonic()
      ask(edit connection, line, "edited {version}")
      best = min(best, Clock.monotonic() - start)
    }
  })

  best
}

fn main() {
  patches: List<Text> = List.filled(100_000, "rain 0 0 0 1")
  usual = time_to_edit((1, 1, 1), patches)
  time = time_to_edit((1, 1, 384), patches)
  if time > usual * 5 { panic("it took {time} with 384 hours, and {usual} with one") }
}
