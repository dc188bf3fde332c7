// Times the built server while an edit lands that touches none of the running calls.
import net
import tasks
import ./client { Client, Layout, ask, block, check, next_line, tiles, with_server }

// Runs `scenario`, and checks that a new client never waits as long as `patience` meanwhile.
fn with_newcomers<E>(port: net.Port, patience: Duration, scenario: fn() fails E) {
  tasks.cancel_when(scenario, () => {
    while tasks.sleep(50ms) is :woke {
      start = Clock.monotonic()
      list_districts(port) catch reason {
        if not tasks.is_canceled() { panic("a new client wasn't served: {reason}") }
      }

      waited = Clock.monotonic() - start
      if waited >= patience { panic("a new client waited {waited}") }
    }
  })
}

fn list_districts(port: net.Port) {
  var client = Client(port)
  client.connection.send("districts\n")
  check(next_line(edit client.connection).first_bytes(12), "districts d0")
}

// Fills the grid, and returns how long a client may be kept waiting. That's 2 seconds, unless this
// machine is so slow that an edit alone takes much of that.
fn fill(edit editor: Client, layout: Layout) -> Duration {
  start = Clock.monotonic()
  ask(edit editor.connection, layout.fair(), "edited 1")
  max(2s, (Clock.monotonic() - start) * 5)
}

fn edit_column(edit editor: Client, layout: Layout, column: Int) {
  patch = "0-{layout.hours - 1} {column} 0-{layout.rows - 1} 9"
  ask(edit editor.connection, "edit rain {patch}; wind {patch}; temperature {patch}", "edited 2")
}

// How long it takes to answer that many requests for every district and hour.
fn time_to_answer(layout: Layout, requests: Int, has_edit: Bool) -> Duration {
  var time = forever
  with_server(layout.setup(), "2500M", port => {
    var editor = Client(port), reader = Client(port)
    with_newcomers(port, fill(edit editor, layout), () => {
      start = Clock.monotonic()
      count = layout.districts.size
      for _ in 0..requests {
        ask(edit reader.connection, "forecast q 0-{layout.hours - 1}", "accepted q {count}")
      }

      if has_edit { edit_column(edit editor, layout, layout.columns - 1) }
      answers = List.filled_by(requests * count, _ => next_line(edit reader.connection))
      time = Clock.monotonic() - start
      ending = "{1 + Int(has_edit)} Dry. Light winds. Mild."
      expected = List.filled_by(answers.size, at => "paragraph q d{at % count} {ending}")
      if answers.sorted() != expected.sorted() { panic("wrong paragraphs") }
    })
  })

  time
}

fn check_calls_go_on(layout: Layout, requests: Int) {
  usual = time_to_answer(layout, requests, has_edit: false)
  time = time_to_answer(layout, requests, has_edit: true)
  if time >= usual * 2 {
    panic("the calls took {time} with the edit, and {usual} without")
  }
}

fn main() {
  check_calls_go_on(Layout { columns: 360, rows: 360, hours: 384, districts: tiles(14, 25) }, 10)
  strips = List.filled_by(1000, column => block(column, 0, 1, 1024))
  check_calls_go_on(Layout { columns: 1024, rows: 1024, hours: 47, districts: strips }, 1)
}
