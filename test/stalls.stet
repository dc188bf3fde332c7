// Times the built server while an edit lands that touches none of the running calls.
import net
import tasks
import ./client { Client, Layout, ask, block, check, next_line, tiles, with_server }

// Runs `scenario`, and checks that a new client never waits as long as `patience` meanwhile.
fn with_newcomers<E>(port: net.Port, patience: Duration, scenario: fn() fails E) {
  tasks.cancel_when(scenario, () => {
    while tasks.sleep(50ms) is :woke {
      start = Clock.monotonic()
      list_districts(port) catch reason {
        if not tasks.is_canceled() { panic("a new client wasn't served: {reason}") }
      }

      waited = Clock.monotonic() - start
      if waited >= patience { panic("a new client waited {waited}") }
    }
  })
}

fn list_districts(port: net.Port) {
  var client = Client(port)
  client.connection.send("districts\n")
  check(next_line(edit client.connection).first_bytes(12), "districts d0")
}

// Fills the grid, and returns how long a client may be kept waiting. That's 2 seconds, unless this
// machine is so slow that an edit alone takes much of that.
fn fill(edit editor: Client, layout: Layout) -> Duration {
  start = Clock.monotonic()
  ask(edit editor.connection, layout.fair(), "edited 1")
  max(2s, (Clock.monotonic() - start) * 5)
}

fn edit_last_column(edit editor: Client, layout: Layout) {
  patch = "0-{layout.hours - 1} {layout.columns - 1} 0-{layout.rows - 1} 9"
  ask(edit editor.connection, "edit rain {patch}; wind {patch}; temperature {patch}", "edited 2")
}

// How long it takes to answer that many requests for every district and hour.
fn time_to_answer(layout: Layout, requests: Int, has_edit: Bool) -> Duration {
  var time = forever
  with_server(layout.setup(), "2500M", port => {
    var editor = Client(port), reader = Client(port)
    with_newcomers(port, fill(edit editor, layout), () => {
      start = Clock.monotonic()
      count = layout.districts.size
      for _ in 0..requests {
        ask(edit reader.connection, "forecast q 0-{layout.hours - 1}", "accepted q {count}")
      }

      if has_edit { edit_last_column(edit editor, layout) }
      answers = List.filled_by(requests * count, _ => next_line(edit reader.connection))
      time = Clock.monotonic() - start
      ending = "{1 + Int(has_edit)} Dry. Light winds. Mild."
      expected = List.filled_by(answers.size, at => "paragraph q d{at % count} {ending}")
      if answers.sorted() != expected.sorted() { panic("wrong paragraphs") }
    })
  })

  time
}

fn check_calls_go_on(layout: Layout, requests: Int) {
  usual = time_to_answer(layout, requests, has_edit: false)
  time = time_to_answer(layout, requests, has_edit: true)
  if time >= usual * 2 {
    panic("the calls took {time} with the edit, and {usual} without")
  }
}

// Returns once the server has checked the reader's calls against the latest grid.
fn request(edit reader: Client, line: Str) {
  reader.connection.send("{line}\n")
  loop {
    reply = next_line(edit reader.connection)
    if reply.starts_with("accepted ") { return }
    if reply.words().first() is not some("paragraph" | "bulletin") { panic("got {reply}") }
  }
}

// The first three workstations each use nearly all of their cell-hours, in a different way: on
// cells that are apart, on periods of one hour, and on districts that overlap. Twenty more have
// calls that cross every row.
fn check_hardest_calls() {
  comb = List.filled_by(512, tooth => block(2 * tooth, 0, 1, 1024)).join(", ")
  districts = [comb, block(0, 0, 100, 1024)] + List.filled(470, block(0, 0, 1023, 1024))
  layout = Layout { columns: 1024, rows: 1024, hours: 47, districts }
  periods = List.filled_by(32, hour => "P={hour}").join(",")
  var workloads: List<List<Text>> = [
    List.filled(20, "forecast q 0-46 d0"),
    List.filled(29, "bulletin q 6 {periods} d0"),
    ["forecast q 0 {List.filled_by(470, at => "d{at + 2}").join(" ")}"],
  ]

  workloads.grow_by(20, ["forecast q 0-46 d1", "forecast q 0-46 d1", "forecast q 0-46 d1"])
  with_server(layout.setup(), "2500M", port => {
    var editor = Client(port), readers = workloads.map(_ => Client(port))
    with_newcomers(port, fill(edit editor, layout), () => {
      for at, lines in workloads {
        for line in lines { request(edit readers[at], line) }
      }

      edit_last_column(edit editor, layout)
      for edit reader in readers { request(edit reader, "forecast last 0 d1") }
    })
  })
}

fn main() {
  check_calls_go_on(Layout { columns: 360, rows: 360, hours: 384, districts: tiles(14, 25) }, 10)
  strips = List.filled_by(1000, column => block(column, 0, 1, 1024))
  check_calls_go_on(Layout { columns: 1024, rows: 1024, hours: 47, districts: strips }, 1)
  check_hardest_calls()
}
