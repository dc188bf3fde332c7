// Times the built server while an edit lands that touches none of the running calls.
import net
import tasks
import server/listener
import ./client { Client, Layout, ask, block, check, check_within, next_line, tiles, with_server }

// Runs `scenario`, and returns the longest that a new client waited meanwhile.
fn longest_wait(port: net.Port, scenario: fn() fails listener.EndReason) -> Duration {
  var longest = 0s
  tasks.cancel_when_with(edit longest, scenario, so_far => {
    while tasks.sleep(50ms) is :woke {
      start = Clock.monotonic()
      list_districts(port) catch reason {
        if not tasks.is_canceled() { panic("a new client wasn't served: {reason}") }
      }

      so_far = max(so_far, Clock.monotonic() - start)
    }
  })

  longest
}

fn list_districts(port: net.Port) {
  var client = Client(port)
  client.connection.send("districts\n")
  check(next_line(edit client.connection).first_bytes(12), "districts d0")
}

data Times { answers: Duration, longest_wait: Duration }

// Times that many requests for every district and hour.
fn time_requests(layout: Layout, requests: Int, has_edit: Bool) -> Times {
  var times = Times { answers: forever, longest_wait: forever }
  with_server(layout.setup(), "2500M", port => {
    var editor = Client(port), reader = Client(port)
    ask(edit editor.connection, layout.fair(), "edited 1")
    waited = longest_wait(port, () => {
      start = Clock.monotonic()
      count = layout.districts.size
      for _ in 0..requests {
        ask(edit reader.connection, "forecast q 0-{layout.hours - 1}", "accepted q {count}")
      }

      if has_edit {
        ask(edit editor.connection, layout.edit_of_last_column(9), "edited 2")
      }

      answers = List.filled_by(requests * count, _ => next_line(edit reader.connection))
      times.answers = Clock.monotonic() - start
      ending = "{1 + Int(has_edit)} Dry. Light winds. Mild."
      expected = List.filled_by(answers.size, at => "paragraph q d{at % count} {ending}")
      if answers.sorted() != expected.sorted() { panic("wrong paragraphs") }
    })

    times.longest_wait = waited
  })

  times
}

fn check_calls_go_on(layout: Layout, requests: Int, patience: Duration) {
  usual = time_requests(layout, requests, has_edit: false)
  edited = time_requests(layout, requests, has_edit: true)
  check_within("the calls", edited.answers, usual.answers * 2)
  check_within("a new client's reply", max(usual.longest_wait, edited.longest_wait), patience)
}

// Returns once the server has checked the reader's calls against the latest grid.
fn request(edit reader: Client, line: Str) {
  reader.connection.send("{line}\n")
  loop {
    reply = next_line(edit reader.connection)
    if reply.starts_with("accepted ") { return }
    if reply.words().first() is not some("paragraph" | "bulletin") { panic("got {reply}") }
  }
}

// The first three workstations each use nearly all of their cell-hours, in a different way: on
// cells that are apart, on periods of one hour, and on districts that overlap. Twenty more have
// calls that cross every row.
fn check_hardest_calls(patience: Duration) {
  comb = List.filled_by(512, tooth => block(2 * tooth, 0, 1, 1024)).join(", ")
  districts = [comb, block(0, 0, 100, 1024)] + List.filled(470, block(0, 0, 1023, 1024))
  layout = Layout { columns: 1024, rows: 1024, hours: 47, districts }
  periods = List.filled_by(32, hour => "P={hour}").join(",")
  var workloads: List<List<Text>> = [
    List.filled(20, "forecast q 0-46 d0"),
    List.filled(29, "bulletin q 6 {periods} d0"),
    ["forecast q 0 {List.filled_by(470, at => "d{at + 2}").join(" ")}"],
  ]

  workloads.grow_by(20, ["forecast q 0-46 d1", "forecast q 0-46 d1", "forecast q 0-46 d1"])
  with_server(layout.setup(), "2500M", port => {
    var editor = Client(port), readers = workloads.map(_ => Client(port))
    ask(edit editor.connection, layout.fair(), "edited 1")
    waited = longest_wait(port, () => {
      for at, lines in workloads {
        for line in lines { request(edit readers[at], line) }
      }

      ask(edit editor.connection, layout.edit_of_last_column(9), "edited 2")
      start = Clock.monotonic()
      tasks.each(edit readers, (_, reader) => request(edit reader, "forecast last 0 d1"))
      check_within("the busy clients' replies", Clock.monotonic() - start, patience)
    })

    check_within("a new client's reply", waited, patience)
  })
}

fn main() {
  squares = Layout { columns: 360, rows: 360, hours: 384, districts: tiles(14, 25) }
  districts = List.filled_by(1000, column => block(column, 0, 1, 1024))
  strips = Layout { columns: 1024, rows: 1024, hours: 47, districts }

  // A client may wait 2 seconds where this request takes that long, and more on a slower machine.
  patience = max(2s, time_requests(strips, 1, has_edit: false).answers)
  check_calls_go_on(squares, 10, patience)
  check_calls_go_on(strips, 1, patience)
  check_hardest_calls(patience * 2)  // It has three full quotas to check, and 20 other connections.
}
