// Times the built server on commands that are sent without waiting for replies, while calls run.
import tasks
import server/listener
import ./client { Client, Layout, ask, check, check_within, next_line, tiles, with_server }

data Exchange { command: Text, reply: Text }

// Requests every district and hour, then makes the exchanges, and returns how long it all took.
// Each district's paragraph has to arrive once. Each of the bystanders makes the same request.
fn time_burst(
  layout: Layout,
  exchanges: [Exchange],
  bystanders: Int,
  is_shared: Bool,
  limit: Duration,
) -> Duration {
  var time = forever
  with_server(layout.setup(), "2500M", port => {
    var reader = Client(port), other = Client(port), answered = Set<Text>()
    count = layout.districts.size
    ask(edit other.connection, layout.fair(), "edited 1")
    start = Clock.monotonic()
    request = "forecast q 0-{layout.hours - 1}"
    var busy = List.filled_by(bystanders, _ => Client(port))
    for edit client in busy { ask(edit client.connection, request, "accepted q {count}") }
    ask(edit reader.connection, request, "accepted q {count}")

    edit sender = if is_shared { reader } else { other }
    socket = sender.socket.id()
    tasks.cancel_when_with(edit busy, () => {
      _ = tasks.all(
        () => {
          for exchange in exchanges {
            var line = next_line(edit sender.connection)
            while is_about_call(line, edit answered) { line = next_line(edit sender.connection) }
            check(line, exchange.reply)
            check_within("the replies", Clock.monotonic() - start, limit)
          }
        },
        () => {
          var writer = listener.wrap_outgoing(socket, 60s)
          for exchange in exchanges { writer.send("{exchange.command}\n") }
          writer.flush()
        },
      )
    }, keep_reading)

    while answered.size < count {
      line = next_line(edit reader.connection)
      if not is_about_call(line, edit answered) { panic("got {line}") }
    }

    time = Clock.monotonic() - start
    check_within("the paragraphs", time, limit)
  })

  time
}

// Until it's canceled. The server stops working for a client that doesn't read.
fn keep_reading(edit clients: List<Client>) {
  tasks.each(edit clients, (_, client) => {
    loop {
      _ = next_line(edit client.connection) catch _ { return }
    }
  })

  _ = tasks.sleep(forever)
}

// Adds a paragraph's district to `answered`.
fn is_about_call(line: Str, edit answered: Set<Text>) -> Bool {
  ["paragraph", "q", district, ..] =
    line.words().list() else return line.starts_with("restarted q ")
  if not answered.add(district) { panic("{district} was answered twice") }
  true
}

fn check_either_connection(layout: Layout, exchanges: [Exchange], bystanders: Int) {
  usual = time_burst(layout, exchanges, bystanders, is_shared: false, limit: forever)
  _ = time_burst(layout, exchanges, bystanders, is_shared: true, limit: usual * 2)
}

// One for each element, hour and district of 50 by 50, with the district changing fastest.
fn edits_of_everything() -> List<Exchange> {
  var edits = List<Exchange>()
  for (element, value) in [("rain", 50), ("wind", 25), ("temperature", 22)] {
    for at in 0..168 * 100 {
      (hour, x, y) = (at / 100, at % 10 * 50, at / 10 % 10 * 50)
      command = "edit {element} {hour} {x}-{x + 49} {y}-{y + 49} {value}"
      edits.push(Exchange { command, reply: "edited {edits.size + 2}" })
    }
  }

  edits
}

// These keep every call restarting, and each costs far less than a turn, or than checking the
// calls.
fn small_commands(layout: Layout) -> List<Exchange> {
  var exchanges = List<Exchange>()
  for at in 0..20_000 {
    (hour, row, value) = (at % layout.hours, at * 7 % layout.rows, at % 19)
    cells = "wind {hour} 0-{layout.columns - 1} {row}"
    exchanges.push(Exchange { command: "edit {cells} {value}", reply: "edited {at + 2}" })
    exchanges.push(Exchange {
      command: "get wind {hour} 0 {row}",
      reply: "values {at + 2} {value}",
    })

    exchanges.push(Exchange { command: "edit {cells} -1", reply: "error bad_value" })
  }

  exchanges
}

// The edits touch no district, and there's always another waiting until the last paragraph is in.
fn check_calls_finish(layout: Layout) {
  usual = time_burst(layout, [], bystanders: 0, is_shared: true, limit: forever)
  with_server(layout.setup(), "2500M", port => {
    var client = Client(port), answered = Set<Text>()
    count = layout.districts.size
    ask(edit client.connection, layout.fair(), "edited 1")
    start = Clock.monotonic()
    ask(edit client.connection, "forecast q 0-{layout.hours - 1}", "accepted q {count}")
    socket = client.socket.id()
    tasks.cancel_when(
      () => {
        while answered.size < count {
          line = next_line(edit client.connection)
          if not is_about_call(line, edit answered) { check(line.cut(' ').0, "edited") }
          check_within("the paragraphs", Clock.monotonic() - start, usual * 10)
        }
      },
      () => {
        var writer = listener.wrap_outgoing(socket, 60s)
        edits =
          List.filled_by(100, value => "edit rain 0 {layout.columns - 1} 0-99 {value}\n").join("")
        loop {
          writer.send(edits) catch _ { return }
        }
      },
    )
  })
}

fn main() {
  squares = Layout { columns: 500, rows: 500, hours: 168, districts: tiles(10, 50) }
  check_either_connection(squares, edits_of_everything(), bystanders: 0)
  parishes = Layout { columns: 310, rows: 310, hours: 384, districts: tiles(31, 10) }
  check_either_connection(parishes, small_commands(parishes), bystanders: 1)
  check_calls_finish(Layout { ..squares, columns: 501 })
}
