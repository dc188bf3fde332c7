// What the scripts share, to talk to the built server.
import exec
import io
import net
import settings
import server/listener

pub const example_setup: [u8] = embed "../example/setup.json"

pub type Client { pub socket: net.Conn, pub connection: listener.Connection }

pub fn Client.new(port: net.Port) -> Client {
  socket = net.connect("127.0.0.1", port)
  connection = listener.wrap_outgoing(socket.id(), 60s)
  Client { socket, connection }
}

pub fn next_line(edit connection: listener.Connection) -> Text {
  connection.read_line(8 << 20).utf8_lossy()
}

pub fn check(actual: Str, expected: Str) {
  if actual != expected {
    panic("expected {expected}, but got {actual.first_bytes(200)}")
  }
}

pub fn check_within(what: Str, time: Duration, limit: Duration) {
  if time >= limit { panic("{what} took {time}, and not under {limit}") }
}

pub fn ask(edit connection: listener.Connection, line: Str, expected: Str) {
  connection.send("{line}\n")
  check(next_line(edit connection), expected)
}

// Runs `scenario` against a new server, and then stops that. `memory` is the server's limit. A
// script starts in an empty folder, with the program's path in PROGRAM and a free port in PORT.
pub fn with_server<R, E>(setup: [u8], memory: Setting, scenario: fn(net.Port) -> R fails E) -> R {
  program = Env.get("PROGRAM") else panic("PROGRAM isn't set")
  port = settings.port("PORT") else panic("PORT isn't set")
  io.save("setup.json", setup)
  command = exec.any_program(program, ["--listen", "127.0.0.1:{port}", "--setup", "setup.json"])
  limit = exec.EnvVar { name: "STET_MEMORY", value: memory }
  start = exec.Start { output: :pipe, error: :inherit, settings: [limit] }
  :started(server) = exec.start(command, start) else panic("the server didn't start")
  if Exec.stream(server, :output)?.next() is none { panic("the server didn't start") }

  outcome = scenario(port)
  if exec.stop(server, :term, 10s) is not :exited(0) { panic("the server didn't stop cleanly") }
  outcome
}

// Runs `scenario` against a new server, whose one district is the first cell. `size` is the grid's
// columns, rows and hours. The server has no phrases, and 100 MB of memory.
pub fn with_small_server<E>(size: (Int, Int, Int), scenario: fn(edit listener.Connection) fails E) {
  (columns, rows, hours) = size
  wording = wording_with(`"rain": [], "wind": [], "temperature": []`)
  layout = Layout { columns, rows, hours, districts: [block(0, 0, 1, 1)], wording }
  with_server(layout.setup(), "100M", port => {
    var client = Client(port)
    scenario(edit client.connection)
    Net.shutdown(client.socket)
  })
}

// A grid, with each of its districts' blocks and its wording as JSON. The districts are named d0,
// d1 and so on.
pub data Layout {
  columns: Int,
  rows: Int,
  hours: Int,
  districts: List<Text>,
  wording: Text = example_wording(),
}

// It's the last thing in the example's file.
fn example_wording() -> Text {
  rest = example_setup.cut_bytes(`"wording":`).1 else panic("the example has no wording")
  rest.cut_last('}').0.utf8_lossy()
}

pub fn wording_with(phrases: Str) -> Text {
  `{"coverage": {"widespread": 80, "scattered": 20}, "phrases": {PHRASES}}`.replace(
    "PHRASES",
    phrases,
  )
}

pub fn block(left: Int, top: Int, width: Int, height: Int) -> Text {
  "\{\"columns\": [{left}, {left + width - 1}], \"rows\": [{top}, {top + height - 1}]}"
}

// Squares that tile a larger one, row by row.
pub fn tiles(across: Int, side: Int) -> List<Text> {
  List.filled_by(across * across, at => block(at % across * side, at / across * side, side, side))
}

pub fn Layout.setup(self) -> Text {
  districts = List.filled_by(@districts.size, at => {
    "\{\"name\": \"d{at}\", \"blocks\": [{@districts[at]}]}"
  })

  grid = "\{\"columns\": {@columns}, \"rows\": {@rows}, \"hours\": {@hours}}"
  "\{\"grid\": {grid}, \"districts\": [{districts.join(", ")}], \"wording\": {@wording}}"
}

// An edit that fills the grid with fair weather.
pub fn Layout.fair(self) -> Text {
  cells = "0-{@hours - 1} 0-{@columns - 1} 0-{@rows - 1}"
  "edit rain {cells} 0; wind {cells} 5; temperature {cells} 15"
}

pub fn Layout.edit_of_last_column(self, value: Int) -> Text {
  patch = "0-{@hours - 1} {@columns - 1} 0-{@rows - 1} {value}"
  "edit rain {patch}; wind {patch}; temperature {patch}"
}
