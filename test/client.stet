// What the scripts share, to talk to the built server.
import exec
import io
import net
import settings
import server/listener

pub const example_setup: [u8] = embed "../example/setup.json"

pub type Client { pub socket: net.Conn, pub connection: listener.Connection }

pub fn Client.new(port: net.Port) -> Client {
  socket = net.connect("127.0.0.1", port)
  connection = listener.wrap_outgoing(socket.id(), 60s)
  Client { socket, connection }
}

pub fn next_line(edit connection: listener.Connection) -> Text {
  connection.read_line(8 << 20).utf8_lossy()
}

pub fn check(actual: Str, expected: Str) {
  if actual != expected {
    panic("expected {expected}, but got {actual.first_bytes(200)}")
  }
}

pub fn check_within(what: Str, time: Duration, limit: Duration) {
  if time >= limit { panic("{what} took {time}, and not under {limit}") }
}

pub fn ask(edit connection: listener.Connection, line: Str, expected: Str) {
  connection.send("{line}\n")
  check(next_line(edit connection), expected)
}

// Runs `scenario` against a new server, and gives it the port. `memory` is the server's limit.
pub fn with_server<E>(setup: [u8], memory: Setting, scenario: fn(net.Port) fails E) {
  program = Env.get("PROGRAM") else panic("PROGRAM isn't set")
  port = settings.port("PORT") else panic("PORT isn't set")
  io.save("setup.json", setup)
  command = exec.any_program(program, ["--listen", "127.0.0.1:{port}", "--setup", "setup.json"])
  limit = exec.EnvVar { name: "STET_MEMORY", value: memory }
  :started(server) = exec.start(command, exec.Start { output: :pipe, settings: [limit] })
    else panic("the server didn't start")
  if Exec.stream(server, :output)?.next() is none { panic("the server didn't start") }

  scenario(port)
  if exec.stop(server, :term, 10s) is not :exited(0) { panic("the server didn't stop cleanly") }
}

// Runs `scenario` against a new server, whose one district, "corner", is the first cell. `size` is
// the grid's columns, rows and hours, and the server has 100 MB of memory.
pub fn with_small_server<E>(size: (Int, Int, Int), scenario: fn(edit listener.Connection) fails E) {
  setup = `
    {
      "grid": {SIZE},
      "districts": [{"name": "corner", "blocks": [{"columns": [0, 0], "rows": [0, 0]}]}],
      "wording": {
        "coverage": {"widespread": 80, "scattered": 20},
        "phrases": {"rain": [], "wind": [], "temperature": []}
      }
    }
    `.replace("SIZE", "\"columns\": {size.0}, \"rows\": {size.1}, \"hours\": {size.2}")

  with_server(setup, "100M", port => {
    socket = net.connect("127.0.0.1", port)
    var connection = listener.wrap_outgoing(socket.id(), 60s)
    scenario(edit connection)
    Net.shutdown(socket)
  })
}

// A grid, and each of its districts' blocks as JSON. The districts are named d0, d1 and so on.
pub data Layout { columns: Int, rows: Int, hours: Int, districts: List<Text> }

pub fn block(left: Int, top: Int, width: Int, height: Int) -> Text {
  "\{\"columns\": [{left}, {left + width - 1}], \"rows\": [{top}, {top + height - 1}]}"
}

// Squares that tile a larger one, row by row.
pub fn tiles(across: Int, side: Int) -> List<Text> {
  List.filled_by(across * across, at => block(at % across * side, at / across * side, side, side))
}

// It has the example's wording.
pub fn Layout.setup(self) -> List<u8> {
  districts = List.filled_by(@districts.size, at => {
    "\{\"name\": \"d{at}\", \"blocks\": [{@districts[at]}]}"
  })

  grid = "\{\"columns\": {@columns}, \"rows\": {@rows}, \"hours\": {@hours}}"
  wording = example_setup.cut_bytes(`"wording"`).1 else panic("the example has no wording")
  concat(["\{\"grid\": {grid}, \"districts\": [{districts.join(", ")}], \"wording\"", wording])
}

// An edit that fills the grid with fair weather.
pub fn Layout.fair(self) -> Text {
  cells = "0-{@hours - 1} 0-{@columns - 1} 0-{@rows - 1}"
  "edit rain {cells} 0; wind {cells} 5; temperature {cells} 15"
}

pub fn Layout.edit_of_last_column(self, value: Int) -> Text {
  patch = "0-{@hours - 1} {@columns - 1} 0-{@rows - 1} {value}"
  "edit rain {patch}; wind {patch}; temperature {patch}"
}
