// Handles one connection. It carries out each command and sends the reply, and between commands it
// gives the connection's calls their turns.
import net
import shared_state { SharedState }
import tasks
import server/config
import server/listener
import ./calls { Call, Calls, Product }
import ./comparison_cache { ComparisonCache }
import ./elements { Element }
import ./grid { Grid, Patch }
import ./message { MaxLength }
import ./protocol { parse_command }
import ./refusal { Refusal }
import ./setup { Name, Setup }
import ./shape { Block, Span }

// The grid that connections share.
pub shared port Latest = SharedState<Grid>

const max_line_size = 8 << 20   // This has room for a value for each cell of the largest grid.
const cells_per_turn = 200_000  // This is a few milliseconds of work.

// The calls hold an old grid until their next turn, so they get one after each large edit.
const max_time_for_commands = 20ms

pub const options: listener.Options = listener.Options {
  idle_timeout: 1h,  // A forecaster may think for a long time between edits.
  read_timeout: 60s,
  shutdown_timeout: 4s,  // Unfinished calls get all but the last 0.6 s of this.
  limits: tasks.Limits { cpu: :per_slice(10s), memory: 512 << 20 },
  queues_new_callers: false,  // Running calls look like overload, and would keep newcomers waiting.
  files_per_connection: 0,
  memory_per_connection: 1 << 20,
}

// `calls` is none between requests, so that an idle connection doesn't keep an old grid in memory.
type Session { setup: read Setup, calls: Calls? = none }

pub fn handle_connection(edit connection: listener.Connection, setup: Setup) {
  var session = Session { setup }
  loop {
    // Waiting commands get as much time as the calls just had, so that neither starves the other.
    var time_left = min(session.work(edit connection), max_time_for_commands)
    while session.next_line(edit connection) is some(line) {
      start = Clock.monotonic()

      // An unknown command closes the connection, since the client may speak some other protocol.
      reply = session.reply_to(line) else return connection.send("error unknown_command\n")
      time_left -= Clock.monotonic() - start
      connection.send("{reply}\n")
      if time_left <= 0s { break }
    }
  }
}

// While there are calls to work on, this doesn't wait, and returns none if no line has arrived.
fn Session.next_line(edit self, edit connection: listener.Connection) -> List<u8>? {
  if @calls is none {
    connection.mark_idle()  // A shutdown doesn't wait for a connection that is between requests.
    return connection.read_line(max_line_size)
  }

  // `line_if_arrived` would give every other busy connection a turn before each line.
  if connection.buffered().has('\n') { return connection.read_line(max_line_size) }

  // The connection isn't marked idle here, so a shutdown waits for its calls, and doesn't fail this
  // read with :draining.
  line_if_arrived(edit connection) catch reason {
    // A client that has closed its sending side, as nc does, still expects its paragraphs.
    if reason is :closed {
      while @calls is not none { _ = @work(edit connection) }
      connection.mark_idle()
    }

    fail reason
  }
}

const never_woken = tasks.Notify.new()

// `read_line_or` waits for a line until its test is true, and tries the test first and then at each
// wake. With a test that's always true it never waits, so nothing has to wake it.
fn line_if_arrived(edit connection: listener.Connection) -> List<u8>? {
  connection.read_line_or(max_line_size, never_woken, () => true)
}

// Gives the calls a turn, sends what came of it, and lets the other connections run. Returns how
// long the turn itself took.
fn Session.work(edit self, edit connection: listener.Connection) -> Duration {
  edit calls = @calls else return 0s
  start = Clock.monotonic()
  lines = advance(edit calls)
  time = Clock.monotonic() - start
  if calls.is_empty() { @calls = none }
  connection.send(lines)
  connection.flush()
  if tasks.sleep(0s) is not :woke { fail listener.EndReason.aborted }
  time
}

// Returns a line about each call that restarts or finishes.
fn advance(edit calls: Calls) -> Text uses Latest, ComparisonCache, Clock, tasks {
  // Nothing here waits and lets an edit in, so a call always finishes on the latest grid.
  claim never uses tasks except [shared_state.read]
  claim before Calls.take_turn { catch_up returned _ }

  restarted = catch_up(edit calls)
  answers = calls.take_turn(cells_per_turn)
  lines = answers.map(answer => answer.line(calls.wording.links, calls.grid.version))
  restarted + lines.join("")
}

// Moves the calls to the latest grid, and returns a line about each that has to restart.
fn catch_up(edit calls: Calls) -> Text {
  if shared_state.read(Latest, grid => grid.version) == calls.grid.version { return "" }
  latest = shared_state.read(Latest, grid => grid)
  start = Clock.monotonic()
  var comparison = ComparisonCache.compare(calls.grid, latest)
  restarted = calls.switch_grid(edit comparison)
  if comparison_cache.is_worth_keeping(Clock.monotonic() - start) {
    ComparisonCache.keep(comparison)
  }

  restarted.map(call => "restarted {call.label(calls.grid.version)}\n").join("")
}

fn Session.reply_to(edit self, line: [u8]) -> Text? {
  {
    match try parse_command(line) {
      :edit_grid(patches) => edit_grid(patches)
      :districts => "districts {@setup.districts.keys().join(" ")}"
      :ask(request, product, max_length, names) => @start_calls(request, product, max_length, names)
      :get(element, hour, block) => {
        shared_state.read(Latest, grid => list_values(grid, element, hour, block))
      }
    }
  } catch Refusal(refusal) {
    error_line(refusal)
  }
}

fn error_line(refusal: Refusal) -> Text { "error {refusal.name}" }

// Starts a call for each district that's named, or for all of them if none is.
fn Session.start_calls(
  edit self,
  request: Name,
  product: Product,
  max_length: MaxLength?,
  names: [Name],
) -> Text {
  // A request adds nothing to the grid, but its calls need memory to work in. If that's short, a
  // refusal now is better than a reset later, which would lose all of the connection's calls.
  make_room(0)
  districts = if names.is_empty() {
    @setup.districts.values()
  } else {
    Set.of(names).map(name => @setup.districts.get(name) else fail Refusal.unknown_district)
  }

  if @calls is none {
    @calls = Calls(@setup.wording, shared_state.read(Latest, grid => grid))
  }

  edit calls = @calls else panic("it was just set")

  // This comes first, or a new call would be restarted by an edit that was made before it.
  restarted = catch_up(edit calls)
  added = districts.map(district => Call { request, district, product, max_length })
  calls.add(added) catch refusal { return restarted + error_line(refusal) }
  "{restarted}accepted {request} {districts.size}"
}

fn edit_grid(patches: [Patch]) -> Text {
  bytes = shared_state.read(Latest, grid => grid.memory_for(patches))
  make_room(bytes)
  shared_state.change(Latest, (grid, _) => {
    grid.apply(patches)
    "edited {grid.version}"
  })
}

// Refuses the command unless the server can grow by that much. The old grid that a kept comparison
// holds is given up first.
fn make_room(bytes: Int) {
  if config.has_memory_for_growth(bytes) { return }
  ComparisonCache.forget()
  if not config.has_memory_for_growth(bytes) { fail Refusal.out_of_memory }
}

fn list_values(grid: Grid, element: Element, hour: Span, block: Block) -> Text {
  if not (grid.shape.has_hours(hour) and grid.shape.has_block(block)) { fail Refusal.outside_grid }
  var reply = "values {grid.version}"
  for row in block.rows.first..=block.rows.last {
    for cell in grid.cells(element, hour.first, row, block.columns) {
      reply.add(if cell is some(value) { " {value}" } else { " ." })
    }
  }

  reply
}

// The listener calls this whenever a connection ends, unless handle_connection returned normally.
pub fn send_goodbye(socket: net.Conn, reason: listener.EndReason) {
  match reason {
    :full => _ = Net.write(socket, "error server_full\n")
    :too_long => _ = Net.write(socket, "error line_too_long\n")
    :draining | :idle | :stopped(_) | :closed | :aborted => {}
  }
}
