// Handles one connection: it reads each line, parses it, and sends the reply.
import net
import shared_state { SharedState }
import tasks
import server/config
import server/listener
import ./elements { Element }
import ./grid { Grid, Patch }
import ./protocol { parse_command }
import ./refusal { Refusal }
import ./setup { Setup }
import ./shape { Block, Span }

// The grid is all that connections share.
pub shared port Latest = SharedState<Grid>

const max_line_size = 8 << 20  // This has room for a value for each cell of the largest grid.

pub const options: listener.Options = listener.Options {
  idle_timeout: 1h,  // A forecaster may think for a long time between edits.
  read_timeout: 60s,
  shutdown_timeout: 4s,
  limits: tasks.Limits { cpu: :per_slice(10s), memory: 512 << 20 },
  files_per_connection: 0,
  memory_per_connection: 1 << 20,
}

pub fn handle_connection(edit connection: listener.Connection, setup: Setup) {
  loop {
    connection.mark_idle()  // A shutdown doesn't wait for a connection that is between requests.
    line = connection.read_line(max_line_size)

    // An unknown command closes the connection, since the client may speak some other protocol.
    reply = reply_to(line, setup) else return connection.send("error unknown_command\n")
    connection.send("{reply}\n")
  }
}

fn reply_to(line: [u8], setup: Setup) -> Text? {
  {
    match try parse_command(line) {
      :edit_grid(patches) => edit_grid(patches)
      :districts => "districts {setup.districts.map(district => district.name).join(" ")}"
      :get(element, hour, block) => {
        shared_state.read(Latest, grid => list_values(grid, element, hour, block))
      }
    }
  } catch Refusal(refusal) {
    "error {refusal.name}"
  }
}

fn edit_grid(patches: [Patch]) -> Text {
  if not config.has_memory_for_growth() { fail Refusal.out_of_memory }
  shared_state.change(Latest, (grid, _) => {
    grid.apply(patches)
    "edited {grid.version}"
  })
}

fn list_values(grid: Grid, element: Element, hour: Span, block: Block) -> Text {
  if not (grid.shape.has_hours(hour) and grid.shape.has_block(block)) { fail Refusal.outside_grid }
  var reply = "values {grid.version}"
  for row in block.rows.first..=block.rows.last {
    for cell in grid.cells(element, hour.first, row, block.columns) {
      reply.add(if cell is some(value) { " {value}" } else { " ." })
    }
  }

  reply
}

// The listener calls this whenever a connection ends, unless handle_connection returned normally.
pub fn send_goodbye(socket: net.Conn, reason: listener.EndReason) {
  match reason {
    :full => _ = Net.write(socket, "error server_full\n")
    :too_long => _ = Net.write(socket, "error line_too_long\n")
    :draining | :idle | :stopped(_) | :closed | :aborted => {}
  }
}
