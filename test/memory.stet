// Runs the built server with too little memory for its grid.
import ./client { Client, Layout, ask, block, check, next_line, with_server, with_small_server }

// The grids take up to 50 MB, and the old ones are kept until an edit of them all is complete.
fn refuses_an_edit_that_has_no_room() {
  with_small_server((500, 500, 15), connection => {
    everywhere = "0-14 0-499 0-499"
    ask(edit connection, "edit rain {everywhere} 0; wind {everywhere} 0", "edited 1")
    ask(edit connection, "edit temperature {everywhere} 0", "edited 2")
    all = "edit rain {everywhere} 1; wind {everywhere} 1; temperature {everywhere} 1"
    ask(edit connection, all, "error out_of_memory")
    ask(edit connection, "get rain 0 0 0", "values 2 0")
    ask(edit connection, "edit rain 0-4 0-499 0-499 1", "edited 3")
  })
}

// The server keeps a slow comparison, and so an old grid, for other connections to use. Each edit
// here needs that room.
fn makes_room_for_edits_during_calls() {
  layout = Layout { columns: 1024, rows: 1024, hours: 16, districts: [block(0, 0, 1000, 1024)] }
  with_server(layout.setup(), "750M", port => {
    var editor = Client(port), reader = Client(port)
    ask(edit editor.connection, layout.fair(), "edited 1")
    for version in 2..6 {
      ask(edit reader.connection, "forecast q 0-15", "accepted q 1")
      ask(edit editor.connection, layout.edit_of_last_column(version + 5), "edited {version}")
      check(next_line(edit reader.connection), "paragraph q d0 {version} Dry. Light winds. Mild.")
    }
  })
}

// Writes `step` more hours of every element at a time, until the grid is full or the memory is.
// Each edit is either made or refused, and the server goes on answering calls.
fn fills_up_safely(size: (Int, Int, Int), rows: Int, step: Int) {
  with_small_server(size, connection => {
    var version = 0
    for first in 0..size.2 by step {
      cells = "{first}-{min(first + step, size.2) - 1} 0-{size.0 - 1} 0-{rows - 1}"
      connection.send("edit rain {cells} 1; wind {cells} 1; temperature {cells} 1\n")
      reply = next_line(edit connection)
      is_made = reply == "edited {version + 1}"

      // Such an edit leaves about half of the memory free.
      has_room = 3 * (first + step) * (rows * (4 * size.0 + 200) + 8 * size.1) < 50_000_000
      if not is_made and (has_room or reply != "error out_of_memory") {
        panic("{size}: got {reply} for {cells}")
      }

      if is_made { version += 1 }
      ask(edit connection, "forecast x {first}", "accepted x 1")
      answer = if is_made {
        "paragraph x d0 {version} Nothing to report."
      } else {
        "incomplete x d0 {version}"
      }

      check(next_line(edit connection), answer)
    }
  })
}

fn main() {
  refuses_an_edit_that_has_no_room()
  makes_room_for_edits_during_calls()
  for size in [
    (1, 1024, 384),
    (24, 1024, 384),
    (360, 360, 384),
    (513, 500, 194),
    (1024, 1024, 47),
  ] {
    for step in [1, 7, 30, 384] { fills_up_safely(size, size.1, step) }
    fills_up_safely(size, 1, 384)
  }
}
