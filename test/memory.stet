// Runs the built server with too little memory for its grid.
import ./client { ask, with_small_server }

// The grids take about 50 MB, and the old ones are kept until an edit of them all is complete.
fn refuses_an_edit_that_has_no_room() {
  with_small_server((500, 500, 20), connection => {
    everywhere = "0-19 0-499 0-499"
    ask(edit connection, "edit rain {everywhere} 0; wind {everywhere} 0", "edited 1")
    ask(edit connection, "edit temperature {everywhere} 0", "edited 2")
    all = "edit rain {everywhere} 1; wind {everywhere} 1; temperature {everywhere} 1"
    ask(edit connection, all, "error out_of_memory")
    ask(edit connection, "get rain 0 0 0", "values 2 0")
    ask(edit connection, "edit rain {everywhere} 1", "edited 3")
  })
}

fn main() { refuses_an_edit_that_has_no_room() }
