// forecast-wording --listen HOST:PORT --setup FILE
//
// Turns forecasters' hourly grids into worded district forecasts. README.md has the protocol.

import cli
import net
import settings
import shared_state
import tasks
import server/listener
import ./comparison_cache { ComparisonCache }
import ./grid { Grid }
import ./setup { Setup, SetupFile }
import ./talk { Latest }

data Options is cli.Cli {
  listen: net.Address,  // where workstations connect
  setup: cli.File,      // the JSON file with the grid's size, the districts and the phrase table
}

// The exit code is 2 for a bad option or setup, and 1 for any other failure.
fn main() {
  options = cli.read<Options>("forecast-wording")
  address = options.listen
  setup = Setup(settings.json_file<SetupFile>(options.setup.path()))
  with Latest = shared_state.new(Grid.new(setup.shape)),
      ComparisonCache = comparison_cache.empty() {
    has_listened = listener.serve(
      address.host,
      address.port,
      talk.options,
      port => Console.line("listening on {address.line_with_port(port)}"),
      connection => talk.handle_connection(edit connection, setup),
      talk.send_goodbye,
      background: comparison_cache.forget_regularly,
    )
    if not has_listened { tasks.quit(1) }
  }
}
