// Opens connections to the built server until it's full. Only a real memory limit fills it.
import net
import ./client { Client, ask, check, example_setup, next_line, with_server }

const served = "districts coast hills lake"

fn check_closed(edit client: Client) {
  line = next_line(edit client.connection) catch :closed { return }
  panic("expected the server to close the connection, but got {line}")
}

// Returns the clients that were served, which are all still connected.
fn fill_server(port: net.Port) -> List<Client> {
  var clients = List<Client>()
  for _ in 0..200 {
    var client = Client(port)
    client.connection.send("districts\n")
    reply = next_line(edit client.connection) catch :closed { "no reply" }
    if reply != served {
      check(reply, "error server_full")
      check_closed(edit client)
      return clients
    }

    clients.push(client)
  }

  panic("the server never filled up")
}

fn main() {
  with_server(example_setup, "64M", port => {
    var clients = fill_server(port)
    for edit client in clients { ask(edit client.connection, "districts", served) }

    // Waiting for the server to close its side shows that it has seen this one leave.
    var leaver = clients.pop() else panic("nobody was served")
    Net.shutdown(leaver.socket)
    check_closed(edit leaver)

    var newcomer = Client(port)
    ask(edit newcomer.connection, "districts", served)
  })
}
