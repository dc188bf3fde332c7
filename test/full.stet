// Opens connections to the built server until it's full. Only a real memory limit fills it.
import net
import server/listener
import ./client { ask, check, next_line, with_server }

const setup_json: [u8] = embed "../example/setup.json"
const served = "districts coast hills lake"

type Client { socket: net.Conn, connection: listener.Connection }

fn Client.new(port: net.Port) -> Client {
  socket = net.connect("127.0.0.1", port)
  connection = listener.wrap_outgoing(socket.id(), 60s)
  Client { socket, connection }
}

fn Client.check_closed(edit self) {
  line = next_line(edit @connection) catch :closed { return }
  panic("expected the server to close the connection, but got {line}")
}

// Returns the clients that were served, which are all still connected.
fn fill_server(port: net.Port) -> List<Client> {
  var clients = List<Client>()
  for _ in 0..200 {
    var client = Client(port)
    client.connection.send("districts\n")
    reply = next_line(edit client.connection) catch :closed { "no reply" }
    if reply != served {
      check(reply, "error server_full")
      client.check_closed()
      return clients
    }

    clients.push(client)
  }

  panic("the server never filled up")
}

fn main() {
  with_server(setup_json, "64M", port => {
    var clients = fill_server(port)
    for edit client in clients { ask(edit client.connection, "districts", served) }

    // Waiting for the server to close its side shows that it has seen this one leave.
    var leaver = clients.pop() else panic("nobody was served")
    Net.shutdown(leaver.socket)
    leaver.check_closed()

    var newcomer = Client(port)
    ask(edit newcomer.connection, "districts", served)
  })
}
