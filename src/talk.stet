// Handles one connection.
import net
import server/listener
import ./lobby
import ./refusal { Refusal }
import ./world { World }

pub const options: listener.Options = listener.Options {
  max_connections: 1_000,
  files_per_connection: 0,
  idle_timeout: 5m,
  shutdown_timeout: 4s,
}

pub fn handle_connection(edit connection: listener.Connection, world: World) {
  name = lobby.sign_in(edit connection) else return
  connection.send(world.rooms[world.start].line())
  connection.send("OK Welcome, {name}.\n")
}

pub fn send_goodbye(socket: net.Conn, reason: listener.EndReason) {
  line: Text = match reason {
    :full => "BYE The server is full.\n"
    :draining => "BYE The server is shutting down.\n"
    :idle => "BYE You took too long to log in.\n"
    :too_long => Refusal.too_long.line()
    :stopped(_) | :closed | :aborted => return
  }

  _ = Net.write(socket, line)
}
