// Takes one connection from its opening, through the lobby, to a player's visit.
import net
import tls
import server/listener
import ./commands
import ./deadline { Deadline, time_to_log_in }
import ./encryption
import ./lobby
import ./memory
import ./refusal { Refusal }
import ./stage { Stage }
import ./visit

pub const options: listener.Options = listener.Options {
  max_connections: 1_000,
  files_per_connection: 0,
  idle_timeout: time_to_log_in,
  shutdown_timeout: 4s,
}

pub fn handle_connection(edit connection: listener.Connection, identity: tls.Identity?) {
  // A connection only ever enters and acts as the character that it signed in as.
  claim before Stage.enter(_, _, name) { lobby.sign_in returned some(name) }
  claim before commands.run(name, _, _) { lobby.sign_in returned some(name) }

  // With a certificate, no line is sent or read until the handshake has succeeded.
  claim before listener.Connection.send(_, _) { identity is none or encryption.secure returned _ }
  claim before lobby.sign_in(_, _) { identity is none or encryption.secure returned _ }

  if not memory.is_under_connection_threshold() { fail listener.EndReason.full }
  deadline = Deadline.start()
  if identity is some(own) { encryption.secure(edit connection, own, deadline) }
  name =
    lobby.sign_in(edit connection, deadline) else return deadline.close_in_time(edit connection)
  visit.play(edit connection, name)
}

pub fn send_goodbye(socket: net.Conn, reason: listener.EndReason, identity: tls.Identity?) {
  claim before Net.write(_, _) { identity is none or Tls.agreed returned some(_) }

  // The listener also calls this for a client that it turns away before its handshake is done.
  if identity is not none and Tls.agreed(socket) is none { return }
  line: Text = match reason {
    :full => "BYE The server is full.\n"
    :draining => "BYE The server is shutting down.\n"
    :idle => lobby.took_too_long  // A silent client has lost its place to a newcomer.
    :too_long => Refusal.too_long.line()
    :stopped(_) | :closed | :aborted => return
  }

  _ = Net.write(socket, line)
}
