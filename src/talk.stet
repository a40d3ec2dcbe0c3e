// Handles one connection.
import net
import shared_state
import tasks
import tls
import server/listener
import ./backpressure
import ./commands
import ./deadline { Deadline, time_to_log_in }
import ./encryption
import ./isolation
import ./lobby
import ./memory
import ./names { Name }
import ./outboxes { Session }
import ./protocol
import ./refusal { Refusal, RefusedWords }
import ./stage { Live, Stage }

pub const options: listener.Options = listener.Options {
  max_connections: 1_000,
  files_per_connection: 0,
  idle_timeout: time_to_log_in,
  shutdown_timeout: 4s,
}

// However the connection ends, even in a panic, its Seat is dropped, and the player leaves.
unique type Seat { name: Name, session: Session } cleanup leave(name, session)

fn leave(name: Name, session: Session) {
  can_announce = backpressure.can_queue_event()
  shared_state.change(
    Live,
    (stage, tx) => stage.leave(edit tx, name, session, is_announced: can_announce),
  )
}

pub fn handle_connection(edit connection: listener.Connection, identity: tls.Identity?) {
  // A connection only ever enters and acts as the character that it signed in as.
  claim before Stage.enter(_, _, name) { lobby.sign_in returned some(name) }
  claim before commands.run(name, _, _) { lobby.sign_in returned some(name) }

  // With a certificate, no line is sent or read until the handshake has succeeded.
  claim before listener.Connection.send(_, _) { identity is none or encryption.secure returned _ }
  claim before lobby.sign_in(_, _) { identity is none or encryption.secure returned _ }

  if not memory.is_under_connection_threshold() { fail listener.EndReason.full }
  deadline = Deadline.start()
  if identity is some(own) { encryption.secure(edit connection, own, deadline) }
  name =
    lobby.sign_in(edit connection, deadline) else return deadline.close_in_time(edit connection)
  session = isolation.run_or_refuse(() => {
    // A refusal here ends the connection. So unlike `can_queue_event`, this lets the player in
    // while the outboxes are backed up, which only lasts a moment.
    for_event = backpressure.memory_for_event()
    if not memory.is_under_output_threshold(adding: for_event) { fail Refusal.try_later }
    shared_state.change(Live, (stage, tx) => stage.enter(edit tx, name))
  }) catch Refusal(_) {
    fail listener.EndReason.full
  }

  seat = Seat { name, session }
  connection.idle_timeout = forever  // A player may only listen. TCP keepalive drops a dead one.
  piece_size = memory.piece_size()
  var is_too_long = false
  loop {
    output =
      shared_state.change(Live, (stage, _) => stage.outboxes.take_output(session, piece_size))
    if not output.text.is_empty() { send_output(edit connection, session, output.text) }
    match output.then {
      :send_more => continue
      :hang_up => return
      :read => {}
    }

    connection.mark_idle()
    {
      line = next_line(edit connection, session, edit is_too_long) else continue
      if protocol.parse_command(line) is some(command) { commands.run(seat.name, session, command) }
    } catch e {
      match e {
        Refusal(refusal) => commands.refuse(session, refusal.line())
        RefusedWords(refusal) => commands.refuse(session, refusal.line())
        tasks.CancelReason(_) => commands.refuse(session, Refusal.try_later.line())
        listener.EndReason(reason) => fail reason
      }
    }
  }
}

fn send_output(edit connection: listener.Connection, session: Session, text: Str) {
  connection.send(text)
  connection.flush()  // so that any wait for the client comes before `mark_sent`
  shared_state.change(Live, (stage, _) => stage.outboxes.mark_sent(session))
}

// Returns none if there's output to send first, or if the session is over. `is_too_long` says
// whether the start of the line that's arriving has been dropped.
fn next_line(
  edit connection: listener.Connection,
  session: Session,
  edit is_too_long: Bool,
) -> List<u8>? {
  line = connection.read_line_or(
    protocol.max_words_line_size,
    outboxes.signal(session),
    () => shared_state.read(Live, stage => stage.outboxes.has_output(session)),
  ) catch :too_long {
    // `skip_line` would wait for the line's end, and the player would be sent nothing till then.
    connection.skip(protocol.max_words_line_size)
    is_too_long = true
    return none
  }

  if line is not none and replace(edit is_too_long, false) { fail Refusal.too_long }

  // Another login may have taken over the character during that wait.
  if shared_state.read(Live, stage => stage.outboxes.is_open(session)) { line } else { none }
}

pub fn send_goodbye(socket: net.Conn, reason: listener.EndReason, identity: tls.Identity?) {
  claim before Net.write(_, _) { identity is none or Tls.agreed returned some(_) }

  // The listener also calls this for a client that it turns away before its handshake is done.
  if identity is not none and Tls.agreed(socket) is none { return }
  line: Text = match reason {
    :full => "BYE The server is full.\n"
    :draining => "BYE The server is shutting down.\n"
    :idle => lobby.took_too_long  // A silent client has lost its place to a newcomer.
    :too_long => Refusal.too_long.line()
    :stopped(_) | :closed | :aborted => return
  }

  _ = Net.write(socket, line)
}
