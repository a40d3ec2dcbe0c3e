// A player's time in the world, on one connection.
import shared_state
import tasks
import server/listener
import ./backpressure
import ./commands
import ./isolation
import ./memory
import ./names { Name }
import ./outboxes { Session, Then }
import ./protocol
import ./refusal { Refusal, RefusedWords }
import ./stage { Live }

// Sends all that's waiting, then answers one line, and so on until the player's farewell is sent.
pub fn play(edit connection: listener.Connection, name: Name) {
  seat = enter(name)
  connection.idle_timeout = forever  // A player may only listen. TCP keepalive drops a dead one.
  piece_size = memory.piece_size()
  var is_too_long = false
  loop {
    match send_piece(edit connection, seat.session, piece_size) {
      :send_more => {}
      :read => answer_next_line(edit connection, seat, edit is_too_long)
      :hang_up => return
    }
  }
}

// ## Entering and leaving

// However the connection ends, even in a panic, its Seat is dropped, and the player leaves.
unique type Seat { name: Name, session: Session } cleanup leave(name, session)

fn enter(name: Name) -> Seat {
  session = isolation.run_or_refuse(() => {
    // A refusal here ends the connection. So unlike `can_queue_event`, this lets the player in
    // while the outboxes are backed up, which only lasts a moment.
    for_event = backpressure.memory_for_event()
    if not memory.is_under_output_threshold(adding: for_event) { fail Refusal.try_later }
    shared_state.change(Live, (stage, tx) => stage.enter(edit tx, name))
  }) catch Refusal(_) {
    fail listener.EndReason.full
  }

  Seat { name, session }
}

fn leave(name: Name, session: Session) {
  is_announced = backpressure.can_queue_event()
  shared_state.change(Live, (stage, tx) => stage.leave(edit tx, name, session, is_announced))
}

// ## Sending and reading

fn send_piece(edit connection: listener.Connection, session: Session, piece_size: Int) -> Then {
  output = shared_state.change(Live, (stage, _) => stage.outboxes.take_output(session, piece_size))
  if not output.text.is_empty() {
    connection.send(output.text)
    connection.flush()  // so that any wait for the client comes before `mark_sent`
    shared_state.change(Live, (stage, _) => stage.outboxes.mark_sent(session))
  }

  output.then
}

// A command that succeeds queues its own answer. Every `ERR` line of a visit comes from here.
fn answer_next_line(edit connection: listener.Connection, seat: Seat, edit is_too_long: Bool) {
  connection.mark_idle()
  {
    line = next_line(edit connection, seat.session, edit is_too_long) else return
    command = protocol.parse_command(line) else return
    commands.run(seat.name, seat.session, command)
  } catch e {
    refusal_line = match e {
      Refusal(refusal) => refusal.line()
      RefusedWords(refusal) => refusal.line()
      tasks.CancelReason(_) => Refusal.try_later.line()
      listener.EndReason(reason) => fail reason
    }

    // This needs no memory, so it can always be done.
    shared_state.change(Live, (stage, _) => stage.outboxes.refuse(seat.session, refusal_line))
  }
}

// Returns none if there's output to send first, or if the session is over. `is_too_long` says
// whether the start of the line that's arriving has been dropped.
fn next_line(
  edit connection: listener.Connection,
  session: Session,
  edit is_too_long: Bool,
) -> List<u8>? {
  line = connection.read_line_or(
    protocol.max_list_line_size,
    outboxes.signal(session),
    () => shared_state.read(Live, stage => stage.outboxes.has_output(session)),
  ) catch :too_long {
    // `skip_line` would wait for the line's end, and the player would be sent nothing till then.
    connection.skip(protocol.max_list_line_size)
    is_too_long = true
    return none
  }

  if line is not none and replace(edit is_too_long, false) { fail Refusal.too_long }

  // Another login may have taken over the character during that wait.
  if shared_state.read(Live, stage => stage.outboxes.is_open(session)) { line } else { none }
}
