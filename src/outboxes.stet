// What each session has yet to be sent. Only a session's own task writes to its socket, so its
// replies and what it overhears stay in order, and a slow client delays nobody else.
import shared_state { Queue, Table, Tx, Visitor }
import tasks

// A client that falls further behind than this is disconnected. That can happen even to one that's
// reading, if a crowd repeats long sounds before its task gets a turn.
const max_backlog = 1 << 20

// The most memory that all the outboxes together may use while it's short.
pub const max_total_when_short = 1 << 20

// A generous estimate of what a queue needs for each text, besides the text itself.
const memory_per_text = 300

// A client that's reading may still keep a write waiting for a moment.
pub const stalled_after = 2s

const fell_behind = "BYE You fell too far behind.\n"

const output_added = tasks.Notify.new()

// A session is one connection's time in the world.
pub type Session = distinct Int

// A session's task sends all that's waiting before it reads another command. `due_bytes` is how
// much at the front of `texts` it has set out to send, and `backlog_bytes` is the rest. A `refusal`
// follows what's due. It has a field of its own, since a queue can't always grow.
//
// Once it has a `farewell`, an outbox takes nothing more. That's sent last, and ends the
// connection. `sending_since` is set while its task waits for the client to read what it took.
type Outbox {
  texts: Queue<Text> = Queue(),
  due_bytes: Int = 0,
  backlog_bytes: Int = 0,
  refusal: Text = "",
  farewell: Text? = none,
  sending_since: MonotonicTime? = none,
}

fn Outbox.memory(self) -> Int {
  @due_bytes + @backlog_bytes + @texts.size() * memory_per_text
}

fn Outbox.push(edit self, text: Str) {
  @texts.push_back(text)
  @backlog_bytes += text.size
}

// Whether it has more to send, and its task has been waiting for the client since that time.
fn Outbox.is_stalled(self, time: MonotonicTime) -> Bool {
  not @texts.is_empty() and @sending_since is some(since) and since <= time
}

// Returns the memory that it takes to queue that many texts of that size.
pub fn memory_for(texts: Int, size: Int) -> Int { texts * (size + memory_per_text) }

pub type Outboxes { rows: Table<Session, Outbox> = Table() }

pub fn Outboxes.new() -> Outboxes { Outboxes {} }

pub fn Outboxes.visit_tables(edit self, edit visitor: Visitor) {
  @rows.visit_with_rows(edit visitor, (outbox, inner) => outbox.texts.visit(edit inner))
}

// This is woken whenever the session has more to send.
pub fn signal(session: Session) -> tasks.Notify { output_added.derive(Int(session)) }

pub fn Outboxes.count_sessions(self) -> Int { @rows.size() }

pub fn Outboxes.open(edit self, session: Session) { @rows.put(session, Outbox {}) }

pub fn Outboxes.remove(edit self, session: Session) { @rows.remove(session) }

// Whether the session's player is staying connected.
pub fn Outboxes.is_open(self, session: Session) -> Bool {
  @rows.get(session) is some(outbox) and outbox.farewell is none
}

pub fn Outboxes.has_output(self, session: Session) -> Bool {
  not @rows.at(session).texts.is_empty() or not @is_open(session)
}

pub fn Outboxes.send(edit self, edit tx: Tx, session: Session, text: Str) {
  // No other session's outbox changes.
  claim every other: Session {
    other == session or identical(@rows.get(other), (old @rows).get(other))
  }

  // However far behind a player is, the text is queued, once, if they were staying connected.
  claim if (old self).is_open(session) {
    Outbox.push.calls.size == 1
      and Outbox.push(text: text) called
      and @rows.at(session).backlog_bytes == (old @rows).at(session).backlog_bytes + text.size
  }

  // They're then disconnected just if that puts them more than 1 MB behind, and are told why.
  claim if (old self).is_open(session) {
    outbox = @rows.at(session)
    if outbox.backlog_bytes > 1 << 20 {
      outbox.farewell == fell_behind
    } else {
      outbox.farewell is none
    }
  }

  // Nothing comes after a gap.
  claim (old self).is_open(session) or identical(self, old self)

  if not @is_open(session) { return }
  edit outbox = @rows.at_to_edit(session)
  outbox.push(text)
  if outbox.backlog_bytes > max_backlog { outbox.farewell = fell_behind }
  tx.wake_all(signal(session))
}

// Only the session's own task calls this, and it takes its output next.
pub fn Outboxes.refuse(edit self, session: Session, line: Str) {
  if @is_open(session) { @rows.at_to_edit(session).refusal = line }
}

pub fn Outboxes.close(edit self, edit tx: Tx, session: Session, farewell: Str) {
  if not @is_open(session) { return }
  @rows.at_to_edit(session).farewell = farewell
  tx.wake_all(signal(session))
}

// What a session's task does once it has sent a piece of its output.
pub type Then = send_more | read | hang_up

pub data Output { text: Text, then: Then }

// Output is taken in pieces of about that size. So a session's task holds little itself, and the
// server can tell a client that's reading slowly from one that has stopped.
pub fn Outboxes.take_output(edit self, session: Session, piece_size: Int) -> Output {
  edit outbox = @rows.at_to_edit(session)
  if outbox.due_bytes == 0 { outbox.due_bytes = replace(edit outbox.backlog_bytes, 0) }
  var text = ""
  while outbox.due_bytes > 0 and text.size < piece_size and outbox.texts.pop_front() is some(next) {
    text.add(next)
    outbox.due_bytes -= next.size
  }

  if outbox.due_bytes == 0 { text.add(replace(edit outbox.refusal, "")) }
  var then = if outbox.due_bytes == 0 and outbox.farewell is none {
    Then.read
  } else {
    Then.send_more
  }

  if outbox.texts.is_empty() {
    outbox.texts = Queue()  // An empty queue keeps the memory that it once needed.
    if outbox.farewell is some(farewell) {
      text.add(farewell)
      then = :hang_up
    }
  }

  if not text.is_empty() { outbox.sending_since = Clock.monotonic() }
  Output { text, then }
}

pub fn Outboxes.mark_sent(edit self, session: Session) {
  @rows.at_to_edit(session).sending_since = none
}

// Whether all the outboxes together hold no more than they may while memory is short.
pub fn Outboxes.are_small(self) -> Bool { @memory() <= max_total_when_short }

fn Outboxes.memory(self) -> Int {
  var total = 0
  @rows.each((_, outbox) => { total += outbox.memory() })
  total
}

pub fn Outboxes.has_stalled(self, since: MonotonicTime) -> Bool {
  @rows.any((_, outbox) => outbox.is_stalled(since))
}

// Frees memory by dropping the clients that have read nothing since that time, the furthest behind
// first, along with all that they have waiting. It drops no more than it takes.
pub fn Outboxes.drop_stalled(edit self, edit tx: Tx, since: MonotonicTime) {
  var total = @memory()
  stalled = @rows.keys_where((_, outbox) => outbox.is_stalled(since))
  for session in stalled.sorted_by(session => -@rows.at(session).memory()) {
    if total <= max_total_when_short { break }
    total -= @rows.at(session).memory()
    @rows.put(session, Outbox {})
    @close(edit tx, session, fell_behind)
  }
}
