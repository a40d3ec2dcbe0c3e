// What each session has yet to be sent. Only a session's own task writes to its socket, so its
// replies and what it overhears stay in order, and a slow client delays nobody else.
import shared_state { Queue, Table, Tx, Visitor }
import tasks

// A client that falls further behind than this is disconnected. Every other player may make a
// remark before its task gets a turn, so this has to hold that many.
const max_backlog = 1 << 20

// The most memory that all the outboxes together may use while it's short.
pub const max_total_when_short = 1 << 20

// A generous estimate of what a queue needs for each text, besides the text itself.
const memory_per_text = 300

// A client that's reading may still keep a large write waiting for a moment.
const stalled_after = 2s

const fell_behind = "BYE You fell too far behind.\n"

const output_added = tasks.Notify.new()

// A session is one connection's time in the world.
pub type Session = distinct Int

// A `refusal` follows the texts. It has a field of its own, since a queue can't always grow.
//
// Once it has a `farewell`, an outbox takes nothing more. That's sent last, and ends the
// connection. `sending_since` is set while its task waits for the client to read what it took.
type Outbox {
  texts: Queue<Text> = Queue(),
  size: Int = 0,
  refusal: Text = "",
  farewell: Text? = none,
  sending_since: MonotonicTime? = none,
}

fn Outbox.memory(self) -> Int { @size + @texts.size() * memory_per_text }

fn Outbox.push(edit self, text: Str) {
  @texts.push_back(text)
  @size += text.size
}

fn Outbox.is_stalled(self, now: MonotonicTime) -> Bool {
  @sending_since is some(since) and now - since >= stalled_after
}

// Returns the memory that it takes to queue that many texts of that size.
pub fn memory_for(texts: Int, size: Int) -> Int { texts * (size + memory_per_text) }

pub type Outboxes { rows: Table<Session, Outbox> = Table() }

pub fn Outboxes.new() -> Outboxes { Outboxes {} }

pub fn Outboxes.visit_tables(edit self, edit visitor: Visitor) {
  @rows.visit_with_rows(edit visitor, (outbox, inner) => outbox.texts.visit(edit inner))
}

// This is woken whenever the session has more to send.
pub fn signal(session: Session) -> tasks.Notify { output_added.derive(Int(session)) }

pub fn Outboxes.size(self) -> Int { @rows.size() }

pub fn Outboxes.open(edit self, session: Session) { @rows.put(session, Outbox {}) }

pub fn Outboxes.remove(edit self, session: Session) { @rows.remove(session) }

// Whether the session's player is staying connected.
pub fn Outboxes.is_open(self, session: Session) -> Bool {
  @rows.get(session) is some(outbox) and outbox.farewell is none
}

pub fn Outboxes.has_output(self, session: Session) -> Bool {
  not @rows.at(session).texts.is_empty() or not @is_open(session)
}

pub fn Outboxes.send(edit self, edit tx: Tx, session: Session, text: Str) {
  // No other session's outbox changes.
  claim every other: Session {
    other == session or identical(@rows.get(other), (old @rows).get(other))
  }

  // However far behind a player is, the text is queued, once, if they were staying connected.
  claim if (old self).is_open(session) {
    Outbox.push.calls.size == 1
      and Outbox.push(text: text) called
      and @rows.at(session).size == (old @rows).at(session).size + text.size
  }

  // They're then disconnected just if that puts them more than 1 MB behind, and are told why.
  claim if (old self).is_open(session) {
    outbox = @rows.at(session)
    if outbox.size > 1 << 20 { outbox.farewell == fell_behind } else { outbox.farewell is none }
  }

  // Nothing comes after a gap.
  claim (old self).is_open(session) or identical(self, old self)

  if not @is_open(session) { return }
  edit outbox = @rows.at_to_edit(session)
  outbox.push(text)
  if outbox.size > max_backlog { outbox.farewell = fell_behind }
  tx.wake_all(signal(session))
}

// Only the session's own task calls this, and it takes its output next.
pub fn Outboxes.refuse(edit self, session: Session, line: Str) {
  if @is_open(session) { @rows.at_to_edit(session).refusal = line }
}

pub fn Outboxes.close(edit self, edit tx: Tx, session: Session, farewell: Str) {
  if not @is_open(session) { return }
  @rows.at_to_edit(session).farewell = farewell
  tx.wake_all(signal(session))
}

pub data Output { text: Text, is_last: Bool }

pub fn Outboxes.take_output(edit self, session: Session) -> Output {
  edit outbox = @rows.at_to_edit(session)
  var text = ""
  while outbox.texts.pop_front() is some(next) { text.add(next) }
  text.add(replace(edit outbox.refusal, ""))
  if outbox.farewell is some(farewell) { text.add(farewell) }
  outbox.size = 0
  if not text.is_empty() { outbox.sending_since = Clock.monotonic() }
  Output { text, is_last: outbox.farewell is not none }
}

pub fn Outboxes.mark_sent(edit self, session: Session) {
  @rows.at_to_edit(session).sending_since = none
}

// Frees memory by dropping the clients that aren't reading, the furthest behind first, along with
// all that they have waiting. Returns false if too much is still waiting for the others, who
// will soon take it or count as stalled.
pub fn Outboxes.make_room(edit self, edit tx: Tx) -> Bool {
  var total = 0
  @rows.each((_, outbox) => { total += outbox.memory() })
  now = Clock.monotonic()
  stalled = @rows.keys_where((_, outbox) => outbox.is_stalled(now) and outbox.size > 0)
  for session in stalled.sorted_by(session => -@rows.at(session).memory()) {
    if total <= max_total_when_short { break }
    total -= @rows.at(session).memory()
    @rows.put(session, Outbox {})
    @close(edit tx, session, fell_behind)
  }

  total <= max_total_when_short
}

test "a client that falls far behind is sent all that came before, and then a farewell" {
  var outboxes = Outboxes.new(), tx = Tx.for_test()
  (slow, quick) = (Session(1), Session(2))
  for session in [slow, quick] { outboxes.open(session) }
  line = "a".repeat(1_023) + "\n"
  for _ in 0..1_100 {
    for session in [slow, quick] { outboxes.send(edit tx, session, line) }
    expect outboxes.take_output(quick) == Output { text: line, is_last: false }
  }

  expect outboxes.take_output(slow)
    == Output { text: line.repeat(1_025) + "BYE You fell too far behind.\n", is_last: true }
}

test "to make room, only clients that aren't reading are dropped, and no more than it takes" {
  var outboxes = Outboxes.new(), tx = Tx.for_test()
  (far, near, reader) = (Session(1), Session(2), Session(3))
  for (session, size) in [(far, 400_000), (near, 300_000), (reader, 500_000)] {
    outboxes.open(session)
    outboxes.send(edit tx, session, "first")
    _ = outboxes.take_output(session)
    outboxes.send(edit tx, session, "a".repeat(size))
  }

  // At first, any of them might be about to read.
  expect not outboxes.make_room(edit tx)
  expect [far, near, reader].all(session => outboxes.is_open(session))

  _ = tasks.sleep(2s)
  outboxes.mark_sent(reader)
  expect outboxes.make_room(edit tx)
  expect outboxes.take_output(far) == Output { text: fell_behind, is_last: true }
  expect outboxes.is_open(near)

  newcomer = Session(4)
  outboxes.open(newcomer)
  outboxes.send(edit tx, newcomer, "a".repeat(600_000))
  expect not outboxes.make_room(edit tx)
  expect not outboxes.is_open(near)
  expect outboxes.take_output(reader) == Output { text: "a".repeat(500_000), is_last: false }
  expect outboxes.is_open(newcomer)
  expect outboxes.make_room(edit tx)
}
