// Returns all the pieces that a session's task would send before it reads or hangs up.
fn Outboxes.take_all(edit self, session: Session) -> Output {
  var text = ""
  loop {
    piece = @take_output(session, 4_096)
    text.add(piece.text)
    if piece.then is not :send_more { return Output { text, then: piece.then } }
  }
}

test "a client that falls far behind is sent all that came before, and then a farewell" {
  var outboxes = Outboxes.new(), tx = Tx.for_test()
  (slow, quick) = (Session(1), Session(2))
  for session in [slow, quick] { outboxes.open(session) }
  line = "a".repeat(1_023) + "\n"
  for _ in 0..1_100 {
    for session in [slow, quick] { outboxes.send(edit tx, session, line) }
    expect outboxes.take_all(quick) == Output { text: line, then: :read }
  }

  expect outboxes.take_all(slow)
    == Output { text: line.repeat(1_025) + "BYE You fell too far behind.\n", then: :hang_up }
}

type TextSize = Int where 1 <= it <= 6_000
type Happening = send(TextSize) | take_piece | refuse | close

test "however its pieces are taken, an outbox sends all that it took, in order" (
  happenings: [Happening],
) {
  var outboxes = Outboxes.new(), tx = Tx.for_test(), expected = "", sent = ""
  var then = Then.read, farewell = ""
  session = Session(1)
  outboxes.open(session)
  for at, happening in happenings {
    match happening {
      :send(size) => {
        text = "{at}".pad_end(size)
        outboxes.send(edit tx, session, text)
        if farewell.is_empty() { expected.add(text) }
        continue
      }
      :close => {
        outboxes.close(edit tx, session, "BYE")
        farewell = "BYE"
        continue
      }
      :refuse if then is :read => {
        outboxes.refuse(session, "ERR")
        if farewell.is_empty() { expected.add("ERR") }
      }
      :refuse | :take_piece => {}
    }

    piece = outboxes.take_output(session, 4_096)
    sent.add(piece.text)
    then = piece.then
    if then is :hang_up { break }
  }

  while then is :send_more or (then is :read and outboxes.has_output(session)) {
    rest = outboxes.take_all(session)
    sent.add(rest.text)
    then = rest.then
  }

  expect sent == expected + farewell and (then is :hang_up) == (farewell == "BYE")
}

// Drops those who have stopped reading, and returns whether the outboxes are small afterward.
fn Outboxes.shrinks_enough(edit self, edit tx: Tx) -> Bool {
  @drop_stalled(edit tx, Clock.monotonic() - stalled_after)
  @are_small()
}

test "to free memory, only clients that aren't reading are dropped, and no more than it takes" {
  var outboxes = Outboxes.new(), tx = Tx.for_test()
  (far, near, reader) = (Session(1), Session(2), Session(3))
  for (session, size) in [(far, 400_000), (near, 300_000), (reader, 500_000)] {
    outboxes.open(session)
    outboxes.send(edit tx, session, "first")
    _ = outboxes.take_output(session, 4_096)
    outboxes.send(edit tx, session, "a".repeat(size))
  }

  // At first, any of them might be about to read.
  expect not outboxes.shrinks_enough(edit tx)
  expect [far, near, reader].all(session => outboxes.is_open(session))

  _ = tasks.sleep(2s)
  outboxes.mark_sent(reader)
  expect outboxes.shrinks_enough(edit tx)
  expect outboxes.take_all(far) == Output { text: fell_behind, then: :hang_up }
  expect outboxes.is_open(near)

  newcomer = Session(4)
  outboxes.open(newcomer)
  outboxes.send(edit tx, newcomer, "a".repeat(600_000))
  expect not outboxes.shrinks_enough(edit tx)
  expect not outboxes.is_open(near)
  expect outboxes.take_all(reader) == Output { text: "a".repeat(500_000), then: :read }
  expect outboxes.is_open(newcomer)
  expect outboxes.shrinks_enough(edit tx)
}
