// Keeps what's waiting to be sent within the memory that there is for it.
import shared_state
import tasks
import ./memory
import ./outboxes
import ./stage { Live }

const max_event_size = 100

// Returns whether there's the memory to add that many bytes to the outboxes. Ask first, with no
// wait in between, since a change that adds to the stage panics when there isn't.
pub fn has_room_for(bytes: Int) -> Bool { not is_backed_up() and memory.can_spare(bytes) }

// Returns the memory that it takes to tell every player of an event.
pub fn memory_for_event() -> Int { outboxes.memory_for(stage.count_sessions(), max_event_size) }

fn is_backed_up() -> Bool {
  not memory.has_room() and not shared_state.read(Live, stage => stage.outboxes.are_small())
}

// If memory is short and too much is waiting to be sent, drops those who have stopped reading.
pub fn make_room() {
  since = Clock.monotonic() - outboxes.stalled_after
  if not is_backed_up() { return }
  if not shared_state.read(Live, stage => stage.outboxes.has_stalled(since)) { return }

  // It may be the server that's behind. In the first pause it looks at its sockets, and by the end
  // of the second, the tasks of all the clients that have read something have had a turn.
  for _ in 0..2 { _ = tasks.sleep(10ms) }
  shared_state.change(Live, (stage, tx) => stage.outboxes.drop_stalled(edit tx, since))
}

// Returns whether there's the memory to send players that many bytes at once. A text is copied on
// its way to a socket, so it needs room for several times its size.
pub fn has_room_to_send(bytes: Int) -> Bool {
  bytes <= outboxes.max_total_when_short or memory.has_room(4 * bytes)
}

// This is for what can no longer be refused, so it only gives up if the server is shutting down.
pub fn wait_for_memory(bytes: Int) {
  while not memory.can_spare(bytes) {
    make_room()
    if tasks.sleep(50ms) is not :woke { return }
  }
}
