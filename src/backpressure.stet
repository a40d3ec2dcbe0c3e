// Keeps what's waiting to be sent within the memory that there is for it.
//
// A change that adds to the stage panics if there isn't the memory. So ask here first, with no wait
// between the answer and the change.
import shared_state
import tasks
import ./memory
import ./outboxes
import ./stage { Live }

const max_event_size = 100

// Whether work that would add that many bytes to the outboxes may begin.
pub fn can_queue(bytes: Int) -> Bool {
  not is_backed_up() and memory.is_under_output_threshold(adding: bytes)
}

// Whether every player can be told of an event, such as that someone has come or gone.
pub fn can_queue_event() -> Bool { can_queue(memory_for_event()) }

pub fn memory_for_event() -> Int { outboxes.memory_for(stage.count_sessions(), max_event_size) }

// Whether sending that many bytes at once would make memory short. A text is copied on its way to a
// socket, so it takes several times its size.
pub fn would_make_memory_short(bytes: Int) -> Bool {
  bytes > outboxes.max_total_when_short and memory.is_short(adding: 4 * bytes)
}

// This is for what can no longer be refused, so it doesn't wait for the outboxes to empty, and only
// gives up if the server is shutting down.
pub fn wait_to_queue(bytes: Int) {
  while not memory.is_under_output_threshold(adding: bytes) {
    drop_stalled_if_backed_up()
    if tasks.sleep(50ms) is not :woke { return }
  }
}

// Frees memory by dropping those who have stopped reading.
pub fn drop_stalled_if_backed_up() {
  since = Clock.monotonic() - outboxes.stalled_after
  if not is_backed_up() { return }
  if not shared_state.read(Live, stage => stage.outboxes.has_stalled(since)) { return }

  // It may be the server that's behind. In the first pause it looks at its sockets, and by the end
  // of the second, the tasks of all the clients that have read something have had a turn.
  for _ in 0..2 { _ = tasks.sleep(10ms) }
  shared_state.change(Live, (stage, tx) => stage.outboxes.drop_stalled(edit tx, since))
}

// Whether memory is short, and more is waiting to be sent than may then.
fn is_backed_up() -> Bool {
  memory.is_short() and not shared_state.read(Live, stage => stage.outboxes.are_small())
}
