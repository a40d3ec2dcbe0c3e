// Puts a remark's copies in its listeners' outboxes, once there's the memory for them.
import shared_state
import tasks
import server/saved_state
import ./backpressure
import ./isolation
import ./names { Name }
import ./outboxes { Outboxes }
import ./refusal { Refusal }
import ./remarks { Remark }
import ./stage { Listener, Live, Stage }
import ./state { database, State }
import ./teaching { Lesson }
import ./wording

// Returns the memory that the copies will take, or refuses the remark if there isn't that much.
pub fn ask_for_memory(remark: Remark, listeners: Int) -> Int {
  // A short sound may stand for a long word, so a copy can be far larger than what was typed.
  for_sounds = listeners * wording.repeated_size(remark.words)
  if backpressure.would_make_memory_short(for_sounds) { fail Refusal.try_later }

  for_copies = outboxes.memory_for(listeners, remark.longest_copy())
  if not backpressure.can_queue(for_copies) { fail Refusal.try_later }
  for_copies
}

// Others may have taken the memory for the copies while the lessons were being saved.
pub fn wait_and_deliver(
  remark: Remark,
  audience: Map<Name, Listener>,
  lessons: Map<Name, Lesson>,
  for_copies: Int,
) {
  bytes = for_copies + lessons.values().sum(lesson => remark.lesson_lines(lesson).size)
  backpressure.wait_to_queue(bytes)

  // The runtime may still stop a delivery. A remark that has saved nothing then ends like any other
  // command that's stopped, but one that has taught can no longer be refused, so it's tried again.
  if not lessons.any((_, lesson) => lesson is :learned(_)) {
    return deliver(remark, audience, lessons)
  }

  while not isolation.try_once(() => deliver(remark, audience, lessons)) {
    _ = tasks.sleep(50ms)
    backpressure.wait_to_queue(bytes)
  }
}

fn deliver(remark: Remark, audience: Map<Name, Listener>, lessons: Map<Name, Lesson>) {
  claim shared_state.change.calls.size == 1
  claim never uses Outboxes.send except [hand_out]
  claim before hand_out(_, _, state, spoken, listeners, taught) {
    spoken == remark
      and identical(listeners, audience)
      and identical(taught, lessons)
      and any saved_state.Database<State>.state returned saved { identical(saved.value, state) }
  }

  claim hand_out returned _

  // Other remarks may have taught words while the lessons were being saved. Nothing waits from here
  // on, so nobody is told that they've learned a word and then hears it disguised.
  state = database.state()
  shared_state.change(Live, (stage, tx) => {
    claim hand_out.calls.size == 1  // A change may be run again, but only one run is kept.

    hand_out(edit stage, edit tx, state, remark, audience, lessons)
  })
}

fn hand_out(
  edit live: Stage,
  edit tx: shared_state.Tx,
  state: State,
  remark: Remark,
  audience: Map<Name, Listener>,
  lessons: Map<Name, Lesson>,
) {
  // Only a listener is told anything, and that's their own copy and their own lesson.
  claim never uses Outboxes.send except [Stage.tell]
  claim before Stage.tell(_, _, name, text) {
    audience.get(name) is some(listener)
      and text == remark.copy_for(state, name, listener) + remark.lesson_lines(lessons.get(name))
  }

  // Each of them is told once.
  claim before Stage.tell(_, _, name, _) { not Stage.tell(name: name) called }
  claim every name, _ in audience { Stage.tell(name: name) called }

  for name, listener in audience {
    live.tell(
      edit tx,
      name,
      remark.copy_for(state, name, listener) + remark.lesson_lines(lessons.get(name)),
    )
  }
}
