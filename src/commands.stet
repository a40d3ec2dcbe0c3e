// Carries out a player's commands. Each is answered by one last line, which begins OK, ERR or BYE.
import semaphore
import shared_state
import tasks
import ./backpressure
import ./isolation
import ./lists
import ./memory
import ./names { Name }
import ./outboxes { Session }
import ./pace
import ./protocol { Command }
import ./recall
import ./refusal { Refusal }
import ./speech
import ./stage { Live }
import ./state { State }

// Queues the answer, or fails with the refusal.
pub fn run(name: Name, session: Session, command: Command) {
  // A remark is made once, by this player, and as they typed it.
  claim speech.speak.calls.size <= 1
  claim before speech.speak(speaker, volume, text) {
    speaker == name
      and command is :remark(typed_volume, typed)
      and volume == typed_volume
      and text == typed
  }

  // Players can list only their own words and sounds.
  claim before State.learned_words(_, learner, _, _, _) { learner == name }
  claim before recall.unlearned_sounds(_, learner, _, _, _) { learner == name }

  // A player can always quit, however fast they're going and however short memory is.
  if command is :quit {
    farewell = carry_out(name, command)
    return shared_state.change(
      Live,
      (stage, tx) => stage.outboxes.close(edit tx, session, farewell),
    )
  }

  pace.allow_command(name)
  backpressure.drop_stalled_if_backed_up()
  take_turn_if_slow(name, command, () => isolation.run_or_refuse(() => {
    // Another login may have taken over the character during a wait.
    if not shared_state.read(Live, stage => stage.outboxes.is_open(session)) { return }
    if not backpressure.can_queue_event() { fail Refusal.try_later }
    reply(session, command, carry_out(name, command))
  }))
}

// Only a command that may wait for a search or a save takes one of `memory.Turns`, so the others
// never stand in line behind those.
fn take_turn_if_slow<E>(
  name: Name,
  command: Command,
  work: fn() fails E | Refusal | tasks.CancelReason,
) {
  may_wait = match command {
    :sounds(_, _) => true
    :remark(_, _) => shared_state.read(Live, stage => stage.is_speaking_invented(name))
    else => false
  }

  if may_wait { semaphore.with_permit(memory.Turns, work) } else { work() }
}

// Returns the command's answer.
fn carry_out(name: Name, command: Command) -> Text {
  match command {
    :look => look(name)
    :go(room) => {
      shared_state.change(Live, (stage, tx) => stage.go(edit tx, name, room))
      look(name)
    }
    :open(room) | :close(room) => {
      is_closing = command is :close(_)
      shared_state.change(Live, (stage, tx) => stage.move_door(edit tx, name, room, is_closing))
      "OK\n"
    }
    :listen(room) => {
      shared_state.change(Live, (stage, tx) => stage.listen(edit tx, name, room))
      "OK You listen at the door to {room}.\n"
    }
    :speak(tongue) => {
      shared_state.change(Live, (stage, _) => stage.set_tongue(name, tongue))
      "OK You're speaking {tongue}.\n"
    }
    :words(tongue, after) => lists.words_page(name, tongue, after)
    :sounds(tongue, after) => lists.sounds_page(name, tongue, after)
    :remark(volume, text) => speech.speak(name, volume, text)
    :help => "{protocol.help}{stage.world().tongues_line()}OK\n"
    :quit => "BYE Farewell.\n"
  }
}

fn look(name: Name) -> Text { shared_state.read(Live, stage => "{stage.look(name)}OK\n") }

fn reply(session: Session, command: Command, answer: Str) {
  bytes = outboxes.memory_for(1, answer.size)
  match command {
    // A list may be long, and others may have taken the memory while it was looked up.
    :words(_, _) | :sounds(_, _) => if not backpressure.can_queue(bytes) { fail Refusal.try_later }

    // A remark's copies may have taken it, but one that has been heard can't be refused.
    :remark(_, _) => backpressure.wait_to_queue(bytes)

    // Nothing has waited since `run` asked for memory.
    else => {}
  }

  shared_state.change(Live, (stage, tx) => stage.outboxes.send(edit tx, session, answer))
}
