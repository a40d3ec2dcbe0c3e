// Carries out a player's commands. Each is answered by one last line, which begins OK, ERR or BYE.
import semaphore
import shared_state
import tasks
import ./backpressure
import ./isolation
import ./memory
import ./names { Name }
import ./outboxes { Session }
import ./pace
import ./protocol { Command }
import ./recall
import ./refusal { Refusal }
import ./speech
import ./stage { Live }
import ./state { database, State }
import ./tongues { Tongue }

const lines_per_page = 100

pub fn run(name: Name, session: Session, command: Command) {
  // A remark is made once, by this player, and as they typed it.
  claim speech.speak.calls.size <= 1
  claim before speech.speak(speaker, volume, text) {
    speaker == name
      and command is :remark(typed_volume, typed)
      and volume == typed_volume
      and text == typed
  }

  // Players can list only their own words and sounds.
  claim before State.learned_words(_, learner, _, _, _) { learner == name }
  claim before recall.unlearned_sounds(_, learner, _, _, _) { learner == name }

  if command is :quit { return carry_out(name, session, command) }
  pace.allow_command(name)
  backpressure.drop_stalled_if_backed_up()
  in_turn(name, command, () => isolation.run_or_refuse(() => {
    // Another login may have taken over the character during a wait.
    if not shared_state.read(Live, stage => stage.outboxes.is_open(session)) { return }
    if not backpressure.can_queue_event() { fail Refusal.try_later }
    carry_out(name, session, command)
  }))
}

// Only a search or a lesson may wait, so other commands never have to wait for those.
fn in_turn<E>(name: Name, command: Command, work: fn() fails E | Refusal | tasks.CancelReason) {
  may_wait = match command {
    :sounds(_, _) => true
    :remark(_, _) => shared_state.read(Live, stage => stage.is_speaking_invented(name))
    else => false
  }

  if may_wait { semaphore.with_permit(memory.Turns, work) } else { work() }
}

fn carry_out(name: Name, session: Session, command: Command) {
  match command {
    :look => reply(session, look(name))
    :go(room) => {
      shared_state.change(Live, (stage, tx) => stage.go(edit tx, name, room))
      reply(session, look(name))
    }
    :open(room) | :close(room) => {
      is_closing = command is :close(_)
      shared_state.change(Live, (stage, tx) => stage.move_door(edit tx, name, room, is_closing))
      reply(session, "OK\n")
    }
    :listen(room) => {
      shared_state.change(Live, (stage, tx) => stage.listen(edit tx, name, room))
      reply(session, "OK You listen at the door to {room}.\n")
    }
    :speak(tongue) => {
      shared_state.change(Live, (stage, _) => stage.set_tongue(name, tongue))
      reply(session, "OK You're speaking {tongue}.\n")
    }
    :words(tongue, after) => reply_if_it_fits(session, list_words(name, tongue, after))
    :sounds(tongue, after) => reply_if_it_fits(session, list_sounds(name, tongue, after))
    :remark(volume, text) => {
      answer = speech.speak(name, volume, text)
      backpressure.wait_to_queue(outboxes.memory_for(1, answer.size))
      reply(session, answer)
    }
    :help => reply(session, "{protocol.help}{stage.world().tongues_line()}OK\n")
    :quit => shared_state.change(
      Live,
      (stage, tx) => stage.outboxes.close(edit tx, session, "BYE Farewell.\n"),
    )
  }
}

// A list may be long, and others may have taken the memory while it was looked up.
fn reply_if_it_fits(session: Session, text: Str) {
  if not backpressure.can_queue(outboxes.memory_for(1, text.size)) { fail Refusal.try_later }
  reply(session, text)
}

fn reply(session: Session, text: Str) {
  shared_state.change(Live, (stage, tx) => stage.outboxes.send(edit tx, session, text))
}

fn look(name: Name) -> Text { shared_state.read(Live, stage => "{stage.look(name)}OK\n") }

fn list_words(name: Name, tongue_name: Str, after: Str) -> Text {
  state = database.state()
  tongue = tongue_to_learn(state, name, tongue_name) else return nothing_to_learn(tongue_name)
  keys = state.learned_words(name, tongue_name, after, lines_per_page + 1)
  page = keys.first_items(lines_per_page)
  lines = page.map(key => "WORD {tongue.gloss(key)}\n").join("")
  if keys.size == page.size { return "{lines}OK\n" }
  "{lines}OK For more, try: words {tongue_name} {page[page.size - 1]}\n"
}

fn list_sounds(name: Name, tongue_name: Str, after: Str) -> Text {
  state = database.state()
  tongue = tongue_to_learn(state, name, tongue_name) else return nothing_to_learn(tongue_name)
  sounds =
    recall.in_turns(() => recall.unlearned_sounds(state, name, tongue, after, lines_per_page + 1))
  page = sounds.first_items(lines_per_page)
  needed = stage.world().hearings_to_learn
  lines = page.map(sound => sound.line(tongue, needed)).join("")
  if sounds.size == page.size { return "{lines}OK\n" }
  "{lines}OK For more, try: sounds {tongue_name} {page[page.size - 1].disguise}\n"
}

// Returns none if the character knows every word of it.
fn tongue_to_learn(state: State, name: Name, tongue_name: Str) -> Tongue? {
  world = stage.world()
  if not world.has_tongue(tongue_name) { fail Refusal.no_tongue }
  if state.is_fluent(name, tongue_name) { return none }
  world.tongues.get(tongue_name) else panic("everyone is fluent in the common tongue")
}

fn nothing_to_learn(tongue_name: Str) -> Text { "OK You know every word of {tongue_name}.\n" }
