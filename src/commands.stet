// Carries out a player's commands. Each is answered by one last line, which begins OK, ERR or BYE.
import shared_state
import ./names { Name }
import ./outboxes { Session }
import ./pace
import ./protocol { Command }
import ./refusal { Refusal }
import ./speech
import ./stage { Live }
import ./state { database, State }

const words_per_page = 100

pub fn run(name: Name, session: Session, command: Command) {
  // A remark is made once, by this player, and as they typed it.
  claim speech.speak.calls.size <= 1
  claim before speech.speak(speaker, volume, text) {
    speaker == name
      and command is :remark(typed_volume, typed)
      and volume == typed_volume
      and text == typed
  }

  // Players can list only their own words.
  claim before State.learned_words(_, learner, _, _, _) { learner == name }

  if command is not :quit {
    pace.allow_command(name)
    if not stage.make_room() { fail Refusal.try_later }
  }

  match command {
    :look => reply(session, look(name))
    :go(room) => {
      shared_state.change(Live, (stage, tx) => stage.go(edit tx, name, room))
      reply(session, look(name))
    }
    :open(room) | :close(room) => {
      is_closing = command is :close(_)
      shared_state.change(Live, (stage, tx) => stage.move_door(edit tx, name, room, is_closing))
      reply(session, "OK\n")
    }
    :speak(tongue) => {
      shared_state.change(Live, (stage, _) => stage.set_tongue(name, tongue))
      reply(session, "OK You're speaking {tongue}.\n")
    }
    :words(tongue, after) => reply(session, list_words(name, tongue, after))
    :remark(volume, text) => reply(session, speech.speak(name, volume, text))
    :help => reply(session, "{protocol.help}{stage.world().tongues_line()}OK\n")
    :quit => shared_state.change(
      Live,
      (stage, tx) => stage.outboxes.close(edit tx, session, "BYE Farewell.\n"),
    )
  }
}

pub fn reply(session: Session, text: Str) {
  shared_state.change(Live, (stage, tx) => stage.outboxes.send(edit tx, session, text))
}

fn look(name: Name) -> Text { shared_state.read(Live, stage => "{stage.look(name)}OK\n") }

fn list_words(name: Name, tongue_name: Str, after: Str) -> Text {
  world = stage.world()
  state = database.state()
  if not world.has_tongue(tongue_name) { fail Refusal.no_tongue }
  if state.is_fluent(name, tongue_name) { return "OK You know every word of {tongue_name}.\n" }

  tongue = world.tongues.get(tongue_name) else panic("everyone is fluent in the common tongue")
  keys = state.learned_words(name, tongue_name, after, words_per_page + 1)
  page = keys.first_items(words_per_page)
  lines = page.map(key => "WORD {tongue.gloss(key)}\n").join("")
  if keys.size == page.size { return "{lines}OK\n" }
  "{lines}OK For more, try: words {tongue_name} {page[page.size - 1]}\n"
}
