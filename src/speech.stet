// Carries a remark from its speaker to everyone in earshot.
import random
import shared_state
import tasks
import server/saved_state
import ./hearing
import ./marks
import ./names { Name }
import ./outboxes { Outboxes }
import ./pace
import ./refusal { Refusal }
import ./sound { clear_strength, Volume }
import ./stage { Listener, Live, Stage }
import ./state { database, State }
import ./teaching { Lesson }
import ./tongues { Tongue }
import ./wording
import ./words { Word }
import ./isolation
import ./backpressure

pub const unsaved_warning: Text =
  "WARN The server can't save, so that may have taught you nothing.\n"

// With the longest names of a speaker, a tongue and a room, and the rest of a line but its words.
const max_heading_size = 112

// `tongue` is none for the common tongue.
pub data Remark { speaker: Name, volume: Volume, tongue: Tongue?, words: List<Word> }

// Returns the reply for the speaker.
pub fn speak(speaker: Name, volume: Volume, text: Str) -> Text {
  // The remark and its audience are each worked out once, for this speaker and this volume.
  claim compose.calls.size <= 1 and Stage.audience.calls.size <= 1
  claim before Stage.audience(_, who, how) { who == speaker and how == volume }
  claim before compose(who, how, what) { who == speaker and how == volume and what == text }

  // The ordinary words of a remark in an invented tongue are taught once, to that audience.
  claim teaching.teach.calls.size <= 1
  claim before teaching.teach(audience, spoken, tongue, needed, _) {
    any Stage.audience returned found { identical(found, audience) }
      and any compose returned remark {
        spoken == remark.words.filter(word => word.role is :ordinary) and remark.tongue == tongue
      }
      and any stage.world returned map { map.hearings_to_learn == needed }
  }

  // However a word was marked, nobody comes nearer to learning it unless its speaker knows it.
  claim before teaching.teach(_, spoken, tongue, _, _) {
    any saved_state.Database<State>.state returned state {
      every word in spoken {
        state.was_born_to(speaker, tongue.name)
          or state.has_learned((speaker, tongue.name, word.key))
      }
    }
  }

  // A remark that's refused has taught nobody, and nobody has heard it.
  claim if fails { not teaching.teach returned _ and deliver never called }

  // It's only delivered again if the last try was stopped before it had changed anything.
  claim before deliver(_, _, _) {
    deliver never called or last isolation.try_once returned false
  }

  // A remark that's accepted is then delivered, to that audience, with those lessons.
  claim if succeeds { deliver returned _ }
  claim never uses Outboxes.send except [deliver]
  claim before deliver(remark, audience, lessons) {
    any compose returned composed { composed == remark }
      and any Stage.audience returned found { identical(found, audience) }
      and if remark.tongue is none {
        lessons.is_empty()
      } else {
        any teaching.teach returned taught { identical(taught, lessons) }
      }
  }

  // The audience comes first, since the speaker may be gone by the time that a sound is recalled.
  audience = shared_state.read(Live, stage => stage.audience(speaker, volume))
  remark = compose(speaker, volume, text)

  // A short sound may stand for a long word, so a copy can be far larger than what was typed.
  repeated_size = wording.repeated_size(remark.words)
  if backpressure.would_make_memory_short(audience.size * repeated_size) { fail Refusal.try_later }

  for_copies = outboxes.memory_for(audience.size, remark.longest_copy())
  if not backpressure.can_queue(for_copies) { fail Refusal.try_later }

  lessons = if remark.tongue is some(tongue) {
    ordinary = remark.words.filter(word => word.role is :ordinary)
    teaching.teach(audience, ordinary, tongue, stage.world().hearings_to_learn, for_copies)
  } else {
    Map<Name, Lesson>()
  }

  for_delivery = for_copies + lessons.values().sum(lesson => remark.lesson_lines(lesson).size)
  backpressure.wait_to_queue(for_delivery)
  if lessons.any((_, lesson) => lesson is :learned(_)) {
    // A remark that has taught can no longer be refused.
    while not isolation.try_once(() => deliver(remark, audience, lessons)) {
      _ = tasks.sleep(50ms)
      backpressure.wait_to_queue(for_delivery)
    }
  } else {
    deliver(remark, audience, lessons)
  }

  "OK You {volume.name}{remark.in_tongue()}: {text}\n"
}

fn compose(speaker: Name, volume: Volume, text: Str) -> Remark {
  // It has the words that were typed, in the tongue that this speaker is using.
  claim if succeeds {
    result.speaker == speaker
      and result.volume == volume
      and any words.split(line, _) returned typed {
        line == text
          and if result.tongue is none {
            result.words == typed
          } else {
            any marks.read(given) returned marked {
              given == typed and any wording.put_into_words(_, who, tongue, meant) returned spoken {
                who == speaker
                  and result.tongue == tongue
                  and meant == marked
                  and result.words == spoken
              }
            }
          }
      }
      and any Stage.tongue_of(_, name) returned tongue {
        name == speaker and tongue == result.tongue
      }
  }

  // Nobody can teach a word that they don't know, or try one out on others unless they've heard it.
  claim if succeeds and result.tongue is some(tongue) {
    any saved_state.Database<State>.state returned state {
      every word in result.words {
        if word.role is :repeated {
          state.vocabulary.row((speaker, tongue.name, word.key)) is not none
        } else {
          not hearing.is_foreign(state, speaker, word, tongue)
        }
      }
    }
  }

  // A remark that's refused for its words uses none of the pace for them.
  claim before pace.allow_foreign_words(_, count) {
    any wording.put_into_words returned spoken { count == spoken.size }
  }

  var rng = random.new(Random.below(1 << 62))
  typed = words.split(text, edit rng)
  if typed.is_empty() { fail Refusal.no_words }

  tongue = shared_state.read(Live, stage => stage.tongue_of(speaker))
  foreign = tongue else return Remark { speaker, volume, tongue, words: typed }
  spoken = wording.put_into_words(database.state(), speaker, foreign, marks.read(typed))
  pace.allow_foreign_words(speaker, spoken.size)
  Remark { speaker, volume, tongue, words: spoken }
}

fn deliver(remark: Remark, audience: Map<Name, Listener>, lessons: Map<Name, Lesson>) {
  claim shared_state.change.calls.size == 1
  claim never uses Outboxes.send except [hand_out]
  claim before hand_out(_, _, state, spoken, listeners, taught) {
    spoken == remark
      and identical(listeners, audience)
      and identical(taught, lessons)
      and any saved_state.Database<State>.state returned saved { identical(saved.value, state) }
  }

  claim hand_out returned _

  // Other remarks may have taught words while the lessons were being saved. Nothing waits from here
  // on, so nobody is told that they've learned a word and then hears it disguised.
  state = database.state()
  shared_state.change(Live, (stage, tx) => {
    claim hand_out.calls.size == 1  // A change may be run again, but only one run is kept.

    hand_out(edit stage, edit tx, state, remark, audience, lessons)
  })
}

fn hand_out(
  edit live: Stage,
  edit tx: shared_state.Tx,
  state: State,
  remark: Remark,
  audience: Map<Name, Listener>,
  lessons: Map<Name, Lesson>,
) {
  // Only a listener is told anything, and that's their own copy and their own lesson.
  claim never uses Outboxes.send except [Stage.tell]
  claim before Stage.tell(_, _, name, text) {
    audience.get(name) is some(listener)
      and text == remark.copy_for(state, name, listener) + remark.lesson_lines(lessons.get(name))
  }

  // Each of them is told once.
  claim before Stage.tell(_, _, name, _) { not Stage.tell(name: name) called }
  claim every name, _ in audience { Stage.tell(name: name) called }

  for name, listener in audience {
    live.tell(
      edit tx,
      name,
      remark.copy_for(state, name, listener) + remark.lesson_lines(lessons.get(name)),
    )
  }
}

fn Remark.in_tongue(self) -> Text {
  if @tongue is some(tongue) { " in {tongue.name}" } else { "" }
}

fn Remark.copy_for(self, state: State, name: Name, listener: Listener) -> Text {
  // After its heading, the line has each word as this listener perceives it, and nothing else.
  claim result == {
    perceived = @words.map(word => hearing.perceive(state, name, listener.strength, word, @tongue))
    "HEAR {@heading(listener)}: ".bytes + hearing.transcript(perceived).trim_end() + "\n"
  }

  // The memory that's asked for is enough.
  tested claim result.size + unsaved_warning.size <= @longest_copy()

  percepts = @words.map(word => hearing.perceive(state, name, listener.strength, word, @tongue))
  "HEAR {@heading(listener)}: {hearing.transcribe(percepts)}\n"
}

// No listener's copy has more bytes than this, with its warning if it has one.
fn Remark.longest_copy(self) -> Int {
  max_heading_size + unsaved_warning.size + @words.sum(word => {
    disguise = if @tongue is some(tongue) { tongue.disguise(word.key) } else { "" }
    word.before.size + max(max(word.spelling.size, disguise.size) + word.after.size, "... ".size)
  })
}

fn Remark.heading(self, listener: Listener) -> Text {
  claim if listener.strength >= clear_strength { result.starts_with("{@speaker} ") }
  claim if listener.from is some(room) { result.ends_with(", from {room}") }

  // It takes a clear voice to tell whose it is.
  who = if listener.strength >= clear_strength { @speaker[..] } else { "Someone" }
  direction = if listener.from is some(room) { ", from {room}" } else { "" }
  "{who} {@volume.verb}{@in_tongue()}{direction}"
}

fn Remark.lesson_lines(self, lesson: Lesson?) -> Text {
  // There's a line for each word of the lesson, and none for the remark's other words.
  claim match (@tongue, lesson) {
    (some(spoken), some(:learned(keys))) =>
      result == keys.map(key => "LEARN {spoken.gloss(key)}\n").join("")
    (some(_), some(:unsaved)) => result == unsaved_warning
    else => result.is_empty()
  }

  tongue = @tongue else return ""
  match lesson else return "" {
    :learned(keys) => keys.map(key => "LEARN {tongue.gloss(key)}\n").join("")
    :unsaved => unsaved_warning
  }
}

// ## Proofs

// A listener's copy would be just the same if the words that were too faint for them had been any
// others, if each word that they don't know had been any other with that disguise, and if a
// muffled speaker had been anyone else. So it tells them nothing more of those.
pub proof fn copy_keeps_secrets(
  remark: Remark,
  other: Remark,
  state: State,
  name: Name,
  listener: Listener,
) {
  require remark.volume == other.volume, remark.tongue == other.tongue
  require remark.speaker == other.speaker or listener.strength < clear_strength
  require remark.words.size == other.words.size
  require every at, word in remark.words {
    rival = other.words[at]
    if word.threshold > listener.strength {
      rival.threshold > listener.strength
    } else if remark.tongue is some(tongue) and hearing.is_foreign(state, name, word, tongue) {
      rival.threshold <= listener.strength
        and hearing.is_foreign(state, name, rival, tongue)
        and tongue.disguise(rival.key) == tongue.disguise(word.key)
        and (rival.before, rival.after) == (word.before, word.after)
    } else {
      rival == word
    }
  }

  claim remark.copy_for(state, name, listener) == other.copy_for(state, name, listener)
}
