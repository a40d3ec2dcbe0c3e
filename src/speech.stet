// Carries a remark from its speaker to everyone in earshot.
import random
import shared_state
import ./hearing
import ./names { Name }
import ./pace
import ./refusal { Refusal }
import ./sound { clear_strength, Volume }
import ./stage { Listener, Live }
import ./state { database, State }
import ./teaching { Lesson }
import ./tongues { Tongue }
import ./words { Word }

pub const unsaved_warning: Text =
  "WARN The server can't save, so that may have taught you nothing.\n"

// `tongue` is none for the common tongue.
data Remark { speaker: Name, volume: Volume, tongue: Tongue?, words: List<Word> }

// Returns the reply for the speaker.
pub fn speak(speaker: Name, volume: Volume, text: Str) -> Text {
  remark = compose(speaker, volume, text)
  audience = shared_state.read(Live, stage => stage.audience(speaker, volume))
  lessons = if remark.tongue is some(tongue) {
    teaching.teach(audience, remark.words, tongue, stage.world().hearings_to_learn)
  } else {
    Map<Name, Lesson>()
  }

  // Other remarks may have taught words while that was being saved. Nothing waits from here on, so
  // nobody is told that they've learned a word and then hears it disguised.
  state = database.state()
  shared_state.change(Live, (stage, tx) => {
    for name, listener in audience {
      stage.tell(
        edit tx,
        name,
        remark.copy_for(state, name, listener) + remark.lesson_lines(lessons.get(name)),
      )
    }
  })

  "OK You {volume.name}{remark.in_tongue()}: {text}\n"
}

fn compose(speaker: Name, volume: Volume, text: Str) -> Remark {
  var rng = random.new(Random.below(1 << 62))
  spoken = words.split(text, edit rng)
  if spoken.is_empty() { fail Refusal.no_words }

  tongue = shared_state.read(Live, stage => stage.tongue_of(speaker))
  state = database.state()
  if not spoken.all(word => state.knows(speaker, tongue, word.key)) { fail Refusal.unlearned }
  if tongue != tongues.common { pace.allow_foreign_words(speaker, spoken.size) }
  Remark { speaker, volume, tongue: stage.world().tongues.get(tongue), words: spoken }
}

fn Remark.in_tongue(self) -> Text {
  if @tongue is some(tongue) { " in {tongue.name}" } else { "" }
}

fn Remark.copy_for(self, state: State, name: Name, listener: Listener) -> Text {
  // It takes a clear voice to tell whose it is.
  who = if listener.strength >= clear_strength { @speaker[..] } else { "Someone" }
  direction = if listener.from is some(room) { ", from {room}" } else { "" }
  percepts = @words.map(word => hearing.perceive(state, name, listener.strength, word, @tongue))
  "HEAR {who} {@volume.verb}{@in_tongue()}{direction}: {hearing.transcribe(percepts)}\n"
}

fn Remark.lesson_lines(self, lesson: Lesson?) -> Text {
  tongue = @tongue else return ""
  match lesson else return "" {
    :learned(keys) => keys.map(key => "LEARN {tongue.gloss(key)}\n").join("")
    :unsaved => unsaved_warning
  }
}
