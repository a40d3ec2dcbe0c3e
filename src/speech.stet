// Carries a remark from its speaker to everyone in earshot.
import random
import shared_state
import server/config
import server/rules
import ./hearing
import ./names { Name }
import ./pace
import ./refusal { Refusal }
import ./sound { clear_strength, Strength, Volume }
import ./stage { Listener, Live }
import ./state { database, State }
import ./tongues { Tongue }
import ./words { Word }
import ./world { Hearings }

// A generous estimate of the bytes that it takes to save one listener's hearing of one word.
const memory_per_hearing = 500

pub const unsaved_warning: Text =
  "WARN The server can't save, so that may have taught you nothing.\n"

// `tongue` is none for the common tongue.
data Remark { speaker: Name, volume: Volume, tongue: Tongue?, words: List<Word> }

// Returns the reply for the speaker.
pub fn speak(speaker: Name, volume: Volume, text: Str) -> Text {
  remark = compose(speaker, volume, text)
  audience = shared_state.read(Live, stage => stage.audience(speaker, volume))
  lessons = teach(remark, audience)

  // Other remarks may have taught words while that was being saved. Nothing waits from here on, so
  // nobody is told that they've learned a word and then hears it disguised.
  state = database.state()
  shared_state.change(Live, (stage, tx) => {
    for name, listener in audience {
      stage.tell(
        edit tx,
        name,
        remark.copy_for(state, name, listener) + (lessons.get(name) else ""),
      )
    }
  })

  "OK You {volume.name}{remark.in_tongue()}: {text}\n"
}

fn compose(speaker: Name, volume: Volume, text: Str) -> Remark {
  var rng = random.new(Random.below(1 << 62))
  spoken = words.split(text, edit rng)
  if spoken.is_empty() { fail Refusal.no_words }

  tongue = shared_state.read(Live, stage => stage.tongue_of(speaker))
  state = database.state()
  if not spoken.all(word => state.knows(speaker, tongue, word.key)) { fail Refusal.unlearned }
  if tongue != tongues.common { pace.allow_foreign_words(speaker, spoken.size) }
  Remark { speaker, volume, tongue: stage.world().tongues.get(tongue), words: spoken }
}

// Saves what the audience learns, and returns the lines that tell each of them. If it can't be
// saved, the remark is still heard, so that a full disk doesn't end every conversation.
fn teach(remark: Remark, audience: Map<Name, Listener>) -> Map<Name, Text> {
  tongue = remark.tongue else return Map()
  learners = learners_among(audience, remark.words, tongue)
  if learners.is_empty() { return Map() }

  // Learning stops before memory is so short that the stage couldn't deliver a remark.
  if not config.has_memory_for_growth(learners.size * remark.words.size * memory_per_hearing) {
    return warnings_for(learners)
  }

  needed = stage.world().hearings_to_learn
  database.change(
    rules.no_caller(),
    (state, _) => give_lessons(edit state, learners, remark.words, tongue, needed),
  ) catch e {
    Log.line("can't save what listeners learned: {e}")
    warnings_for(learners)
  }
}

fn warnings_for(learners: [(Name, Strength)]) -> Map<Name, Text> {
  Map.of(learners, ((name, _)) => (name, unsaved_warning))
}

fn give_lessons(
  edit state: State,
  learners: [(Name, Strength)],
  spoken: [Word],
  tongue: Tongue,
  needed: Hearings,
) -> Map<Name, Text> {
  claim state.remembers(old state)

  var lessons = Map<Name, Text>()
  for (name, strength) in learners {
    taught = hearing.learn(edit state, name, strength, spoken, tongue.name, needed)
    lessons[name] = taught.map(key => "LEARN {tongue.gloss(key)}\n").join("")
  }

  lessons
}

// Returns the listeners who hear a word that they don't know.
fn learners_among(
  audience: Map<Name, Listener>,
  spoken: [Word],
  tongue: Tongue,
) -> List<(Name, Strength)> {
  state = database.state()
  var learners = List<(Name, Strength)>()
  for name, listener in audience {
    has_new_word = spoken.any(
      word => word.is_heard_at(listener.strength) and not state.knows(name, tongue.name, word.key)
    )
    if has_new_word { learners.push((name, listener.strength)) }
  }

  learners
}

fn Remark.in_tongue(self) -> Text {
  if @tongue is some(tongue) { " in {tongue.name}" } else { "" }
}

fn Remark.copy_for(self, state: State, name: Name, listener: Listener) -> Text {
  // It takes a clear voice to tell whose it is.
  who = if listener.strength >= clear_strength { @speaker[..] } else { "Someone" }
  direction = if listener.from is some(room) { ", from {room}" } else { "" }
  percepts = @words.map(word => hearing.perceive(state, name, listener.strength, word, @tongue))
  "HEAR {who} {@volume.verb}{@in_tongue()}{direction}: {hearing.transcribe(percepts)}\n"
}
