// A remark as it was spoken, and the copy of it that each listener gets.
import ./hearing
import ./names { Name }
import ./sound { clear_strength, Volume }
import ./stage { Listener }
import ./state { State }
import ./teaching { Lesson }
import ./tongues { Tongue }
import ./words { Word }

pub const unsaved_warning: Text =
  "WARN The server can't save, so that may have taught you nothing.\n"

// With the longest names of a speaker, a tongue and a room, and the rest of a line but its words.
const max_heading_size = 112

// `tongue` is none for the common tongue.
pub data Remark { speaker: Name, volume: Volume, tongue: Tongue?, words: List<Word> }

pub fn Remark.in_tongue(self) -> Text {
  if @tongue is some(tongue) { " in {tongue.name}" } else { "" }
}

pub fn Remark.copy_for(self, state: State, name: Name, listener: Listener) -> Text {
  // After its heading, the line has each word as this listener perceives it, and nothing else.
  claim result == {
    perceived = @words.map(word => hearing.perceive(state, name, listener.strength, word, @tongue))
    "HEAR {@heading(listener)}: ".bytes + hearing.transcript(perceived).trim_end() + "\n"
  }

  // The memory that's asked for is enough.
  tested claim result.size + unsaved_warning.size <= @longest_copy()

  percepts = @words.map(word => hearing.perceive(state, name, listener.strength, word, @tongue))
  "HEAR {@heading(listener)}: {hearing.transcribe(percepts)}\n"
}

// No listener's copy has more bytes than this, with its warning if it has one.
pub fn Remark.longest_copy(self) -> Int {
  max_heading_size + unsaved_warning.size + @words.sum(word => {
    disguise = if @tongue is some(tongue) { tongue.disguise(word.key) } else { "" }
    word.before.size + max(max(word.spelling.size, disguise.size) + word.after.size, "... ".size)
  })
}

fn Remark.heading(self, listener: Listener) -> Text {
  claim if listener.strength >= clear_strength { result.starts_with("{@speaker} ") }
  claim if listener.from is some(room) { result.ends_with(", from {room}") }

  // It takes a clear voice to tell whose it is.
  who = if listener.strength >= clear_strength { @speaker[..] } else { "Someone" }
  direction = if listener.from is some(room) { ", from {room}" } else { "" }
  "{who} {@volume.verb}{@in_tongue()}{direction}"
}

pub fn Remark.lesson_lines(self, lesson: Lesson?) -> Text {
  // There's a line for each word of the lesson, and none for the remark's other words.
  claim match (@tongue, lesson) {
    (some(spoken), some(:learned(keys))) =>
      result == keys.map(key => "LEARN {spoken.gloss(key)}\n").join("")
    (some(_), some(:unsaved)) => result == unsaved_warning
    else => result.is_empty()
  }

  tongue = @tongue else return ""
  match lesson else return "" {
    :learned(keys) => keys.map(key => "LEARN {tongue.gloss(key)}\n").join("")
    :unsaved => unsaved_warning
  }
}

// ## Proofs

// A listener's copy would be just the same if the words that were too faint for them had been any
// others, if each word that they don't know had been any other with that disguise, and if a
// muffled speaker had been anyone else. So it tells them nothing more of those.
pub proof fn copy_keeps_secrets(
  remark: Remark,
  other: Remark,
  state: State,
  name: Name,
  listener: Listener,
) {
  require remark.volume == other.volume, remark.tongue == other.tongue
  require remark.speaker == other.speaker or listener.strength < clear_strength
  require remark.words.size == other.words.size
  require every at, word in remark.words {
    rival = other.words[at]
    if word.threshold > listener.strength {
      rival.threshold > listener.strength
    } else if remark.tongue is some(tongue) and hearing.is_foreign(state, name, word, tongue) {
      rival.threshold <= listener.strength
        and hearing.is_foreign(state, name, rival, tongue)
        and tongue.disguise(rival.key) == tongue.disguise(word.key)
        and (rival.before, rival.after) == (word.before, word.after)
    } else {
      rival == word
    }
  }

  claim remark.copy_for(state, name, listener) == other.copy_for(state, name, listener)
}
