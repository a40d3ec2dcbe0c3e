// What one listener makes of a remark.
import ./names { Name }
import ./sound { clear_strength, Strength }
import ./state { State }
import ./tongues { Tongue }
import ./words { Word }

// A word as it reaches a listener, with its punctuation. A copy is written from these alone.
pub type Percept = missing | heard(before: Text, spelling: Text, after: Text)

// `tongue` is none for the common tongue.
pub fn perceive(
  state: State,
  listener: Name,
  strength: Strength,
  word: Word,
  tongue: Tongue?,
) -> Percept {
  // A word is missing exactly when it's too faint, which it never is in a clear remark.
  claim (result is :missing) == (strength < word.threshold)
  claim if strength >= clear_strength { result is not :missing }

  if strength < word.threshold { return :missing }
  if tongue is some(foreign) and not state.knows(listener, foreign.name, word.key) {
    return :heard(word.before, foreign.disguise(word.key), word.after)
  }

  :heard(word.before, word.spelling, word.after)
}

// Several missing words in a row leave one gap, so a listener can't even count them.
pub fn transcribe(percepts: [Percept]) -> Text {
  var text = ""
  for at, percept in percepts {
    match percept {
      :heard(before, spelling, after) => text.add(before + spelling + after)
      :missing => if at == 0 or percepts[at - 1] is not :missing { text.add("... ") }
    }
  }

  text.trim_end()
}
