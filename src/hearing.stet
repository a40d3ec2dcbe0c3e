// What one listener makes of a remark.
import ./sound { clear_strength, Strength }
import ./words { Word }

// A word as it reaches a listener, with its punctuation. A copy is written from these alone.
pub type Percept = missing | heard(Text)

pub fn perceive(word: Word, strength: Strength) -> Percept {
  // A word is missing exactly when it's too faint, which it never is in a clear remark.
  claim (result is :missing) == (strength < word.threshold)
  claim if strength >= clear_strength { result is not :missing }

  if strength < word.threshold { return :missing }
  :heard(word.before + word.spelling + word.after)
}

// Several missing words in a row leave one gap, so a listener can't even count them.
pub fn transcribe(percepts: [Percept]) -> Text {
  var text = ""
  for at, percept in percepts {
    match percept {
      :heard(word) => text.add(word)
      :missing => if at == 0 or percepts[at - 1] is not :missing { text.add("... ") }
    }
  }

  text.trim_end()
}
