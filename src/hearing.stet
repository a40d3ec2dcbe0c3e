// What one listener makes of a remark, and learns from it.
import ./names { Name }
import ./sound { clear_strength, Strength }
import ./state { State }
import ./tongues { Tongue }
import ./words { Word }
import ./world { Hearings }

// A word as it reaches a listener, with its punctuation. A copy is written from these alone.
pub type Percept = missing | heard(before: Text, spelling: Text, after: Text)

// `tongue` is none for the common tongue.
pub fn perceive(
  state: State,
  listener: Name,
  strength: Strength,
  word: Word,
  tongue: Tongue?,
) -> Percept {
  // A word is missing exactly when it's too faint, which it never is in a clear remark.
  claim (result is :missing) == (strength < word.threshold)
  claim if strength >= clear_strength { result is not :missing }

  if not word.is_heard_at(strength) { return :missing }
  if tongue is some(foreign) and not state.knows(listener, foreign.name, word.key) {
    return :heard(word.before, foreign.disguise(word.key), word.after)
  }

  :heard(word.before, word.spelling, word.after)
}

// Several missing words in a row leave one gap, so a listener can't even count them.
pub fn transcribe(percepts: [Percept]) -> Text {
  var text = ""
  for at, percept in percepts {
    match percept {
      :heard(before, spelling, after) => text.add(before + spelling + after)
      :missing => if at == 0 or percepts[at - 1] is not :missing { text.add("... ") }
    }
  }

  text.trim_end()
}

// Counts one hearing of each word that reached the listener, however often the remark repeats it.
// Returns the keys of those that it taught.
pub fn learn(
  edit state: State,
  listener: Name,
  strength: Strength,
  words: [Word],
  tongue: Str,
  needed: Hearings,
) -> List<Text> {
  var counted = Set<Text>(), taught = List<Text>()
  for word in words {
    if not word.is_heard_at(strength) or not counted.add(word.key) { continue }
    if state.count_hearing(listener, tongue, word.key, needed) { taught.push(word.key) }
  }

  taught
}
