// What one listener makes of a remark, and learns from it.
import unicode
import ./names { Name }
import ./sound { clear_strength, Strength }
import ./state { State, WordOf }
import ./tongues { Tongue }
import ./words { Word }
import ./world { Hearings }

// A word as it reaches a listener, with its punctuation. A copy is written from these alone.
pub type Percept = missing | heard(before: Text, spelling: Text, after: Text)

// `tongue` is none for the common tongue.
pub fn perceive(
  state: State,
  listener: Name,
  strength: Strength,
  word: Word,
  tongue: Tongue?,
) -> Percept {
  // A word is missing exactly when it's too faint, which it never is in a clear remark.
  claim (result is :missing) == (strength < word.threshold)
  claim if strength >= clear_strength { result is not :missing }

  // A word that the listener knows is heard as it was typed.
  claim if result is :heard(_, spelling, _) and not is_foreign(state, listener, word, tongue) {
    spelling == word.spelling
  }

  // Any other wears a disguise that depends on nothing but the tongue and the word's key.
  claim if result is :heard(_, spelling, _) and is_foreign(state, listener, word, tongue) {
    tongue is some(spoken)
      and spelling == spoken.disguise(word.key)
      and unicode.name_key(spelling) != word.key
  }

  // It comes with its own punctuation, and nothing else.
  claim if result is :heard(before, _, after) { before == word.before and after == word.after }

  if not word.is_heard_at(strength) { return :missing }
  if tongue is some(foreign)
      and word.role is not :in_common
      and not state.knows(listener, foreign.name, word.key) {
    return :heard(word.before, foreign.disguise(word.key), word.after)
  }

  :heard(word.before, word.spelling, word.after)
}

pub spec fn is_foreign(state: State, listener: Name, word: Word, tongue: Tongue?) -> Bool {
  tongue is some(spoken)
    and word.role is not :in_common
    and not state.was_born_to(listener, spoken.name)
    and not state.has_learned((listener, spoken.name, word.key))
}

// Several missing words in a row leave one gap, so a listener can't even count them.
pub fn transcribe(percepts: [Percept]) -> Text {
  claim result == transcript(percepts).trim_end()

  var text = ""
  for at, percept in percepts {
    invariant text == transcript(percepts[..at])

    match percept {
      :heard(before, spelling, after) => text.add(before + spelling + after)
      :missing => if at == 0 or percepts[at - 1] is not :missing { text.add("... ") }
    }
  }

  text.trim_end()
}

pub spec fn transcript(percepts: [Percept]) -> [u8] {
  last = percepts.last() else return []
  earlier = percepts[..percepts.size - 1]
  match last {
    :heard(before, spelling, after) => transcript(earlier) + before + spelling + after
    :missing if earlier.last() is some(:missing) => transcript(earlier)
    :missing => transcript(earlier) + "... "
  }
}

// Counts one hearing of each word that reached the listener, however often the remark repeats it.
// Returns the keys of those that it taught.
pub fn learn(
  edit state: State,
  listener: Name,
  strength: Strength,
  words: [Word],
  tongue: Str,
  needed: Hearings,
) -> List<Text> {
  // Each word that got through counts exactly once. Nothing else changes, so a word that was too
  // faint teaches nothing, and nobody learns from another's ears.
  claim every entry: WordOf {
    if entry.0 == listener and entry.1 == tongue and got_through(words, entry.2, strength) {
      state.has_counted(old state, entry, needed)
    } else {
      state.vocabulary.row(entry) == old state.vocabulary.row(entry)
    }
  }

  claim identical(state.characters, old state.characters)

  // It returns each word that has just been learned, once, and no other.
  claim every key: Text {
    result.has(key) == state.has_just_learned(old state, (listener, tongue, key))
  }

  claim result.all_distinct(key => key)

  // So it never gives away a word that was too faint.
  claim every key in result { got_through(words, key, strength) }

  var counted = Set<Text>(), taught = List<Text>()
  for at, word in words {
    invariant every key: Text { counted.has(key) == got_through(words[..at], key, strength) }
    invariant every entry: WordOf {
      if entry.0 == listener and entry.1 == tongue and counted.has(entry.2) {
        state.has_counted(old state, entry, needed)
      } else {
        state.vocabulary.row(entry) == old state.vocabulary.row(entry)
      }
    }

    if not word.is_heard_at(strength) or not counted.add(word.key) { continue }
    if state.count_hearing(listener, tongue, word.key, needed) { taught.push(word.key) }
  }

  taught
}

pub spec fn got_through(words: [Word], key: Str, strength: Int) -> Bool {
  any word in words { word.key == key and word.threshold <= strength }
}
