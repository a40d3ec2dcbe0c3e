// What a speaker may say in an invented tongue.
import ./names { Name }
import ./recall
import ./refusal { Refusal, RefusedWords }
import ./state { State }
import ./tongues { Tongue }
import ./words { Word }

// Returns the words as they're spoken, with each repeated sound as the word that it stands for.
pub fn put_into_words(state: State, speaker: Name, tongue: Tongue, marked: [Word]) -> List<Word> {
  unlearned = marked.filter(
    word => word.role is :ordinary and not state.knows(speaker, tongue.name, word.key)
  )
  if not unlearned.is_empty() { fail refuse(:unlearned, tongue, unlearned) }

  repeated = marked.filter(word => word.role is :repeated)
  if repeated.is_empty() { return marked }
  sounds = Set.of(repeated.map(word => word.key))
  recalled = recall.in_turns(() => recall.words_for(state, speaker, tongue, sounds))
  unheard = repeated.filter(word => not recalled.has(word.key))
  if not unheard.is_empty() { fail refuse(:unheard, tongue, unheard) }

  marked.map(word => {
    if word.role is not :repeated { return word }
    found = recalled.get(word.key) else panic("a sound that wasn't heard has been refused")
    Word { ..word, spelling: found.key, key: found.key }
  })
}

// It has only what the speaker typed, so it tells them nothing of what a word means.
fn refuse(reason: Refusal, tongue: Tongue, at_fault: [Word]) -> RefusedWords {
  RefusedWords { reason, tongue: tongue.name, keys: Set.of(at_fault.map(word => word.key)).keys() }
}
