// What a speaker may say in an invented tongue.
import ./hearing
import ./names { Name }
import ./recall
import ./refusal { Refusal, RefusedWords }
import ./state { State }
import ./tongues { Tongue }
import ./words { Word }

// A short sound may stand for a long word, so without this one line could flood a listener.
const max_repeated_size = 2_048

// Returns the words as they're spoken, with each repeated sound as the word that it stands for.
pub fn put_into_words(state: State, speaker: Name, tongue: Tongue, marked: [Word]) -> List<Word> {
  // An ordinary word is one that the speaker knows. A repeated one is a word that they've heard,
  // whose disguise is what they typed. Nothing else changes.
  claim if succeeds {
    result.size == marked.size and every at, word in result {
      if marked[at].role is :repeated {
        word == Word { ..marked[at], spelling: word.key, key: word.key }
          and state.vocabulary.row((speaker, tongue.name, word.key)) is not none
          and words.key_of(tongue.disguise(word.key)) == marked[at].key
      } else {
        word == marked[at] and not hearing.is_foreign(state, speaker, word, tongue)
      }
    }
  }

  // However short the line, its sounds never stand for more than 2,048 bytes.
  claim if succeeds { bytes_repeated(result) <= 2_048 }

  // A refusal names only what the speaker typed, so it can't tell them what a sound means.
  claim if fails RefusedWords(refused) {
    every key in refused.keys {
      any word in marked { word.key == key }
    }
  }

  unlearned = marked.filter(
    word => word.role is :ordinary and not state.knows(speaker, tongue.name, word.key)
  )
  if not unlearned.is_empty() { fail refuse(:unlearned, tongue, unlearned) }

  repeated = marked.filter(word => word.role is :repeated)
  if repeated.is_empty() { return marked }
  sounds = Set.of(repeated.map(word => word.key))
  recalled = recall.run_search(() => recall.words_for(state, speaker, tongue, sounds))
  unheard = repeated.filter(word => not recalled.has(word.key))
  if not unheard.is_empty() { fail refuse(:unheard, tongue, unheard) }

  spoken = marked.map(word => {
    if word.role is not :repeated { return word }
    found = recalled.get(word.key) else panic("a sound that wasn't heard has been refused")
    Word { ..word, spelling: found.key, key: found.key }
  })

  if repeated_size(spoken) > max_repeated_size { fail Refusal.too_long }
  spoken
}

// Returns the bytes in the words that a remark's sounds stand for, counting every repeat.
pub fn repeated_size(spoken: [Word]) -> Int {
  claim result == bytes_repeated(spoken)

  spoken.sum(word => if word.role is :repeated { word.key.size } else { 0 })
}

fn refuse(reason: Refusal, tongue: Tongue, at_fault: [Word]) -> RefusedWords {
  RefusedWords { reason, tongue: tongue.name, keys: Set.of(at_fault.map(word => word.key)).keys() }
}

// ## Terms for claims

spec fn bytes_repeated(spoken: [Word]) -> Int {
  spoken.sum(word => if word.role is :repeated { word.key.size } else { 0 })
}
