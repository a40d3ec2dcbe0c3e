// Finds a character's words by how they sound.
//
// Disguises aren't saved, so each search works out those of all the character's words in a tongue.
// An index would save that, but it would double the time and the memory that every lesson takes.
import cores
import sorted { SortedMap }
import ./names { Name }
import ./refusal { Refusal }
import ./state { Familiarity, State }
import ./tongues { Tongue }
import ./words
import ./world { Hearings }

// A word that's been heard but isn't yet learned. It leaves out which word that is.
pub data Progress { disguise: Text, hearings: Hearings }

pub fn Progress.line(self, tongue: Tongue, needed: Hearings) -> Text {
  // If the map now asks for fewer hearings than a word has, it's the next one that teaches it.
  "SOUND In {tongue.name}, {@disguise} needs {max(needed - @hearings, 1)} more.\n"
}

// Runs a search, pausing it now and then so that other players can carry on.
pub fn run_search<R: Copy + Owned>(search: pure fn() -> R) -> R {
  cores.compute(search) else fail Refusal.try_later
}

// Returns the first sounds after `after` that a character has heard but not learned, in order.
pub fn unlearned_sounds(
  state: State,
  name: Name,
  tongue: Tongue,
  after: Str,
  limit: Size,
) -> List<Progress> {
  // Each is the disguise of a word that this character has heard, as often as it says.
  claim every progress in result { is_progress_of(progress, state, name, tongue) }

  var first = SortedMap<Text, Progress>()
  for row in state.vocabulary.all().under((name, tongue.name)) {
    invariant first.is_valid()
    invariant every entry in first.entries() { is_progress_of(entry.value, state, name, tongue) }

    :heard(hearings) = row.value() else continue
    key = row.key().2
    disguise = tongue.disguise(key)
    sound = words.key_of(disguise)
    if sound <= after { continue }
    if first.get(sound) is some(rival) and rival.hearings >= hearings { continue }
    progress = Progress { disguise, hearings }
    prove state.vocabulary.row((name, tongue.name, key)) == :heard(hearings)
    prove is_progress_of(progress, state, name, tongue)
    _ = first.put(sound, progress)
    if first.size > limit { _ = first.pop_last() }
  }

  first.values()
}

pub data Recollection { key: Text, familiarity: Familiarity }

// Returns the word that each of these sounds stands for, if the character has one.
pub fn words_for(
  state: State,
  name: Name,
  tongue: Tongue,
  sounds: Set<Text>,
) -> Map<Text, Recollection> {
  // A sound only stands for a word that has that disguise, and that this character has heard.
  claim every sound, word in result {
    state.vocabulary.row((name, tongue.name, word.key)) == word.familiarity
      and words.key_of(tongue.disguise(word.key)) == sound
  }

  // No such word is overlooked, and an unlearned one only gives way to one with as many hearings.
  claim every key: Text {
    sound = words.key_of(tongue.disguise(key))
    if state.vocabulary.row((name, tongue.name, key)) is some(familiarity) and sounds.has(sound) {
      result.get(sound) is some(chosen)
        and if familiarity is :heard(times) { chosen.familiarity is :heard(most) and most >= times }
    }
  }

  var found = Map<Text, Recollection>()
  for row in state.vocabulary.all().under((name, tongue.name)) {
    invariant every key: Text {
      sound = words.key_of(tongue.disguise(key))
      if state.vocabulary.row((name, tongue.name, key)) is some(familiarity)
          and sounds.has(sound)
          and not _rest.rows_left().has((name, tongue.name, key)) {
        found.get(sound) is some(chosen) and rank(chosen.familiarity) >= rank(familiarity)
      }
    }

    key = row.key().2
    sound = words.key_of(tongue.disguise(key))
    if not sounds.has(sound) { continue }
    familiarity = row.value()
    if found.get(sound) is some(rival) and rank(rival.familiarity) >= rank(familiarity) { continue }
    found[sound] = Recollection { key, familiarity }
  }

  found
}

// Of the words that share a sound, it stands for the first with the highest rank.
fn rank(familiarity: Familiarity) -> Int {
  match familiarity {
    :heard(hearings) => hearings
    :learned => 0
  }
}

// ## Terms for claims

spec fn is_progress_of(progress: Progress, state: State, name: Name, tongue: Tongue) -> Bool {
  any key: Text {
    state.vocabulary.row((name, tongue.name, key)) is some(:heard(times))
      and times == progress.hearings
      and tongue.disguise(key) == progress.disguise
  }
}
