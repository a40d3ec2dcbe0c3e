// What's saved on disk, and the rules that every change to it has to follow.
import server/saved_state
import server/store
import ./names { Name }
import ./refusal { Refusal }
import ./tongues { Tongue }
import ./words
import ./world { Hearings }

const max_characters = 100_000

// A character knows every word of its `native` tongue, and of the common one.
pub data Character { password_hash: Text, native: Text }

// Being learned is saved as such, so that it outlasts a map that asks for more hearings.
pub type Familiarity = heard(Hearings) | learned

// A character, a tongue and a word's key.
pub type WordOf = (Name, Text, Text)

pub type State {
  pub readonly characters: store.Table<Name, Character> = store.Table(max_rows: max_characters),
  first_tongues: store.Table<Text, Tongue> = store.Table(),  // each as the server first saw it
  pub readonly vocabulary: store.Table<WordOf, Familiarity> = store.Table(),
}

pub State is store.Tables

pub fn State.new() -> State { State {} }

pub const database = saved_state.Database<State>.new()

pub State is saved_state.Stored {
  fn rules(before: State, after: State, edit tx: saved_state.Tx) {
    characters_are_fixed = after.characters.all_old_rows(before.characters, _ => false)
    tx.guard_rule("a character is never replaced or removed", characters_are_fixed)

    tongues_are_fixed = after.first_tongues.all_old_rows(before.first_tongues, _ => false)
    tx.guard_rule("a tongue's sounds never change", tongues_are_fixed)

    // A learned word's row only ever goes when the word is respelled.
    nothing_is_forgotten = after.vocabulary.all_changes(before.vocabulary, (word, was, _) => {
      was is not some(:learned)
        or (respelled(word) is some(new_word) and after.vocabulary.get(new_word) is some(:learned))
    })

    kept_nothing_is_forgotten = tx.keeps_rule("a learned word is never lost", nothing_is_forgotten)
    proved require kept_nothing_is_forgotten
  }
}

pub fn State.add_character(edit self, name: Name, take character: Character) {
  // Creating a character is no way to take over another.
  claim if succeeds {
    (old @characters).row(name) is none and @characters.row(name) == old character
  }

  if @characters.has(name) { fail Refusal.name_taken }
  if @characters.size() >= max_characters { fail Refusal.full }
  @characters.insert(name, character)
}

pub data ChangedTongue { name: Text }

// Records a new tongue, and fails if an old one has other sounds, since its disguises would change.
pub fn State.pin_tongue(edit self, tongue: Tongue) {
  first = @first_tongues.get(tongue.name) else return @first_tongues.insert(tongue.name, tongue)
  if first != tongue { fail ChangedTongue { name: tongue.name } }
}

// ## Learning

pub fn State.is_fluent(self, name: Name, tongue: Str) -> Bool {
  tongue == tongues.common or @characters.get(name)?.native == tongue
}

pub fn State.knows(self, name: Name, tongue: Str, key: Str) -> Bool {
  claim result == (@was_born_to(name, tongue) or @has_learned((name, tongue, key)))

  @is_fluent(name, tongue) or @vocabulary.get((name, tongue, key)) is some(:learned)
}

// Counts one more hearing of a word. Returns true if that's the one that teaches it.
pub fn State.count_hearing(edit self, name: Name, tongue: Str, key: Str, needed: Hearings) -> Bool {
  claim @vocabulary.differs_only_at(old @vocabulary, (name, tongue, key))
  claim identical(@characters, old @characters)
  claim @has_counted(old self, (name, tongue, key), needed)
  claim result == @has_just_learned(old self, (name, tongue, key))

  if @knows(name, tongue, key) { return false }
  times = if @vocabulary.get((name, tongue, key)) is some(:heard(earlier)) {
    earlier + 1
  } else {
    1
  }

  @vocabulary.put((name, tongue, key), if times >= needed { :learned } else { :heard(times) })
  times >= needed
}

// Returns the keys of the first words after `after` that a character has learned, in order.
pub fn State.learned_words(self, name: Name, tongue: Str, after: Str, limit: Size) -> List<Text> {
  // A word that has only been heard isn't given away.
  claim every key in result { @has_learned((name, tongue, key)) }

  var keys = List<Text>()
  for row in @vocabulary.all().under((name, tongue)).after((name, tongue, after)) {
    if keys.size == limit { break }
    if row.value() is :learned { keys.push(row.key().2) }
  }

  keys
}

// ## Words that an older server saved

// Returns the word with today's key, if its own dates from when İ wasn't the same letter as i.
fn respelled(word: WordOf) -> WordOf? {
  if not word.2.contains(words.dot_above) { return none }
  key = words.key_of(word.2)
  if key == word.2 { none } else { (word.0, word.1, key) }
}

// Returns the first words after `after` that need respelling.
pub fn State.old_spellings(self, after: WordOf?, limit: Size) -> List<WordOf> {
  var found = List<WordOf>()
  for row in @vocabulary.all().after(after) {
    if found.size == limit { break }
    if respelled(row.key()) is not none { found.push(row.key()) }
  }

  found
}

// Moves each of these words to today's key.
pub fn State.respell(edit self, old_words: [WordOf]) {
  // A word that was learned in either spelling stays learned.
  claim @remembers_as_respelled(old self)

  for word in old_words {
    new_word = respelled(word) else continue
    if respelled(new_word) is not none { panic("a key is its own key") }
    familiarity = @vocabulary.get(word) else continue
    merged = better_of(familiarity, @vocabulary.get(new_word) else familiarity)
    @vocabulary.remove(word)
    @vocabulary.put(new_word, merged)
  }
}

fn better_of(one: Familiarity, other: Familiarity) -> Familiarity {
  match (one, other) {
    (:heard(times), :heard(other_times)) => :heard(max(times, other_times))
    else => :learned
  }
}

// ## Terms for claims

pub spec fn State.was_born_to(self, name: Name, tongue: Str) -> Bool {
  tongue == "common" or (@characters.row(name) is some(character) and character.native == tongue)
}

pub spec fn State.has_learned(self, word: WordOf) -> Bool {
  @vocabulary.row(word) is some(:learned)
}

pub spec fn State.has_just_learned(self, before: State, word: WordOf) -> Bool {
  @has_learned(word) and not before.has_learned(word)
}

pub spec fn State.remembers(self, before: State) -> Bool {
  every word: WordOf {
    if before.has_learned(word) { @has_learned(word) }
  }
}

spec fn State.remembers_as_respelled(self, before: State) -> Bool {
  every word: WordOf {
    if before.has_learned(word) and not @has_learned(word) {
      respelled(word) is some(new_word) and @has_learned(new_word) and respelled(new_word) is none
    }
  }
}

// Whether exactly one hearing of the word has been counted since `before`. One that the character
// knew already is left alone.
pub spec fn State.has_counted(self, before: State, word: WordOf, needed: Int) -> Bool {
  if before.was_born_to(word.0, word.1) or before.has_learned(word) {
    return @vocabulary.row(word) == before.vocabulary.row(word)
  }

  earlier = if before.vocabulary.row(word) is some(:heard(times)) { times } else { 0 }
  if earlier + 1 >= needed { return @has_learned(word) }
  @vocabulary.row(word) is some(:heard(now)) and now == earlier + 1
}
