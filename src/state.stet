// What's saved on disk, and the rules that every change to it has to follow.
import server/saved_state
import server/store
import ./names { Name }
import ./refusal { Refusal }
import ./tongues { Tongue }

const max_characters = 100_000

// A character knows every word of its `native` tongue, and of the common one.
pub data Character { password_hash: Text, native: Text }

pub type State {
  pub readonly characters: store.Table<Name, Character> = store.Table(max_rows: max_characters),
  first_tongues: store.Table<Text, Tongue> = store.Table(),  // each as the server first saw it
}

pub State is store.Tables

pub fn State.new() -> State { State {} }

pub const database = saved_state.Database<State>.new()

pub State is saved_state.Stored {
  fn rules(before: State, after: State, edit tx: saved_state.Tx) {
    characters_are_fixed = after.characters.all_old_rows(before.characters, _ => false)
    tx.guard_rule("a character is never replaced or removed", characters_are_fixed)

    tongues_are_fixed = after.first_tongues.all_old_rows(before.first_tongues, _ => false)
    tx.guard_rule("a tongue's sounds never change", tongues_are_fixed)
  }
}

pub fn State.add_character(edit self, name: Name, take character: Character) {
  if @characters.has(name) { fail Refusal.name_taken }
  if @characters.size() >= max_characters { fail Refusal.full }
  @characters.insert(name, character)
}

pub data ChangedTongue { name: Text }

// Records a new tongue, and fails if an old one has other sounds, since its disguises would change.
pub fn State.pin_tongue(edit self, tongue: Tongue) {
  first = @first_tongues.get(tongue.name) else return @first_tongues.insert(tongue.name, tongue)
  if first != tongue { fail ChangedTongue { name: tongue.name } }
}

pub fn State.knows(self, name: Name, tongue: Str, _key: Str) -> Bool {
  tongue == tongues.common or @characters.get(name)?.native == tongue
}
