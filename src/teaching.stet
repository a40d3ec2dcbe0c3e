// Saves what a remark teaches its audience.
import tasks
import server/rules
import server/saved_state
import ./backpressure
import ./hearing
import ./memory
import ./names { Name }
import ./refusal { Refusal }
import ./sound { Strength }
import ./stage { Listener }
import ./state { database, State, WordOf }
import ./tongues { Tongue }
import ./words { Word }
import ./world { Hearings }

// What a remark did for a listener who didn't know all of the words that reached them.
pub type Lesson = learned(keys: List<Text>) | unsaved

// If the lessons can't be saved, the remark is still heard, so that a full disk doesn't end every
// conversation. `for_copies` is the memory that it will take to deliver the remark.
pub fn teach(
  audience: Map<Name, Listener>,
  spoken: [Word],
  tongue: Tongue,
  needed: Hearings,
  for_copies: Int,
) -> Map<Name, Lesson> {
  // It's this remark that's taught, in one change, to the learners in this audience.
  claim save_apart.calls.size <= 1
  claim never uses saved_state.Database.change except [save_apart]
  claim never uses State.count_hearing except [give_lessons]
  claim before learners_among(state, among, heard, in_tongue) {
    identical(among, audience)
      and heard == spoken
      and in_tongue == tongue
      and any saved_state.Database<State>.state returned saved { identical(saved.value, state) }
  }

  claim before give_lessons(_, learners, heard, in_tongue, hearings) {
    heard == spoken
      and in_tongue == tongue
      and hearings == needed
      and any learners_among returned found { identical(found, learners) }
  }

  // If the remark is refused here, nothing has been saved.
  claim if fails { save_apart never called }

  // Every learner gets a lesson or a warning, and nobody else does.
  claim if succeeds {
    any learners_among returned learners {
      every name: Name { result.has(name) == learners.has(name) }
    }
  }

  // Nobody is told of a lesson unless it was given and saved.
  claim if succeeds and any _, lesson in result { lesson is :learned(_) } {
    saved_state.Database.change returned _
      and any give_lessons returned given { identical(given, result) }
  }

  // Nobody is warned instead unless memory is short or the save failed.
  claim if succeeds and any _, lesson in result { lesson is :unsaved } {
    memory.reserve returned none or save_apart failed _
  }

  learners = learners_among(database.state(), audience, spoken, tongue)
  if learners.is_empty() { return Map() }

  // Learning stops before memory is so short that the stage couldn't deliver a remark.
  load = load_of(database.state(), learners, spoken, tongue)
  _reservation = memory.reserve(peak_memory(load, for_copies), kept: load.bytes) else {
    // Others may have spoken during the wait.
    if not backpressure.can_queue(for_copies) { fail Refusal.try_later }
    return warnings_for(learners)
  }

  save_apart(learners, spoken, tongue, needed) catch e {
    Log.line("can't save what listeners learned: {e}")
    warnings_for(learners)
  }
}

// The save is isolated, so that the remark is still heard if it's stopped partway. The prover can't
// count calls of `database.change` through `tasks.isolated`. So that there's only one save is
// proved in two parts: this calls `save_lessons` once, and that makes one change.
fn save_apart(
  learners: Map<Name, Strength>,
  spoken: [Word],
  tongue: Tongue,
  needed: Hearings,
) -> Map<Name, Lesson> {
  claim save_lessons.calls.size <= 1
  claim if succeeds {
    saved_state.Database.change returned _
      and any give_lessons returned given { identical(given, result) }
  }

  claim if succeeds {
    every name: Name { result.has(name) == learners.has(name) }
  }

  claim if succeeds {
    every _, lesson in result { lesson is :learned(_) }
  }

  claim if fails {
    saved_state.Database.change failed _ or fails tasks.StopReport(_)
  }

  tasks.isolated(() => save_lessons(learners, spoken, tongue, needed))
}

fn save_lessons(
  learners: Map<Name, Strength>,
  spoken: [Word],
  tongue: Tongue,
  needed: Hearings,
) -> Map<Name, Lesson> {
  claim saved_state.Database.change.calls.size <= 1

  database.change(rules.no_caller(), (state, _) => {
    claim give_lessons.calls.size == 1  // A change may be run again, but only one run is kept.

    give_lessons(edit state, learners, spoken, tongue, needed)
  })
}

fn give_lessons(
  edit state: State,
  learners: Map<Name, Strength>,
  spoken: [Word],
  tongue: Tongue,
  needed: Hearings,
) -> Map<Name, Lesson> {
  claim state.remembers(old state)

  // Each word counts once for each learner that it reached at their own strength, and no other
  // word changes for anyone.
  claim every entry: WordOf {
    if entry.1 == tongue.name
        and learners.get(entry.0) is some(strength)
        and hearing.got_through(spoken, entry.2, strength) {
      state.has_counted(old state, entry, needed)
    } else {
      state.vocabulary.row(entry) == old state.vocabulary.row(entry)
    }
  }

  // Each learner's lesson lists just the words that they've now learned.
  claim every name: Name { result.has(name) == learners.has(name) }
  claim every name, lesson in result { lists_new_words(lesson, old state, state, name, tongue) }

  var lessons = Map<Name, Lesson>()
  for name, strength in learners {
    invariant every other: Name {
      lessons.has(other) == (learners.has(other) and not _rest.has(other))
    }

    invariant every entry: WordOf {
      if entry.1 == tongue.name
          and lessons.has(entry.0)
          and learners.get(entry.0) is some(heard_at)
          and hearing.got_through(spoken, entry.2, heard_at) {
        state.has_counted(old state, entry, needed)
      } else {
        state.vocabulary.row(entry) == old state.vocabulary.row(entry)
      }
    }

    lessons[name] = :learned(hearing.learn(edit state, name, strength, spoken, tongue.name, needed))
  }

  lessons
}

fn warnings_for(learners: Map<Name, Strength>) -> Map<Name, Lesson> {
  claim every name: Name { result.has(name) == learners.has(name) }
  claim every _, lesson in result { lesson is :unsaved }

  Map.of(learners.keys(), name => (name, Lesson.unsaved))
}

// ## Who learns

// Whether a listener who isn't fluent in the tongue gets a hearing of this word.
fn gets_hearing(state: State, name: Name, strength: Strength, word: Word, tongue: Tongue) -> Bool {
  word.is_heard_at(strength)
    and state.vocabulary.get((name, tongue.name, word.key)) is not some(:learned)
}

// Returns the strength at which each learner hears the remark.
fn learners_among(
  state: State,
  audience: Map<Name, Listener>,
  spoken: [Word],
  tongue: Tongue,
) -> Map<Name, Strength> {
  // The learners are just the listeners who hear a word that they don't know.
  claim every name: Name {
    if audience.get(name) is some(listener)
        and hears_new_word(state, name, listener.strength, spoken, tongue) {
      result.get(name) == listener.strength
    } else {
      not result.has(name)
    }
  }

  var learners = Map<Name, Strength>()
  for name, listener in audience {
    if state.is_fluent(name, tongue.name) { continue }
    if spoken.any(word => gets_hearing(state, name, listener.strength, word, tongue)) {
      learners[name] = listener.strength
    }
  }

  learners
}

// ## The memory that it takes

// While a hearing is being saved, it takes this many bytes, and this many copies of its text. These
// were measured, and leave little over, since a lesson gives way if there isn't that much.
const memory_per_hearing = 170
const copies_per_hearing = 3

// How many hearings a remark gives, and their bytes. Each counts as its learner's name and its
// word's gloss, which is a little more than its row in the store.
data Load { hearings: Int = 0, bytes: Int = 0 }

fn load_of(state: State, learners: Map<Name, Strength>, spoken: [Word], tongue: Tongue) -> Load {
  var load = Load {}
  for key, repeats in spoken.group_by(word => word.key) {
    gloss_size = tongue.gloss(key).size
    clearest = repeats.min_by(word => word.threshold) else panic("a group is never empty")
    for name, strength in learners {
      if not gets_hearing(state, name, strength, clearest, tongue) { continue }
      load.hearings += 1
      load.bytes += name.size + gloss_size
    }
  }

  load
}

// Returns the most memory that a remark needs at once, from its save until it has been delivered.
fn peak_memory(load: Load, for_copies: Int) -> Int {
  for_save = load.hearings * memory_per_hearing + load.bytes * copies_per_hearing

  // `memory.is_under_output_threshold` will count the listeners' copies twice: as they're made, and
  // in the stage.
  for_save + 2 * for_copies
}

// ## Terms for claims

spec fn hears_new_word(
  state: State,
  name: Name,
  strength: Int,
  spoken: [Word],
  tongue: Tongue,
) -> Bool {
  not state.was_born_to(name, tongue.name) and any word in spoken {
    word.threshold <= strength and not state.has_learned((name, tongue.name, word.key))
  }
}

spec fn lists_new_words(
  lesson: Lesson,
  before: State,
  after: State,
  name: Name,
  tongue: Tongue,
) -> Bool {
  lesson is :learned(keys) and keys.all_distinct(key => key) and every key: Text {
    keys.has(key) == after.has_just_learned(before, (name, tongue.name, key))
  }
}
