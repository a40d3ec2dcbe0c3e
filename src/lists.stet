// The answers to `words` and `sounds`, which come a page at a time.
import ./names { Name }
import ./recall
import ./refusal { Refusal }
import ./stage
import ./state { database, State }
import ./tongues { Tongue }

const lines_per_page = 100

// Looking up one more than a page holds shows whether there's another page.
const lookup_limit = lines_per_page + 1

pub fn words_page(name: Name, tongue_name: Str, after: Str) -> Text {
  state = database.state()
  tongue = tongue_to_learn(state, name, tongue_name) else return nothing_to_learn(tongue_name)
  keys = state.learned_words(name, tongue_name, after, lookup_limit)
  page_of(keys, "words {tongue_name}", key => "WORD {tongue.gloss(key)}\n", key => key)
}

pub fn sounds_page(name: Name, tongue_name: Str, after: Str) -> Text {
  state = database.state()
  tongue = tongue_to_learn(state, name, tongue_name) else return nothing_to_learn(tongue_name)
  sounds =
    recall.run_search(() => recall.unlearned_sounds(state, name, tongue, after, lookup_limit))
  needed = stage.world().hearings_to_learn
  page_of(
    sounds,
    "sounds {tongue_name}",
    sound => sound.line(tongue, needed),
    sound => sound.disguise,
  )
}

// `name_of` returns what a player types after `command` to go on from an item.
fn page_of<T>(found: [T], command: Str, line_of: fn(T) -> Text, name_of: fn(T) -> Text) -> Text {
  page = found.first_items(lines_per_page)
  lines = page.map(item => line_of(item)).join("")
  if found.size == page.size { return "{lines}OK\n" }
  "{lines}OK For more, try: {command} {name_of(page[page.size - 1])}\n"
}

// Returns none if the character knows every word of it.
fn tongue_to_learn(state: State, name: Name, tongue_name: Str) -> Tongue? {
  world = stage.world()
  if not world.has_tongue(tongue_name) { fail Refusal.no_tongue }
  if state.is_fluent(name, tongue_name) { return none }
  world.tongues.get(tongue_name) else panic("everyone is fluent in the common tongue")
}

fn nothing_to_learn(tongue_name: Str) -> Text { "OK You know every word of {tongue_name}.\n" }
