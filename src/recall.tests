// It has so few sounds that many words share one, and some of those differ only in case.
const mumble = Tongue { name: "mumble", onsets: ["m", "M", "b"], vowels: ["a"], endings: [""] }

type Number = Int where 0 <= it < 12
type Limit = Int where 1 <= it <= 9

fn word(number: Number) -> Text { "{"w".repeat(number % 4)}{number}" }

// Bo hears each of these words, and learns one the third time. Rows that aren't his, or aren't of
// this tongue, lie on both sides of his.
fn after_hearing(numbers: [Number]) -> State {
  var state = State.new()
  for (name, tongue) in [("Ann", "mumble"), ("Bo", "elvish"), ("Bo", "orcish"), ("Cy", "mumble")] {
    for number in 0..12 { _ = state.count_hearing(name, tongue, word(number), 3) }
  }

  for number in numbers { _ = state.count_hearing("Bo", "mumble", word(number), 3) }
  state
}

// A sound stands for its unlearned word with most hearings, or else for a learned one, and a tie
// goes to the first in order. Returns the word and the times that it was heard.
fn plain_choice(numbers: [Number], sound: Str) -> (Text, Int)? {
  counts = numbers.map(number => (word(number), numbers.count(other => other == number)))
  alike = counts.filter(((key, _)) => mumble.disguise(key).lower_ascii() == sound).sorted()
  unlearned = alike.filter(((_, times)) => times < 3).sorted_by(((_, times)) => -times)
  unlearned.first() else alike.first()
}

fn every_sound() -> List<Text> {
  Set.of(List.filled_by(12, number => mumble.disguise(word(number)).lower_ascii())).keys().sorted()
}

test "each sound is listed once and in order, for its unlearned word with most hearings" (
  numbers: [Number],
  from: Number?,
  limit: Limit,
) {
  after = from.map(number => mumble.disguise(word(number)).lower_ascii()) else ""
  expected = every_sound()
    .filter(sound => sound > after)
    .filter_map(sound => plain_choice(numbers, sound))
    .filter(((_, times)) => times < 3)
    .map(((key, times)) => (mumble.disguise(key), times))
  listed = unlearned_sounds(after_hearing(numbers), "Bo", mumble, after, limit)
  expect listed.map(sound => (sound.disguise, Int(sound.hearings))) == expected.first_items(limit)
}

test "a word needs one more hearing, even if the map now asks for fewer than it has" {
  progress = Progress { disguise: "mama", hearings: 4 }
  expect progress.line(mumble, each(1, 4, 5)) == "SOUND In mumble, mama needs 1 more.\n"
}

test "a sound stands for its unlearned word with most hearings, or else for a learned one" (
  numbers: [Number],
) {
  sounds = Set.of(every_sound()[1..] + ["zaza"])
  found = words_for(after_hearing(numbers), "Bo", mumble, sounds)
  for sound in every_sound() + ["zaza"] {
    expected = if sounds.has(sound) { plain_choice(numbers, sound) } else { none }
    expect found.get(sound)?.key == expected.map(((key, _)) => key)
  }
}
