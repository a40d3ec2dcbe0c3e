import random
import ./state { Character }

fn words_with(remark: Str, thresholds: [words.Threshold]) -> List<Word> {
  var rng = random.new(1), spoken = words.split(remark, edit rng)
  for at, threshold in thresholds { spoken[at].threshold = threshold }
  spoken
}

fn copy_at(spoken: [Word], strength: Strength) -> Text {
  transcribe(spoken.map(word => perceive(State.new(), "Ann", strength, word, none)))
}

test "the fainter a remark is, the more of its words are missing" {
  spoken = words_with(`Hide the "gold", then run!`, [50, 10, 100, 51, 30])
  expect copy_at(spoken, 100) == `Hide the "gold", then run!`
  expect copy_at(spoken, 99) == "Hide the ... then run!"
  expect copy_at(spoken, 50) == "Hide the ... run!"
  expect copy_at(spoken, 10) == "... the ..."
  expect copy_at(spoken, 9) == "..."
}

test "a remark's strength is about the percentage of its words that are heard" {
  spoken = words_with("word ".repeat(2_000), [])
  strength = each(10, 40, 90)
  expect (copy_at(spoken, strength).count("word") - 20 * strength).abs() < 60
}

fn state_with_elf() -> State {
  var state = State.new()
  state.add_character("Ann", Character { password_hash: "", native: "elvish" })
  state
}

test "a faint word teaches nothing, however often it's said, while its neighbor is learned" {
  var state = State.new()
  spoken = words_with("hide gold", [40, 41])
  lessons = List.filled_by(9, _ => learn(edit state, "Bo", 40, spoken, "elvish", 3).join(" "))
  expect lessons == ["", "", "hide", "", "", "", "", "", ""]
  expect not state.vocabulary.has(("Bo", "elvish", "gold"))
}

test "a remark counts once for each word, if any of its repeats is heard" {
  var state = State.new()
  spoken = words_with("gold, Gold, GOLD!", [90, 10, 10])
  expect learn(edit state, "Bo", 50, spoken, "elvish", 2).is_empty()
  expect learn(edit state, "Bo", 50, spoken, "elvish", 2) == ["gold"]
}

test "a word is learned by one character in one tongue, and a native has nothing to learn" {
  var state = state_with_elf()
  spoken = words_with("gold", [])
  expect learn(edit state, "Ann", 100, spoken, "elvish", 1).is_empty()
  expect learn(edit state, "Bo", 100, spoken, "elvish", 1) == ["gold"]
  expect not state.knows("Bo", "goblin", "gold") and not state.knows("Cy", "elvish", "gold")
}

test "a learned word outlasts a change in how many hearings it takes" {
  var state = State.new()
  spoken = words_with("gold", [])
  for _ in 0..3 { _ = learn(edit state, "Bo", 100, spoken, "elvish", 9) }
  expect learn(edit state, "Bo", 100, spoken, "elvish", 2) == ["gold"]
  expect learn(edit state, "Bo", 100, spoken, "elvish", 9).is_empty()
  expect state.knows("Bo", "elvish", "gold")
}
