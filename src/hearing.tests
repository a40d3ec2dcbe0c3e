import random

fn words_with(remark: Str, thresholds: [words.Threshold]) -> List<Word> {
  var rng = random.new(1), spoken = words.split(remark, edit rng)
  for at, threshold in thresholds { spoken[at].threshold = threshold }
  spoken
}

fn copy_at(spoken: [Word], strength: Strength) -> Text {
  transcribe(spoken.map(word => perceive(State.new(), "Ann", strength, word, none)))
}

test "the fainter a remark is, the more of its words are missing" {
  spoken = words_with(`Hide the "gold", then run!`, [50, 10, 100, 51, 30])
  expect copy_at(spoken, 100) == `Hide the "gold", then run!`
  expect copy_at(spoken, 99) == "Hide the ... then run!"
  expect copy_at(spoken, 50) == "Hide the ... run!"
  expect copy_at(spoken, 10) == "... the ..."
  expect copy_at(spoken, 9) == "..."
}

test "a remark's strength is about the percentage of its words that are heard" {
  spoken = words_with("word ".repeat(2_000), [])
  strength = each(10, 40, 90)
  expect (copy_at(spoken, strength).count("word") - 20 * strength).abs() < 60
}
