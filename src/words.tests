fn words_of(remark: Str) -> List<Word> {
  var rng = random.new(1)
  split(remark, edit rng)
}

fn keys_of(remark: Str) -> Text { words_of(remark).map(word => word.key).join(" ") }

test "punctuation belongs to the word that it touches, and isn't part of it" {
  parts = words_of(`"Run," she said (twice)!`).map(word => "{word.before}|{word.key}|{word.after}")
  expect parts == [`"|run|," `, "|she| ", "|said| ", "(|twice|)!"]
  expect keys_of("north-gate,then 'west'—don't stop") == "north gate then west don't stop"
  expect words_of(each("", "?!", " ... ' ")).is_empty()
}

test "a word has one key, however it's typed" {
  expect keys_of(each("don't", "DON’T", "Don'\u{200b}t")) == "don't"
  expect keys_of(each("café", "CAFE\u{301}")) == "café"
}

test "numbers and pictures are words" { expect keys_of("40 🗡, ⓖⓞ") == "40 🗡 ⓖⓞ" }

test "the words of a remark add up to all of it" (remark: Text) {
  whole = "{remark}a{remark}"
  expect words_of(whole).map(word => word.before + word.spelling + word.after).join("") == whole
}
