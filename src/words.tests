fn words_of(remark: Str) -> List<Word> {
  var rng = random.new(1)
  split(remark, edit rng)
}

fn keys_of(remark: Str) -> Text { words_of(remark).map(word => word.key).join(" ") }

test "punctuation belongs to the word that it touches, and isn't part of it" {
  parts = words_of(`"Run," she said (twice)!`).map(word => "{word.before}|{word.key}|{word.after}")
  expect parts == [`"|run|," `, "|she| ", "|said| ", "(|twice|)!"]
  expect keys_of("north-gate,then 'west'—don't stop") == "north gate then west don't stop"
  expect words_of(each("", "?!", " ... ' ")).is_empty()
}

test "a word has one key, however it's typed" {
  expect keys_of(each("don't", "DON’T", "Don'\u{200b}t")) == "don't"
  expect keys_of(each("café", "CAFE\u{301}")) == "café"
}

// `words` is given a key to go on from, and reads it as it would any spelling.
test "a key is its own key" (spelling: Text) {
  expect words_of(spelling).all(word => key_of(word.key) == word.key)
}

test "each character's key is its own key, and has at most three times its bytes" {
  for code in 0..0x2_0000 {
    char = Char.of(u32(code)) else continue
    key = key_of("{char}")
    expect key_of(key) == key and key.size <= 3 * char.utf8_size()
  }
}

test "numbers and pictures are words" { expect keys_of("40 🗡, ⓖⓞ") == "40 🗡 ⓖⓞ" }

test "the words of a remark add up to all of it" (remark: Text) {
  whole = "{remark}a{remark}"
  expect words_of(whole).map(word => word.before + word.spelling + word.after).join("") == whole
}

test "an invisible character isn't a word, and doesn't join an apostrophe to one" {
  // A phone adds U+FE0F to punctuation that it draws as a picture.
  expect keys_of(each("Gold‼\u{fe0f}", "gold \u{200b}", "gold'\u{200b}", "\u{200b}'gold")) == "gold"
  expect words_of(each("\u{200b}", "‼\u{fe0f}", "\u{3164}")).is_empty()
}

type Piece = Int where 0 <= it < 10

test "a remark has the same words without its invisible characters" (pieces: [Piece]) {
  (visible, invisible) = (["a", "É", "🗡", " ", "'", "’", "-", "‼"], ["\u{200b}", "\u{fe0f}"])
  typed = pieces.map(piece => visible.get(piece) else invisible[piece - visible.size]).join("")
  seen = pieces.filter_map(piece => visible.get(piece)).join("")
  expect words_of(typed).map(word => word.key) == words_of(seen).map(word => word.key)
}

// The claims on `split` take `has_meaning` at its word.
test "letters of every script, digits and pictures have meaning" {
  for code in 0..0x11_0000 {
    char = Char.of(u32(code)) else continue
    is_picture = code is 0x1f300..=0x1f64f
    if unicode.is_letter(char) or char.is_digit() or is_picture {
      expect has_meaning(char) or unicode.is_default_ignorable(char)
    }
  }
}

test "every capital has the key of its small letter, however it's encoded" {
  for code in 0..0x2_0000 {
    char = Char.of(u32(code)) else continue
    small = unicode.lower_char(char)
    if small == char { continue }
    expect key_of("{char}") == key_of("{small}")
    expect key_of(unicode.nfd("{char}")) == key_of("{small}")
    expect key_of(unicode.lower("{char}")) == key_of("{small}")
  }
}

// Letters and accents that may stand beside an i. The last two go below it and above it.
const neighbors = ["i", "ı", "z", "ż", "ş", "\u{200d}", "\u{323}", "\u{301}"]

type Neighbor = Int where 0 <= it < 8

fn spell(picks: [Neighbor]) -> Text { picks.map(pick => neighbors[pick]).join("") }

test "wherever İ is in a word, and however it's encoded, it's an i" (
  before: [Neighbor],
  after: [Neighbor],
) {
  word =
    spell(before) + each("İ", "I\u{307}", "i\u{307}", "I\u{200b}\u{307}", "İ\u{307}") + spell(after)
  expect key_of(each(word, unicode.nfd(word), unicode.nfc(word)))
    == key_of("{spell(before)}i{spell(after)}")
}

// A word's disguise goes by its key, and must never change.
test "a word with no İ has the key that Unicode's default rules give it" (picks: [Neighbor]) {
  word = spell(picks) + each("", "I", "ı\u{307}", "í\u{307}", "j\u{307}")
  expect key_of(word) == unicode.name_key(word.replace("\u{200d}", ""))
}
