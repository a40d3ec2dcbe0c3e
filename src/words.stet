// Splits a remark into the words that may be lost, disguised or learned.
import random
import unicode
import ./sound { clear_strength, Strength }

pub type Threshold = Int where 1 <= it <= clear_strength

// How a word of a remark in an invented tongue is meant. Only an ordinary one can teach.
pub type Role = ordinary | repeated | in_common

pub data Word {
  spelling: Text,        // as it was typed
  key: Text,             // the same for every way of typing this word
  before: Text,          // the punctuation that opens it
  after: Text,           // the punctuation and spaces that follow it
  threshold: Threshold,  // the least strength at which it's heard, this time
  role: Role = :ordinary,
}

pub fn Word.is_heard_at(self, strength: Strength) -> Bool { strength >= @threshold }

// Each word's threshold is drawn once for all its listeners, so a nearer one hears all that a
// farther one does.
pub fn split(remark: Str, edit rng: random.Rng) -> List<Word> {
  // Punctuation is shown undisguised, and beside a missing word, so no part of a word is in it.
  claim every word in result { is_punctuation(word.before) and is_punctuation(word.after) }

  // A word's key depends only on how it's spelled, and not on its neighbors or its speaker.
  claim every word in result { word.key == key_of(word.spelling) }

  chars = remark.char_list()
  in_word = mark_words(chars)
  var words = List<Word>(), at = 0
  loop {
    invariant every word in words { is_punctuation(word.before) and is_punctuation(word.after) }

    gap = take_run(chars, in_word, edit at, is_word: false)
    spelling = take_run(chars, in_word, edit at, is_word: true)
    (after, before) = divide_gap(gap, words.is_empty(), spelling.is_empty())
    if not words.is_empty() { words[words.size - 1].after = after }
    if spelling.is_empty() { return words }

    threshold = 1 + rng.below(clear_strength)
    words.push(Word { spelling, key: key_of(spelling), before, after: "", threshold })
  }
}

// Returns the part of a gap that follows one word, and the part that opens the next.
fn divide_gap(gap: Str, is_first: Bool, is_last: Bool) -> (Text, Text) {
  claim result.0 + result.1 == gap
  claim if is_punctuation(gap) { is_punctuation(result.0) and is_punctuation(result.1) }

  if is_first { return ("", gap) }
  if is_last { return (gap, "") }
  space = gap.find_last(' ') else return (gap, "")
  (gap[..space + 1], gap[space + 1..])
}

// Returns the word, or the gap between two, that begins at `at`, and moves past it.
fn take_run(chars: [Char], in_word: [Bool], edit at: Int, is_word: Bool) -> Text {
  proved require in_word.size == chars.size
    and every i, char in chars { in_word[i] or not has_meaning(char) }
  claim is_word or is_punctuation(result)

  var run = ""
  while at < chars.size and in_word[at] == is_word {
    invariant is_word or is_punctuation(run)

    run.push_char(chars[at])
    at += 1
  }

  run
}

// Returns whether each character is part of a word. An invisible one goes with the one before it.
fn mark_words(chars: [Char]) -> List<Bool> {
  claim result.size == chars.size
  claim every at, char in chars { result[at] or not has_meaning(char) }

  var in_word = List<Bool>()
  for at, char in chars {
    follows_word = in_word.last() else false
    in_word.push(
      if unicode.is_default_ignorable(char) {
        follows_word
      } else if char is '\'' | '’' {
        follows_word and begins_with_word(chars[at + 1..])
      } else {
        has_meaning(char)
      }
    )
  }

  in_word
}

fn begins_with_word(chars: [Char]) -> Bool {
  chars.first_where(char => not unicode.is_default_ignorable(char)) is some(first)
    and has_meaning(first)
}

// Digits and pictures count as well as letters, or they'd carry meaning to those who don't know
// the tongue.
fn has_meaning(char: Char) -> Bool {
  if Int(char) < 128 { return char is 'a'..='z' | 'A'..='Z' | '0'..='9' }
  if unicode.is_default_ignorable(char) { return false }
  not char.is_space() and not unicode.category(char).label.starts_with("P")
}

// Ignores case, how accents are encoded, the shape of an apostrophe and invisible characters.
pub fn key_of(spelling: Str) -> Text {
  var visible = ""
  for char in spelling.chars {
    if not unicode.is_default_ignorable(char) { visible.push_char(char) }
  }

  key = unicode.name_key(visible).replace("’", "'")
  if key.contains(dot_above) { without_dots_on_i(key) } else { key }
}

// In lower case, İ is an i and then this.
pub const dot_above = "\u{307}"

fn without_dots_on_i(key: Str) -> Text {
  var plain = "", is_on_i = false
  for char in unicode.nfd(key).chars {
    if is_on_i and "{char}" == dot_above { continue }
    plain.push_char(char)
    is_on_i = char == 'i' or (is_on_i and sorts_before_dot(char))
  }

  unicode.nfc(plain)
}

// A normal form puts some accents, such as those below a letter, between the letter and its dot.
fn sorts_before_dot(char: Char) -> Bool {
  not unicode.nfd("{dot_above}{char}").starts_with(dot_above)
}

// ## Terms for claims

spec fn is_punctuation(text: Str) -> Bool {
  opaque

  every char in text.chars { not has_meaning(char) }
}
