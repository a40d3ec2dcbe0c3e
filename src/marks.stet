// Reads the punctuation that has a meaning in an invented tongue.
import ./refusal { Refusal }
import ./words { Word }

// Gives each word of a remark its role.
pub fn read(typed: [Word]) -> List<Word> {
  // Nothing else about a word changes, so it fades and is punctuated like any other.
  claim if succeeds {
    result.size == typed.size
      and every at, word in result { word == Word { ..typed[at], role: word.role } }
  }

  var marked = List<Word>(), is_open = false
  for word in typed {
    is_open = is_open_after(word.before, is_open)
    marked.push(Word { ..word, role: if is_open { :in_common } else { :ordinary } })
    is_open = is_open_after(word.after, is_open)
  }

  if is_open { fail Refusal.unclosed }
  marked
}

// Brackets don't nest, so only the last one matters.
fn is_open_after(punctuation: Str, was_open: Bool) -> Bool {
  bracket = punctuation.bytes.last_where(byte => byte is '[' | ']') else return was_open
  bracket == '['
}
