// Reads the punctuation that has a meaning in an invented tongue.
import unicode
import ./refusal { Refusal }
import ./words { Role, Word }

// Gives each word of a remark its role.
pub fn read(typed: [Word]) -> List<Word> {
  // Nothing else about a word changes, so it fades and is punctuated like any other.
  claim if succeeds {
    result.size == typed.size
      and every at, word in result { word == Word { ..typed[at], role: word.role } }
  }

  var marked = List<Word>(), is_open = false
  for at, word in typed {
    is_open = is_open_after(word.before, is_open)
    gap = if at == 0 { word.before } else { typed[at - 1].after + word.before }
    role: Role = if is_open {
      :in_common
    } else if ends_with_tilde(gap) {
      :repeated
    } else {
      :ordinary
    }

    marked.push(Word { ..word, role })
    is_open = is_open_after(word.after, is_open)
  }

  if is_open { fail Refusal.unclosed }
  marked
}

// Brackets don't nest, so only the last one matters.
fn is_open_after(punctuation: Str, was_open: Bool) -> Bool {
  bracket = punctuation.bytes.last_where(byte => byte is '[' | ']') else return was_open
  bracket == '['
}

fn ends_with_tilde(gap: Str) -> Bool {
  gap.char_list().last_where(char => not unicode.is_default_ignorable(char)) == '~'
}
