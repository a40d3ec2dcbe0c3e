import random

// Returns a letter for each word's role: o for ordinary, r for repeated and c for common.
fn roles_in(remark: Str) -> Text {
  var rng = random.new(1)
  read(words.split(remark, edit rng))
    .map(word => match word.role {
      :ordinary => "o"
      :repeated => "r"
      :in_common => "c"
    })
    .join("")
}

test "the words from a bracket to the next closing one are in common" {
  expect roles_in(each("a [b c] d", "a[b,c]d", "a [ b c ] d", "a [b][c] d")) == "occo"
  expect roles_in(each("a [b [c] d", "a] [b c]] d]", "a [] [[b c] d")) == "occo"
  expect roles_in(each("[a", "a [", "a] [b", "[a] b [c", "[a][")) fails Refusal.unclosed
}

test "a tilde directly before a word repeats it, except in brackets" {
  expect roles_in(each("a ~b c", "a~b c", "a,~~b,c", "a (~b) c~", "a ~\u{200b}b c")) == "oro"
  expect roles_in(each("a ~ b", "a ~(b)", "a~ b", "a ~'b")) == "oo"
  expect roles_in(each("~a [~b]~c", "~a ~[b] ~c")) == "rcr"
}

type Piece = word | space | comma | tilde | opening | closing

test "a word's role is what reading the remark from left to right would give it" (pieces: [Piece]) {
  var remark = "a", expected = "o", is_open = false
  for piece in pieces {
    match piece {
      :word => {
        if not remark.ends_with("a") {
          expected.add(if is_open { "c" } else if remark.ends_with("~") { "r" } else { "o" })
        }

        remark.add("a")
      }
      :space => remark.add(" ")
      :comma => remark.add(",")
      :tilde => remark.add("~")
      :opening => {
        remark.add("[")
        is_open = true
      }
      :closing => {
        remark.add("]")
        is_open = false
      }
    }
  }

  if is_open {
    expect roles_in(remark) fails Refusal.unclosed
  } else {
    expect roles_in(remark) == expected
  }
}
