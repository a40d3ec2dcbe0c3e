// The names that players type.

// A character's name has one spelling, as in "Ann", so that nobody can pass for someone else.
pub type Name = Text where is_name(it)

fn is_name(text: Str) -> Bool {
  2 <= text.size <= 20
    and text.bytes[0] is 'A'..='Z'
    and text.bytes[1..].all(byte => byte is 'a'..='z')
    and text is not "You" | "Someone"  // The server uses these in place of a name.
}

// Reads a name that was typed in any case.
pub fn parse_name(typed: Str) -> Name? {
  initial = typed.first_bytes(1)
  Name.of(initial.upper_ascii() + typed[initial.size..].lower_ascii())
}

// What a map calls a room or a tongue, as in "north-gate".
pub type Id = Text where is_id(it), "must be 1 to 32 lower-case letters, digits or hyphens"

fn is_id(text: Str) -> Bool {
  1 <= text.size <= 32 and text.bytes.all(byte => byte is 'a'..='z' | '0'..='9' | '-')
}

test "a name has one spelling" {
  expect parse_name(each("ann", "Ann", "ANN")) == "Ann"
  expect parse_name(each("", "a", "ann1", "änn", "an n", "you", "someone")) is none
  expect parse_name("a".repeat(20)) is not none and parse_name("a".repeat(21)) is none
}
