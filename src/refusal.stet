// Why a command was refused. A client goes by the case's name, and a person by the advice.
pub table Refusal | advice: Str {
  unknown         | "There's no such command. Try: help"
  usage           | "That command takes other words. Try: help"
  bad_text        | "Send UTF-8 text, with no control characters."
  too_long        | "That line is too long."
  bad_name        | "A name is 2 to 20 letters from A to Z, and isn't You or Someone."
  name_taken      | "That name is taken."
  weak_password   | "A password needs 8 characters or more, and can't be a very common one."
  wrong_password  | "The name or the password is wrong."
  full            | "There's no room for another character."
  try_later       | "The server can't do that just now. Try again later."
  unconfirmed     | "The character may not have been saved. Try to log in, and else create it again."
  no_exit         | "No passage leads there from here. Try: look"
  no_door         | "That passage has no door."
  door_closed     | "The door is closed."
  door_open       | "The door is open."
  no_words        | "A remark needs at least one word."
  no_tongue       | "There's no such tongue. Try: help"
  unclosed        | "Put a ] after the words that are in common."
  unlearned       | "You don't know these words"
  unheard         | "You haven't heard these sounds"
  too_fast        | "You're going too fast. Wait a while."
}

pub fn Refusal.line(self) -> Text { "ERR {@name} {@advice}\n" }

// A refusal that names the words of a remark that are at fault.
pub data RefusedWords { reason: Refusal, tongue: Text, keys: List<Text> }

pub fn RefusedWords.line(self) -> Text {
  "ERR {@reason.name} {@reason.advice} in {@tongue}: {@keys.join(", ")}\n"
}
