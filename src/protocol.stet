// Parses the lines that clients send. README.md lists the commands.
import ./names { Name }
import ./refusal { Refusal }
import ./sound { Volume }
import ./words

pub const max_line_size = 512

// The limit for `words` and `sounds`. They may name any word by its key, which can have three times
// the bytes of a remark.
pub const max_list_line_size = 4 * max_line_size

// What a client may send before it has a character.
pub type LobbyCommand =
  | create(name: Name, native: Text, password: Text)
  | login(name: Name, password: Text)
  | help
  | quit

pub const lobby_help = """
  HELP create NAME TONGUE PASSWORD: make a character, who knows common and that tongue
  HELP login NAME PASSWORD: play a character that you've made
  HELP quit: leave

  """

// Returns none for a blank line.
pub fn parse_lobby_command(line: [u8]) -> LobbyCommand? {
  (verb, rest) = first_word(printable_text(line))
  (name, after_name) = first_word(rest)
  match verb.lower_ascii() {
    "" => none
    "create" => {
      (native, password) = first_word(after_name)
      if password.is_empty() { fail Refusal.usage }
      :create(parse_name(name), native.lower_ascii(), password)
    }
    "login" if after_name.is_empty() => fail Refusal.usage
    "login" => :login(parse_name(name), after_name)
    "help" => :help
    "quit" => :quit
    else => fail Refusal.unknown
  }
}

// What a player may send.
pub type Command =
  | look
  | go(room: Text)
  | open(room: Text)
  | close(room: Text)
  | listen(room: Text)
  | speak(tongue: Text)
  | words(tongue: Text, after: Text)
  | sounds(tongue: Text, after: Text)
  | remark(volume: Volume, text: Text)
  | help
  | quit

pub const help = """
  HELP look: see the room, its exits and who is here
  HELP go ROOM: walk to a room next to this one
  HELP open ROOM, close ROOM: open or close the door to that room
  HELP listen ROOM: listen at the closed door to that room, until you leave or it opens
  HELP whisper TEXT, say TEXT, shout TEXT: be heard, and maybe overheard
  HELP speak TONGUE: use that tongue from now on
  HELP say ~SOUND: in an invented tongue, repeat a sound that you've heard
  HELP say [TEXT]: in an invented tongue, put the words between [ and ] in common
  HELP words TONGUE [AFTER]: list the words that you've learned, or those after that one
  HELP sounds TONGUE [AFTER]: list the sounds that you've heard but not learned, in the same way
  HELP quit: leave

  """

// Returns none for a blank line.
pub fn parse_command(line: [u8]) -> Command? {
  if line.size > max_line_size and not asks_for_list(line) { fail Refusal.too_long }

  (verb, rest) = first_word(printable_text(line))
  match verb.lower_ascii() {
    "" => none
    "look" => :look
    "go" => :go(only_word(rest))
    "open" => :open(only_word(rest))
    "close" => :close(only_word(rest))
    "listen" => :listen(only_word(rest))
    "speak" => :speak(only_word(rest))
    "words" => {
      (tongue, after) = first_word(rest)
      :words(only_word(tongue), words.key_of(after))
    }
    "sounds" => {
      (tongue, after) = first_word(rest)
      :sounds(only_word(tongue), words.key_of(after))
    }
    "help" => :help
    "quit" => :quit
    other => :remark(Volume.from_name(other) else fail Refusal.unknown, rest)
  }
}

fn asks_for_list(line: [u8]) -> Bool {
  verb = line.trim().cut(' ').0
  verb.equals_no_case_ascii("words") or verb.equals_no_case_ascii("sounds")
}

// With a control character, such as CR, a player could forge a line on another's screen.
fn printable_text(line: [u8]) -> Str {
  text = line.utf8() else fail Refusal.bad_text
  if text.char_list().any(char => char.is_unsafe_to_print()) { fail Refusal.bad_text }
  text
}

// Returns the first word and the rest, without the spaces around either.
fn first_word(text: Str) -> (Str, Str) {
  (word, rest) = text.trim().cut(' ')
  (word, (rest else "").trim())
}

// Returns a command's one argument, in lower case.
fn only_word(text: Str) -> Text {
  if text.is_empty() or text.has(' ') { fail Refusal.usage }
  text.lower_ascii()
}

fn parse_name(typed: Str) -> Name { names.parse_name(typed) else fail Refusal.bad_name }
