// What the scenes share. A helper that only one file uses is in that file.
import fake_net
import net
import server/listener
import server/scenarios { close, set_disk_fault, wait, write_bytes }
import ../main { harrowgate, with_server }

with scenarios

pub const password = "open sesame 42"

// ## Connections

// Sends a line on the named connection, which stays open, and returns what arrives.
pub fn send(connection: Str, line: Str) -> Text {
  write_bytes(connection, "{line}\n", 5s).bytes().utf8_lossy()
}

pub fn receive(connection: Str) -> Text { write_bytes(connection, "", 200ms).bytes().utf8_lossy() }

// Opens the named connection, and returns the reply to its first line.
pub fn connect(connection: Str, line: Str) -> Text {
  _ = receive(connection)
  send(connection, line)
}

pub fn discard_lines(connections: [Str]) {
  for connection in connections { _ = receive(connection) }
}

// Opens a connection that has no name, for a test that chooses when it reads and how much.
pub fn open_socket() -> net.Conn {
  :ok(socket) = Net.connect("127.0.0.1", 8090) else panic("the server is listening")
  socket
}

// Sends a line on a new connection from that address, and returns the last line of its reply.
pub fn send_from(address: Str, line: Str) -> Text {
  fake_net.at(address)
  socket = open_socket()
  var connection = listener.wrap_outgoing(socket.id(), 5s)
  connection.send("{line}\n")
  loop {
    reply = connection.read_line(4_096).utf8_lossy()
    if reply.starts_with("OK") or reply.starts_with("ERR") { return "{reply}\n" }
  }
}

pub type Pause = Int where 0 <= it <= 55
pub type Repeats = Int where 0 <= it <= 60

// ## Players

// Creates a character on the connection of the same name, and walks it through these rooms.
pub fn join(name: Str, route: [Str] = [], native: Str = "common") {
  expect connect(name, "create {name} {native} {password}").contains("OK Welcome")
  for room in route { expect send(name, "go {room}").ends_with("OK\n") }
}

// Creates an elf who is speaking elvish, in the first room.
pub fn join_as_elf(name: Str) {
  join(name, native: "elvish")
  expect send(name, "speak elvish") == "OK You're speaking elvish.\n"
}

pub fn join_as_dwarf(name: Str) {
  join(name, native: "dwarvish")
  _ = send(name, "speak elvish")
}

// Joins each of these players in the first room, and discards what they've seen of each other.
pub fn gather(names: [Str]) {
  for name in names { join(name) }
  discard_lines(names)
}

// Logs a character in on a new connection of the same name, and returns their welcome.
pub fn log_in_again(name: Str) -> Text {
  close(name)
  welcome = connect(name, "login {name} {password}")
  expect welcome.contains("OK Welcome")
  welcome
}

pub fn crowd_name(number: Int) -> Text {
  "{Char(u8('A' + number / 10))}{Char(u8('a' + number % 10))}x"
}

// ## Remarks

// Has the speaker say that, and returns all that the listener has been sent.
pub fn overheard(listener: Str, speaker: Str, text: Str) -> Text {
  expect send(speaker, "say {text}").contains("OK You say")
  receive(listener)
}

// Whether this is one line, which has the heading and is missing some of its words.
pub fn is_faint(heard: Str, heading: Str) -> Bool {
  heard.starts_with("HEAR {heading}: ") and heard.contains("...") and heard.count("\n") == 1
}

pub fn unlearned(keys: Str) -> Text {
  "ERR unlearned You don't know these words in elvish: {keys}\n"
}

pub fn needs(disguise: Str, hearings: Int) -> Text {
  "SOUND In elvish, {disguise} needs {hearings} more.\n"
}

// ## Ann teaches Bo, on the small map

pub const gold_disguised = "HEAR Ann says in elvish: limimo\n"
pub const gold_plain = "HEAR Ann says in elvish: gold\n"
pub const gold_lesson = "LEARN In elvish, limimo means gold.\n"

pub fn meet_elf() {
  join_as_elf("ann")
  join("bo")
}

// Logs both of them in again, as after a restart.
pub fn meet_again() {
  for name in ["ann", "bo"] { _ = log_in_again(name) }
  _ = send("ann", "speak elvish")
}

// Has Ann say each of these until Bo has learned its words.
pub fn teach_bo(remarks: [Text]) {
  for remark in remarks {
    for _ in 0..3 { expect send("ann", "say {remark}").contains("OK You say") }
  }

  _ = receive("bo")
}

// Has Ann say "gold", and returns while what it teaches is still being saved.
pub fn begin_slow_remark() {
  _ = receive("ann")
  set_disk_fault(:slow(10s))
  expect write_bytes("ann", "say gold\n", 200ms).bytes().is_empty()
}

pub fn finish_slow_remark() {
  set_disk_fault(:ok)
  wait(30s)
}

// ## On the supplied map

// Runs a scene on the supplied map, in which Ann is an elf and Bo is a dwarf. Both are in the
// square, and are speaking common.
pub fn with_ann_and_bo(scene: fn()) {
  with_server(map: harrowgate, () => {
    join("ann", native: "elvish")
    join("bo", native: "dwarvish")
    _ = receive("ann")
    scene()
  })
}

// Runs a scene on the supplied map, in which Ann is an elf, and Bo and Cy are dwarves who have just
// heard her say "Hide the gold!" and "gold". All three are speaking elvish.
pub fn with_learners(scene: fn()) {
  with_server(map: harrowgate, () => {
    join_as_elf("ann")
    for name in ["bo", "cy"] { join_as_dwarf(name) }
    _ = send("ann", "say Hide the gold!\nsay gold")
    discard_lines(["ann", "bo", "cy"])
    scene()
  })
}

pub const first_sounds = """
  SOUND In elvish, ciamomawen needs 3 more.
  SOUND In elvish, romivan needs 4 more.
  SOUND In elvish, thafas needs 4 more.
  OK

  """
