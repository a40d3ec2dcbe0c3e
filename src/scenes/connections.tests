// Lines that are odd or unfinished, clients that stop reading, and those that take too much.
import fake_net
import net
import server/scenarios { send_sigterm, wait, write_bytes }
import ../main { harrowgate, Wire, with_server }
import ../refusal { Refusal }
import ./helpers {
  connect, crowd_name, gather, join, join_as_elf, log_in_again, open_socket, password, receive,
  send, send_from, with_ann_and_bo,
}

with scenarios

// ## Lines

test "a player's mistake is refused, and the connection stays open" {
  with_server(() => {
    join("ann")
    expect send("ann", "go road") == Refusal.no_exit.line()
    expect send("ann", "go") == Refusal.usage.line()
    expect send("ann", "dance") == Refusal.unknown.line()
    expect send("ann", "go \u{1b}[2J") == Refusal.bad_text.line()
    expect write_bytes("ann", concat(["say ", [0xff], "\n"]), 5s).bytes() == Refusal.bad_text.line()
    expect send("ann", "say hi\rLEARN nothing") == Refusal.bad_text.line()
    expect send("ann", "a".repeat(100_000)) == Refusal.too_long.line()
    wait(24h)
    expect send("ann", "\nhelp").starts_with("HELP look")
  })
}

test "a line may end with CR LF, and the CR is no part of a remark or a password" {
  with_server(map: harrowgate, () => {
    join("bo", native: "dwarvish")
    expect connect("ann", "create ann elvish {password}\r").ends_with("OK Welcome, Ann.\n")
    _ = receive("bo")
    expect send("ann", "say hello\r") == "OK You say: hello\n"
    expect receive("bo") == "HEAR Ann says: hello\n"
    expect connect("phone", "login ann {password}").ends_with("OK Welcome, Ann.\n")
  })
}

test "a client that stops sending partway through a line still gets its replies" {
  with_server(() => {
    socket = open_socket()
    wait(each(1s, 295s))
    _ = Net.write(socket, "help\nhel")
    Net.shutdown(socket)
    wait(1s)
    var received = List<u8>()
    _ = Net.read(socket, edit received, 4_096)
    expect received.ends_with("OK\n") and Net.read(socket, edit received, 4_096) is :closed
  })
}

test "a player who is partway through a line that's too long still hears" {
  with_server(() => {
    gather(["ann", "bo"])
    _ = write_bytes("bo", "say {"a".repeat(600)}", 200ms)
    _ = send("ann", "say hello")
    expect receive("bo") == "HEAR Ann says: hello\n"
    expect send("bo", "say the end of it") == Refusal.too_long.line()
  })
}

type PieceSize = Int where 0 <= it <= 3_000
type PieceSizes = List<PieceSize> where it.size <= 5
type Ending = newline | takeover | shutdown

test "however much of a line has arrived, a player is sent all that's theirs" (
  pieces: PieceSizes,
  ending: Ending,
) {
  with_server(() => {
    gather(["ann", "bo"])
    var line = "say a"
    _ = write_bytes("bo", line, 200ms)
    for size in pieces {
      line.add("a".repeat(size))
      _ = write_bytes("bo", "a".repeat(size), 200ms)
      _ = send("ann", "say hello")
      expect receive("bo") == "HEAR Ann says: hello\n"
    }

    match ending {
      :newline => {
        expect send("bo", "\nspeak common")
          == (if line.size <= 512 { "OK You say: {line[4..]}\n" } else { Refusal.too_long.line() })
            + "OK You're speaking common.\n"
      }
      :takeover => {
        _ = connect("phone", "login bo {password}")
        reply = write_bytes("bo", "", 1s)
        expect reply.bytes() == "BYE You've logged in from somewhere else.\n" and reply.is_closed()
      }
      :shutdown => {
        send_sigterm()
        expect receive("bo").ends_with("BYE The server is shutting down.\n")
      }
    }
  })
}

// ## Falling behind

test "a player who stops reading is dropped, and holds up nobody" {
  with_server(() => {
    gather(["bo", "sleeper"])
    text = "a".repeat(500)

    // One speaker would be kept to a pace, so each of many has a turn.
    for turn in 0..90 {
      name = crowd_name(turn)
      join(name)
      expect send(name, "say {text}\n".repeat(27) + "quit")
        == "OK You say: {text}\n".repeat(27) + "BYE Farewell.\n"
      remarks = "HEAR {name} says: {text}\n".repeat(27)
      expect receive("bo") == "EVENT {name} appears.\n{remarks}EVENT {name} fades away.\n"
    }

    expect receive("sleeper").ends_with("{text}\nBYE You fell too far behind.\n")
    expect receive("bo") == "EVENT Sleeper fades away.\n"
  })
}

test "a player who leaves the server waiting to write is dropped after a minute" {
  with_server(() => {
    speakers = ["ann", "cy", "di", "ed", "flo", "gus"]
    gather(["bo", "sleeper"])

    // This is more than the sleeper's socket holds, and much less than its outbox does.
    for name in speakers {
      join(name)
      _ = send(name, "say {"a".repeat(500)}\n".repeat(27) + "quit")
      _ = receive("bo")
    }

    wait(50s)
    expect receive("bo") == ""
    wait(15s)
    expect receive("bo") == "EVENT Sleeper fades away.\n"
  })
}

test "a player who is being dropped learns nothing from remarks that they'll never be sent" {
  with_server(() => {
    join("sleeper")
    for turn in 0..90 {
      join(crowd_name(turn))
      _ = send(crowd_name(turn), "say {"a".repeat(500)}\n".repeat(27) + "quit")
    }

    join_as_elf("ann")
    _ = send("ann", "say gold\n".repeat(3))
    sent = receive("sleeper")
    expect sent.ends_with("BYE You fell too far behind.\n") and not sent.contains("elvish")

    _ = log_in_again("sleeper")
    expect send("sleeper", "words elvish") == "OK\n"
  })
}

// ## Pace

test "a flood of commands is refused, and nobody else is slowed or flooded" {
  with_server(() => {
    gather(["ann", "bo"])
    replies = send("ann", "say hi\n".repeat(100))
    expect replies == "OK You say: hi\n".repeat(30) + Refusal.too_fast.line().repeat(70)
    expect send("bo", "say hush") == "HEAR Ann says: hi\n".repeat(30) + "OK You say: hush\n"
    wait(1s)
    expect send("ann", "say sorry").ends_with("OK You say: sorry\n")
  })
}

test "a player who is going too fast can still quit" {
  with_ann_and_bo(() => {
    expect send("bo", "look\n".repeat(40) + "quit")
      .ends_with("\nERR too_fast You're going too fast. Wait a while.\nBYE Farewell.\n")
  })
}

test "babbling in an invented tongue is limited by the word" {
  with_server(() => {
    join_as_elf("ann")
    babble = "say " + "a ".repeat(250)
    for _ in 0..4 { expect send("ann", babble).starts_with("OK ") }
    expect send("ann", babble) == Refusal.too_fast.line()
    expect send("ann", "speak common\n{babble}").count("OK ") == 2
  })
}

// ## A full server

// Opens connections from that address until one is turned away. Returns those that it holds, and
// what the last one was sent.
fn hog_from(address: Str) -> (List<net.Conn>, Text) {
  fake_net.at(address)
  var held = List<net.Conn>()
  loop {
    socket = open_socket()
    var received = List<u8>()
    _ = Net.read(socket, edit received, 4_096)
    if not received.starts_with("HELLO ") { return (held, received.utf8_lossy()) }
    _ = Net.write(socket, "\n")  // or a newcomer could take its place
    held.push(socket)
  }
}

test "one public address can hold three quarters of the connections, and others still get in" {
  wire = each(Wire.all)
  with_server(wire, () => {
    wait(1s)  // for the connection by which the scene saw that the server was up to end
    (held, last_sent) = hog_from("8.8.8.8")
    expect last_sent == if wire is :plain { "BYE The server is full.\n" } else { "" }
    expect send_from("8.8.4.4", "create ann common {password}") == "OK Welcome, Ann.\n"
    expect held.size == 750
  })
}
