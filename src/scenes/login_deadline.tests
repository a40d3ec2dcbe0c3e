// A client's five minutes to log in.
import fake_net
import tasks
import server/scenarios { close, set_disk_fault, wait, write_bytes }
import ../main { Wire, with_server }
import ../refusal { Refusal }
import ./helpers { connect, discard_lines, join, open_socket, password, Pause, receive, send }

with scenarios

const took_too_long = "BYE You took too long to log in.\n"

fn wait_until(time: MonotonicTime) { wait(time - Clock.monotonic()) }

test "a client that doesn't log in is sent away" {
  with_server(() => {
    _ = connect("idler", "help")
    wait(299s)
    expect receive("idler") == ""
    wait(2s)
    expect receive("idler") == "BYE You took too long to log in.\n"
  })
}

test "clients that keep sending, but don't log in, are sent away after five minutes" {
  with_server(each(Wire.all), () => {
    opened = Clock.monotonic()
    clients = [("blank", "\n"), ("helpless", "help\n"), ("unfinished", "a")]
    for (name, _) in clients { _ = receive(name) }
    for turn in 1..=5 {
      wait_until(opened + 50s * turn)
      for (name, text) in clients { _ = write_bytes(name, text, 200ms) }
    }

    wait_until(opened + 299s)
    for (name, _) in clients {
      reply = write_bytes(name, "", 100ms)
      expect reply.bytes().is_empty() and not reply.is_closed()
    }

    wait_until(opened + 300.5s)
    for (name, _) in clients {
      reply = write_bytes(name, "", 100ms)
      expect reply.bytes() == took_too_long and reply.is_closed()
    }
  })
}

test "a player who logs in just in time may then be silent for ever" {
  with_server(each(Wire.all), () => {
    join("bo")
    join("ann")
    close("ann")
    _ = receive("ann")
    wait(290s)
    expect send("ann", "login ann {password}").ends_with("OK Welcome, Ann.\n")
    wait(1h)
    _ = send("bo", "say hello")
    expect receive("ann") == "HEAR Bo says: hello\n"
  })
}

test "a command that's under way when the time is up is answered, but no other is begun" {
  with_server(() => {
    clients = ["first", "second"]
    discard_lines(clients)
    wait(298s)
    set_disk_fault(:slow(3s))
    _ = tasks.map(clients, name => {
      write_bytes(name, "create ann common {password}\ncreate bo common {password}\n", 200ms)
    })

    wait(2s)
    expect clients.all(name => receive(name) == "")
    wait(1h)
    replies = clients.map(name => receive(name))
    expect replies.has(Refusal.name_taken.line() + took_too_long)
    expect replies.any(reply => reply.ends_with("OK Welcome, Ann.\n" + Refusal.unknown.line()))
  })
}

// What a client may do in the lobby. A flood's replies are more than its socket holds.
table Antic  | sends: Str                  | times: Size | reads: Size {
  blank      | "\n"                        | 1           | 0
  help       | "help\n"                    | 1           | 0
  unfinished | " "                         | 1           | 0
  mistake    | "create ann common short\n" | 1           | 0
  flood      | "help\n"                    | 2_000       | 0
  sip        | ""                          | 0           | 20_000
}

table LastWords | line: Text {
  nothing       | ""
  farewell      | "quit\n"
  guess         | "login ann {password}\n"
  rant          | "a".repeat(600)
}

type Antics = List<(Pause, Antic)> where it.size <= 12

// Returns how long the server has kept its end of the only connection, once it has let go.
fn time_held() -> Duration? {
  events = fake_net.Network.recorded_events().filter(event => event.side is :server)
  ended = try events.first_where(event => event.kind is :closed | :reset)
  Duration.from_ms(ended.at - events[0].at)
}

test "whatever a client does short of logging in, its connection lasts five minutes" (
  antics: Antics,
  last_words: LastWords,
  wire: Wire,
) {
  with_server(wire, () => {
    wait(1s)  // for the connection by which the scene saw that the server was up to end
    fake_net.Network.set_recording(true)
    socket = open_socket()
    last_moment = Clock.monotonic() + 299s
    var received = List<u8>()
    for (pause, antic) in antics {
      wait_until(min(Clock.monotonic() + 1s * pause, last_moment))
      _ = Net.write_some(socket, antic.sends.repeat(antic.times))
      _ = Net.read_some(socket, edit received, antic.reads)
    }

    // A server that's closing may wait for a client that's still sending.
    wait_until(last_moment)
    _ = Net.write_some(socket, last_words.line)
    for _ in 0..30 {
      wait(100ms)
      _ = Net.write_some(socket, " ")
    }

    expect time_held() is some(held) and held <= 301s

    // Only a client that leaves the server waiting to write may be dropped sooner.
    expect antics.any(((_, antic)) => antic is :flood) or (time_held() else 0s) >= 299s
  })
}
