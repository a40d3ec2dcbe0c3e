// Listening at a door.
import tasks
import server/scenarios
import ../main { harrowgate, with_server }
import ../refusal { Refusal }
import ./helpers {
  begin_slow_remark, connect, discard_lines, finish_slow_remark, join, log_in_again, overheard,
  password, receive, send,
}

with scenarios

// Runs a scene on the supplied map, in which Ann, an elf, has shut herself in the temple. Bo and Cy
// are in the square, and Di is in the crypt.
fn with_temple_shut(scene: fn()) {
  with_server(map: harrowgate, () => {
    join("di", ["temple", "crypt"], native: "dwarvish")
    join("ann", ["temple"], native: "elvish")
    _ = send("ann", "close square")
    for name in ["bo", "cy"] { join(name, native: "dwarvish") }
    discard_lines(["ann", "bo", "cy", "di"])
    scene()
  })
}

// Like `with_temple_shut`, but Bo is listening at the door, and Ann is speaking elvish.
fn with_bo_listening(scene: fn()) {
  with_temple_shut(() => {
    listen("bo", "temple")
    _ = send("ann", "speak elvish")
    discard_lines(["cy"])
    scene()
  })
}

fn listen(name: Str, room: Str) {
  expect send(name, "listen {room}").ends_with("OK You listen at the door to {room}.\n")
}

const gold_through_the_door = "HEAR Ann says in elvish, from temple: ciamomawen\n"
const plot = "HEAR Ann says, from temple: plot\n"

// ## What a listener hears

test "a player who listens at a closed door hears beyond it, and only their own room is told" {
  with_temple_shut(() => {
    expect overheard("bo", "ann", "Hide the gold!") == "" and receive("cy") == ""
    discard_lines(["di"])
    expect send("bo", "listen temple") == "OK You listen at the door to temple.\n"
    expect receive("cy") == "EVENT Bo listens at the door to temple.\n"
    expect receive("ann") == "" and receive("di") == ""
    expect overheard("bo", "ann", "Hide the gold!")
      == "HEAR Ann says, from temple: Hide the gold!\n"
    expect receive("cy") == ""
  })
}

test "a remark from farther beyond the door still fades on its way" {
  with_bo_listening(() => {
    heard = overheard("bo", "di", "run").trim_prefix("HEAR Someone says, from temple: ")
    expect heard is "run\n" | "...\n"
    expect receive("cy") == ""
  })
}

test "a player learns from what they hear at a door, and others in the room don't" {
  with_bo_listening(() => {
    for _ in 0..4 {
      expect overheard("bo", "ann", "gold") == gold_through_the_door
    }

    plainly = "HEAR Ann says in elvish, from temple: gold\n"
    expect overheard("bo", "ann", "gold") == plainly + "LEARN In elvish, ciamomawen means gold.\n"
    expect overheard("bo", "ann", "gold") == plainly
    expect send("cy", "sounds elvish\nwords elvish") == "OK\nOK\n"
  })
}

test "a listener's own remarks are still muffled, except for one who listens on the other side" {
  with_bo_listening(() => {
    expect overheard("ann", "bo", "hello") == ""
    listen("ann", "square")
    expect overheard("ann", "bo", "hello") == "HEAR Bo says, from square: hello\n"
    expect receive("di") == ""
  })
}

test "a player who listens at a door still hears all else, once" {
  with_temple_shut(() => {
    listen("bo", "temple")
    expect overheard("bo", "cy", "hello") == "HEAR Cy says: hello\n"
    _ = send("cy", "go lane")
    _ = receive("bo")
    _ = send("cy", "shout hello")
    _ = send("ann", "shout hello")
    expect receive("bo")
      == "HEAR Cy shouts, from lane: hello\nHEAR Ann shouts, from temple: hello\n"
  })
}

test "a remark goes to those who were listening at a door as it was spoken, however slow the disk is" {
  with_temple_shut(() => {
    _ = send("ann", "speak elvish")
    listen("bo", "temple")
    begin_slow_remark()
    _ = send("bo", "go lane")
    listen("cy", "temple")
    finish_slow_remark()

    expect receive("bo") == "HEAR Ann says in elvish, from temple: ciamomawen\n"
    expect send("cy", "sounds elvish") == "OK\n"
  })
}

// ## Starting and stopping

test "listening again at the same door gives the same reply and event" {
  with_temple_shut(() => {
    expect send("bo", "listen temple\nLISTEN Temple")
      == "OK You listen at the door to temple.\n".repeat(2)
    expect receive("cy") == "EVENT Bo listens at the door to temple.\n".repeat(2)
    expect overheard("bo", "ann", "plot") == plot
  })
}

test "a `listen` or a `go` that's refused tells nobody, and leaves the player listening" {
  with_bo_listening(() => {
    expect send("bo", "listen") == Refusal.usage.line()
    expect send("bo", "listen crypt") == Refusal.no_exit.line()
    expect send("bo", "listen lane") == Refusal.no_door.line()
    expect send("bo", "listen tavern") == Refusal.door_open.line()
    expect send("bo", "go temple") == Refusal.door_closed.line()
    expect receive("cy") == ""
    expect overheard("bo", "ann", "gold") == gold_through_the_door
  })
}

test "a second login goes on listening at a door, and the end of the visit stops that" {
  with_bo_listening(() => {
    _ = connect("phone", "login bo {password}")
    expect overheard("phone", "ann", "gold") == gold_through_the_door

    _ = send("phone", "quit")
    _ = log_in_again("bo")
    expect overheard("bo", "ann", "gold") == ""
  })
}

test "a player who has left the room, or seen the door open, has to listen at it again" {
  with_bo_listening(() => {
    (name, lines) = each(("ann", "open square\nclose square"), ("bo", "go lane\ngo square"))
    _ = send(name, lines)
    discard_lines(["bo"])
    expect overheard("bo", "ann", "gold") == ""

    listen("bo", "temple")
    expect overheard("bo", "ann", "gold") == gold_through_the_door
  })
}

test "a player stops listening at one door by listening at another, but not when another moves" {
  with_temple_shut(() => {
    listen("bo", "temple")
    _ = send("bo", "close tavern\nopen tavern\nclose tavern\nclose temple\nlisten tavern lane")
    expect overheard("bo", "ann", "plot") == plot

    expect send("bo", "listen tavern") == "OK You listen at the door to tavern.\n"
    expect overheard("bo", "ann", "plot") == ""
    _ = send("cy", "open tavern")
    discard_lines(["bo"])
    expect overheard("bo", "ann", "plot") == ""
  })
}

test "opening a door from either side stops all who listen at it, who are told only that it opens" {
  with_temple_shut(() => {
    for (name, room) in [("ann", "square"), ("bo", "temple"), ("cy", "temple")] {
      listen(name, room)
    }

    discard_lines(["bo"])
    expect overheard("bo", "ann", "plot") == plot and receive("cy") == plot

    (opener, room, event) = each(("ann", "square", "The door to temple"), ("cy", "temple", "Cy"))
    _ = send(opener, "open {room}\nclose {room}")
    lines = receive("bo").lines()
    expect lines.size == 2 and lines.all(line => line.starts_with("EVENT {event} "))
    for (listener, speaker) in [("ann", "bo"), ("bo", "ann"), ("cy", "ann")] {
      discard_lines([listener])
      expect overheard(listener, speaker, "plot") == ""
    }
  })
}

test "however listening races with opening and closing, it only outlasts them if it came last" {
  with_temple_shut(() => {
    lines = [("bo", "listen temple"), ("cy", "listen temple"), ("ann", "open square\nclose square")]
    sent = simulate(only: [], () => tasks.map(lines, ((name, line)) => send(name, line)))

    // Each of the two sees the other's event in its place among the door's.
    for (name, other, seen) in [
      ("bo", "Bo", sent[1] + receive("cy")),
      ("cy", "Cy", sent[0] + receive("bo")),
    ] {
      (_, since_closed) = seen.cut_text("EVENT The door to temple closes.\n")
      came_last = (since_closed else panic("Ann closed it")).contains("EVENT {other} listens")
      discard_lines([name])
      expect overheard(name, "ann", "plot") == if came_last { plot } else { "" }
    }
  })
}

test "help shows how to listen at a door" {
  with_server(() => {
    join("ann")
    expect send("ann", "help").contains("HELP listen ROOM: ")
  })
}
