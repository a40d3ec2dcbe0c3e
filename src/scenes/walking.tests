// Rooms and doors.
import tasks
import server/scenarios
import ../main { with_server }
import ../refusal { Refusal }
import ./helpers { join, receive, send }

with scenarios

test "players see the room that they're in, and who comes and goes" {
  with_server(() => {
    join("ann")
    join("cy", ["yard", "road"])
    _ = receive("ann")
    join("bo")
    expect send("ann", "look") == """
      EVENT Bo appears.
      ROOM hall: The Hall. Warm.
      EXIT cellar: The Cellar (door closed)
      EXIT yard: The Yard
      HERE Bo
      OK

      """
    expect send("bo", "GO Yard").starts_with("ROOM yard: ")
    expect receive("ann") == "EVENT Bo leaves for yard.\n"
    expect send("bo", "go road").ends_with("HERE Cy\nOK\n")
    expect send("bo", "quit") == "BYE Farewell.\n"
    expect receive("cy") == "EVENT Bo arrives from yard.\nEVENT Bo fades away.\n"
    expect receive("ann") == ""
  })
}

test "a closed door blocks the way, and can be opened from either side" {
  with_server(() => {
    join("bo", ["yard", "cellar"])
    join("ann")
    expect send("ann", "go cellar") == Refusal.door_closed.line()
    expect send("ann", "close cellar") == Refusal.door_closed.line()
    expect send("ann", "close yard") == Refusal.no_door.line()
    expect send("ann", "open moor") == Refusal.no_exit.line()

    expect send("bo", "open hall") == "EVENT Bo opens the door to hall.\nOK\n"
    expect receive("ann") == "EVENT The door to cellar opens.\n"
    expect send("ann", "open cellar") == Refusal.door_open.line()
    expect send("ann", "go cellar").contains("EXIT hall: The Hall (door open)\n")
    expect send("ann", "close hall") == "EVENT Ann closes the door to hall.\nOK\n"
    expect send("bo", "go hall").ends_with(Refusal.door_closed.line())
  })
}

test "when several players open a door at once, it opens once" {
  with_server(() => {
    players = ["ann", "bo", "cy"]
    for name in players { join(name) }
    replies = simulate(only: [], () => tasks.map(players, name => send(name, "open cellar")))
    expect replies.count(reply => reply.ends_with("OK\n")) == 1
    expect replies.all(reply => reply.count("opens the door") == 1)
  })
}
