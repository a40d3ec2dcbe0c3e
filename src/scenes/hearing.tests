// Who hears a remark, and how well.
import tasks
import server/scenarios
import ../main { with_server }
import ../refusal { Refusal }
import ./helpers {
  begin_slow_remark, connect, discard_lines, finish_slow_remark, gather, gold_lesson, gold_plain,
  is_faint, join, log_in_again, meet_elf, overheard, password, receive, send,
}

with scenarios

test "whispers, speech and shouts each carry their own distance" {
  with_server(() => {
    rooms = ["hall", "yard", "road", "bridge", "mill", "moor"]
    join("ann")
    for at, room in rooms { join(room, rooms[1..at + 1]) }
    discard_lines(["ann"])
    discard_lines(rooms)
    text = "la ".repeat(99) + "la"

    expect send("ann", "whisper {text}") == "OK You whisper: {text}\n"
    expect receive("hall") == "HEAR Ann whispers: {text}\n"
    expect is_faint(receive("yard"), "Someone whispers, from hall")
    expect receive("road") == ""

    expect send("ann", "say {text}") == "OK You say: {text}\n"
    expect receive("yard") == "HEAR Ann says, from hall: {text}\n"
    expect is_faint(receive("road"), "Someone says, from yard")
    expect receive("bridge") == ""

    expect send("ann", "shout {text}") == "OK You shout: {text}\n"
    expect receive("bridge") == "HEAR Ann shouts, from road: {text}\n"
    expect is_faint(receive("mill"), "Someone shouts, from bridge")
    expect receive("moor") == ""

    expect send("ann", "say ?!") == Refusal.no_words.line()
  })
}

test "a listener with two routes to the speaker hears once, by the better one" {
  with_server(() => {
    join("ann")
    join("bo", ["yard", "cellar"])
    text = "la ".repeat(99) + "la"
    _ = send("ann", "whisper {text}")
    expect receive("bo") == ""
    _ = send("ann", "say {text}")
    expect is_faint(receive("bo"), "Someone says, from hall")

    _ = send("bo", "open hall")
    _ = send("ann", "say {text}")
    expect receive("bo") == "HEAR Ann says, from hall: {text}\n"
  })
}

test "when several players talk at once, each hears every remark once and in its order" {
  with_server(() => {
    players = ["Ann", "Bo", "Cy"]
    gather(["Ann", "Bo", "Cy"])
    heard = simulate(
      only: [],
      () => tasks.map(players, name => send(name, "say one\nsay two") + receive(name)),
    )
    for at, listener in players {
      for speaker in players {
        lines = heard[at].lines().filter(line => line.starts_with("HEAR {speaker} ")).join("|")
        expect lines
          == if speaker == listener {
            ""
          } else {
            "HEAR {speaker} says: one|HEAR {speaker} says: two"
          }
      }
    }
  })
}

test "a remark goes to those who were in earshot as it was spoken, however slow the disk is" {
  with_server(() => {
    meet_elf()
    for name in ["cy", "di"] { join(name) }
    join("ed", ["yard", "road", "bridge"])
    for _ in 0..2 { _ = overheard("bo", "ann", "gold") }
    begin_slow_remark()

    _ = send("bo", "go yard\ngo road\ngo bridge")
    _ = send("cy", "quit")
    _ = connect("di's phone", "login di {password}")
    _ = send("ed", "go road\ngo yard\ngo hall")
    discard_lines(["bo", "di's phone"])
    finish_slow_remark()

    for name in ["bo", "di's phone"] { expect receive(name) == gold_plain + gold_lesson }
    expect not receive("di").contains(gold_plain)
    expect receive("ed") == ""

    _ = log_in_again("cy")
    expect send("cy", "words elvish") == "WORD In elvish, limimo means gold.\nOK\n"
  })
}
