// What players see when memory runs out. The scripts in test/ try real limits.
import runtime
import tasks
import server/scenarios { set_disk_fault, wait, write_bytes }
import ../main { with_server }
import ../model { Term }
import ../refusal { Refusal }
import ../remarks
import ./helpers {
  crowd_name, discard_lines, finish_slow_remark, gold_disguised, join, join_as_elf, open_socket,
  overheard, password, receive, send,
}

with scenarios

// While memory has run out, the stage can't grow at all, and a change that tries to panics.
fn without_memory(scene: fn()) {
  runtime.simulate_memory_shortage(true)
  scene()
  runtime.simulate_memory_shortage(false)
}

type Speakers = Int where 1 <= it <= 3
type Seconds = Int where 0 <= it <= 8

test "whenever memory runs out under remarks, each is heard by all, or refused and teaches nobody" (
  count: Speakers,
  begins_after: Seconds,
  lasts: Seconds,
) {
  with_server(() => {
    speakers = [("ann", Term.gold), ("di", Term.hide), ("ed", Term.the)].first_items(count)
    for (name, _) in speakers { join_as_elf(name) }
    for name in ["bo", "cy"] { join(name) }
    set_disk_fault(:slow(3s))
    for (name, term) in speakers { _ = write_bytes(name, "say {term.name}\n", 200ms) }
    wait(1s * begins_after)
    without_memory(() => wait(1s * lasts))
    finish_slow_remark()

    replies = speakers.map(((name, _)) => receive(name))
    for listener in ["bo", "cy"] {
      heard = receive(listener)
      sounds = send(listener, "sounds elvish")
      for at, (_, term) in speakers {
        is_accepted = replies[at].contains("OK You say")
        expect is_accepted or replies[at].contains(Refusal.try_later.line())
        expect heard.count(term.elvish) == if is_accepted { 1 } else { 0 }
        is_warned = heard.contains("{term.elvish}\n{remarks.unsaved_warning}")
        expect sounds.contains(term.elvish) == (is_accepted and not is_warned)
      }
    }
  })
}

table Deed  | line: Str {
  looking   | "look"
  walking   | "go yard"
  opening   | "open cellar"
  listening | "listen cellar"
  switching | "speak common"
  listing   | "words goblin"
  recalling | "sounds goblin"
  teaching  | "say gold"
  asking    | "help"
}

test "without memory, every command is refused and does nothing, and nobody is cut off" (
  deeds: [Deed; 3],
) {
  with_server(() => {
    join("bo")
    elves = ["ann", "cy", "di"]
    for name in elves { join_as_elf(name) }
    discard_lines(["ann", "bo", "cy", "di"])

    without_memory(() => {
      replies = tasks.map_index(3, i => send(elves[i], "{deeds[i].line}\ndance"))
      expect replies.all(reply => reply == Refusal.try_later.line() + Refusal.unknown.line())
      expect receive("newcomer") == "BYE The server is full.\n"
      expect send("di", "quit") == "BYE Farewell.\n"
    })

    expect send("bo", "sounds elvish") == "OK\n"
    expect send("bo", "look").ends_with("(door closed)\nEXIT yard: The Yard\nHERE Ann, Cy\nOK\n")
    expect overheard("bo", "ann", "gold") == gold_disguised
  })
}

test "without memory, a client that's already in the lobby is answered" {
  with_server(() => {
    join("ann")
    _ = receive("late")
    (line, reply) = each(
      ("login ann {password}", Refusal.try_later),
      ("create bo common {password}", Refusal.full),
    )
    without_memory(() => { expect send("late", line) == reply.line() })
    expect send("late", line).contains("OK Welcome")
  })
}

// Creates a character, who reads that many bytes a second, up to the first line that ends so.
fn read_slowly(name: Str, speed: Size, last_words: Str) -> Text {
  socket = open_socket()
  _ = Net.write(socket, "create {name} common {password}\n")
  var received = List<u8>()
  while not received.ends_with("{last_words}\n")
      and Net.read(socket, edit received, speed / 4) is :ok(_) {
    wait(250ms)
  }

  received.utf8_lossy()
}

test "when memory runs out, those who are far behind but still reading miss nothing" {
  with_server(() => {
    speed = each(4_000, 10_000)
    (heard, _) = tasks.all(
      () => tasks.map(["ann", "bo", "cy", "di"], name => read_slowly(name, speed, "the end")),
      () => {
        wait(1s)
        for turn in 0..50 {
          join(crowd_name(turn))
          _ = send(crowd_name(turn), "say {"a".repeat(500)}\n".repeat(27) + "quit")
        }

        join("ed")
        wait(3s)
        without_memory(() => { expect send("ed", "look") == Refusal.try_later.line() })
        _ = send("ed", "say the end")
      },
    )
    for sent in heard {
      expect (sent.count("HEAR "), sent.count("BYE ")) == (50 * 27 + 1, 0)
    }
  })
}
