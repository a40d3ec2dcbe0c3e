// Speaking an invented tongue, and learning its words.
import tasks
import server/scenarios { power_loss, set_disk_fault, start, write_bytes }
import ../main { harrowgate, with_server }
import ../refusal { Refusal }
import ../remarks
import ./helpers {
  begin_slow_remark, connect, discard_lines, finish_slow_remark, gather, gold_disguised,
  gold_lesson, gold_plain, join, join_as_elf, meet_again, meet_elf, overheard, password, receive,
  send, unlearned, with_ann_and_bo,
}

with scenarios

// ## Speaking

test "each listener gets a copy of their own, and a word's disguise is always the same" {
  with_server(() => {
    join_as_elf("ann")
    join_as_elf("elf")
    join("gob", native: "goblin")
    join("bo")
    discard_lines(["ann", "elf", "gob"])

    expect send("ann", "say Hide the gold!") == "OK You say in elvish: Hide the gold!\n"
    expect receive("elf") == "HEAR Ann says in elvish: Hide the gold!\n"
    for name in ["bo", "gob"] {
      expect receive(name) == "HEAR Ann says in elvish: raemithal thenan limimo!\n"
    }

    _ = send("bo", "go yard")
    _ = send("elf", "shout (GOLD?)")
    expect receive("bo") == "HEAR Elf shouts in elvish, from hall: (limimo?)\n"

    _ = send("elf", "speak common\nsay gold")
    expect receive("bo") == "HEAR Elf says, from hall: gold\n"
  })
}

test "nobody can say words that they don't know, and they're told which those are" {
  with_server(() => {
    gather(["ann", "bo"])
    expect send("ann", "help").ends_with("TONGUES common, elvish, goblin\nOK\n")
    expect send("ann", "speak orcish") == Refusal.no_tongue.line()
    _ = send("ann", "speak elvish")
    expect send("ann", "say gold") == unlearned("gold")
    expect send("ann", "say Where’s the GOLD, where's gold?") == unlearned("where's, the, gold")
    expect receive("bo") == ""
  })
}

test "a second login keeps a player's tongue, and a new visit begins in common" {
  with_ann_and_bo(() => {
    _ = send("ann", "speak elvish")
    _ = connect("phone", "login ann {password}")
    expect overheard("bo", "phone", "gold") == "HEAR Ann says in elvish: ciamomawen\n"

    _ = send("phone", "quit")
    _ = connect("laptop", "login ann {password}")
    discard_lines(["bo"])
    expect overheard("bo", "laptop", "gold") == "HEAR Ann says: gold\n"
  })
}

// ## Learning

// README.md shows this.
test "on the supplied map, a word that's overheard from the next room takes five hearings" {
  with_ann_and_bo(() => {
    _ = send("ann", "go tavern\nspeak elvish")
    discard_lines(["bo"])
    heading = "HEAR Ann says in elvish, from tavern:"
    expect overheard("bo", "ann", "Hide the gold!") == "{heading} romivan thafas ciamomawen!\n"
    for _ in 0..3 {
      expect overheard("bo", "ann", "Gold!") == "{heading} ciamomawen!\n"
    }

    expect overheard("bo", "ann", "Gold!")
      == "{heading} Gold!\nLEARN In elvish, ciamomawen means gold.\n"
  })
}

test "the third hearing teaches a word for good, and then it can be spoken" {
  with_server(() => {
    meet_elf()
    for _ in 0..2 {
      expect overheard("bo", "ann", "gold") == gold_disguised
      power_loss()
      start([])
      meet_again()
    }

    expect overheard("bo", "ann", "gold") == gold_plain + gold_lesson
    power_loss()
    start([])
    meet_again()
    _ = send("ann", "say Hide the gold!")
    expect receive("bo") == "HEAR Ann says in elvish: raemithal thenan gold!\n"

    _ = send("bo", "speak elvish")
    expect send("bo", "say hide gold") == unlearned("hide")
    expect send("bo", "say Gold?") == "OK You say in elvish: Gold?\n"
  })
}

test "an eavesdropper learns each word on the third time that it gets through, and no sooner" {
  with_server(() => {
    meet_elf()
    _ = send("bo", "go yard")
    var times_heard = 0
    for _ in 0..40 {
      _ = send("ann", "whisper gold")
      heard = receive("bo").trim_prefix("HEAR Someone whispers in elvish, from hall: ")
      if heard == "...\n" { continue }
      times_heard += 1
      expect heard == match times_heard {
        1 | 2 => "limimo\n"
        3 => "gold\n" + gold_lesson
        else => "gold\n"
      }
    }

    expect 3 < times_heard < 30
  })
}

test "when several speakers say a word at once, every hearing counts and it's taught once" {
  with_server(() => {
    elves = ["ann", "cy", "di", "ed"]
    for name in elves { join_as_elf(name) }
    join("bo")
    _ = simulate(only: [], () => tasks.map(elves, name => send(name, "say gold")))
    heard = receive("bo")
    expect heard.count("HEAR ") == 4 and heard.count(gold_lesson) == 1
    (_, afterward) = heard.cut_text(gold_lesson)
    expect not (afterward else "").contains("limimo")
  })
}

// ## Spelling

test "İ is the capital of i, and I isn't the capital of ı" {
  with_server(map: harrowgate, () => {
    meet_elf()
    heading = "HEAR Ann says in elvish:"
    expect overheard("bo", "ann", "İyi") == "{heading} rothuir\n"
    for _ in 0..3 {
      expect overheard("bo", "ann", "iyi") == "{heading} rothuir\n"
    }

    expect overheard("bo", "ann", "iyi") == "{heading} iyi\nLEARN In elvish, rothuir means iyi.\n"
    expect overheard("bo", "ann", "İyi IŞIK") == "{heading} İyi gloyimae\n"
    expect overheard("bo", "ann", "ışık") == "{heading} naesaeyias\n"
    expect send("bo", "speak elvish\nsay İyi").ends_with("OK You say in elvish: İyi\n")
  })
}

test "İ is an i in a sound that's repeated, and in the word that it stands for" {
  with_ann_and_bo(() => {
    _ = send("ann", "speak elvish\nsay İyi")
    _ = send("bo", "speak elvish")
    expect send("bo", "say ~ROTHUİR") == "OK You say in elvish: ~ROTHUİR\n"
    expect receive("ann") == "HEAR Bo says in elvish: ~iyi\n"
  })
}

// ## A disk that fails or is slow

test "with a full disk, talk goes on, and those who would have learned are warned" {
  with_server(() => {
    join_as_elf("elf")
    meet_elf()
    _ = receive("elf")
    set_disk_fault(:full)
    for _ in 0..3 {
      expect overheard("bo", "ann", "gold") == gold_disguised + remarks.unsaved_warning
    }

    expect receive("elf") == gold_plain.repeat(3)
    set_disk_fault(:ok)
    expect overheard("bo", "ann", "gold") == gold_disguised
  })
}

// This runs many times, with a crash, a power loss or a failing disk at each step of the save.
test "whatever fails, a word that a player has understood is kept" {
  with_server(() => {
    meet_elf()
    for _ in 0..2 { _ = overheard("bo", "ann", "gold") }
    heard = simulate(() => {
      _ = send("ann", "say gold")
      receive("bo")
    })

    power_loss()
    start([])
    meet_again()
    _ = send("bo", "speak elvish")
    if heard.contains("gold") {
      expect send("bo", "say gold") == "OK You say in elvish: gold\n"
    }

    // The two earlier hearings were kept too.
    expect overheard("bo", "ann", "gold").starts_with(gold_plain)
  })
}

test "whatever fails while two speakers say a word, a player who has understood it keeps it" {
  with_server(() => {
    join_as_elf("cy")
    meet_elf()
    for _ in 0..2 { _ = overheard("bo", "ann", "gold") }
    heard = simulate(() => {
      _ = tasks.map(["ann", "cy"], name => send(name, "say gold"))
      receive("bo")
    })

    power_loss()
    start([])
    meet_again()
    expect heard.count("LEARN") <= 1
    if heard.contains("gold") {
      expect send("bo", "words elvish") == "WORD In elvish, limimo means gold.\nOK\n"
    }
  })
}

test "a word's meaning isn't shown by any command until its lesson is on the disk" {
  with_server(() => {
    join_as_elf("cy")
    meet_elf()
    _ = send("bo", "speak elvish")
    for _ in 0..2 { _ = overheard("bo", "ann", "gold") }
    begin_slow_remark()

    // This second remark has nothing left to teach, but only if the first one is saved.
    _ = write_bytes("cy", "say gold\n", 200ms)
    expect send("bo", "words elvish\nsay gold") == "OK\n" + unlearned("gold")

    finish_slow_remark()
    heard = receive("bo")
    expect heard.count(gold_plain + gold_lesson) == 1
    expect heard.replace(gold_plain + gold_lesson, "") == "HEAR Cy says in elvish: gold\n"
  })
}
