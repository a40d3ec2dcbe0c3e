// How a learner joins a conversation, with words in brackets and repeated sounds.
import tasks
import server/scenarios { checkpoint }
import ../main { with_server }
import ../refusal { Refusal }
import ../samples
import ./helpers {
  discard_lines, first_sounds, is_faint, join, join_as_dwarf, meet_elf, needs, overheard, password,
  receive, send, teach_bo, unlearned, with_learners,
}

with scenarios

fn unheard(keys: Str, tongue: Str = "elvish") -> Text {
  "ERR unheard You haven't heard these sounds in {tongue}: {keys}\n"
}

// Like `with_learners`, but Bo and Cy have gone on to learn "gold".
fn with_gold_learned(scene: fn()) {
  with_learners(() => {
    _ = send("ann", "say gold [means gold, so hide it]\nsay gold\nsay gold")
    expect receive("bo").ends_with("LEARN In elvish, ciamomawen means gold.\n")
    expect send("bo", "sounds elvish") == needs("romivan", 4) + needs("thafas", 4) + "OK\n"
    discard_lines(["cy"])
    scene()
  })
}

test "help shows how to join the conversation" {
  with_server(() => {
    join("ann")
    expect send("ann", "help").contains(each("HELP sounds ", "~SOUND", "[TEXT]"))
  })
}

// ## Words in brackets

test "words in brackets are understood by everyone, and teach nothing" {
  with_learners(() => {
    _ = send("ann", "say gold [means gold, so hide it]")
    expect receive("bo") == "HEAR Ann says in elvish: ciamomawen [means gold, so hide it]\n"
    expect send("bo", "sounds elvish") == first_sounds.replace("needs 3", "needs 2")

    expect send("bo", "say [Hide what?]") == "OK You say in elvish: [Hide what?]\n"
    expect receive("ann") == "HEAR Bo says in elvish: [Hide what?]\n"
    _ = receive("cy")
    expect send("cy", "sounds elvish") == first_sounds.replace("needs 3", "needs 2")
  })
}

test "a bracket that isn't closed is refused, except in common, where it's only punctuation" {
  with_learners(() => {
    expect send("bo", "say [") == Refusal.no_words.line()
    expect send("bo", "say where [oops") == Refusal.unclosed.line()
    expect send("bo", "say [where] is [it] is]") == unlearned("is")
    expect receive("ann") == ""

    _ = send("bo", "speak common\nsay ~romivan [oops")
    expect receive("ann") == "HEAR Bo says: ~romivan [oops\n"
  })
}

test "words in brackets fade, and count toward the pace, like any others" {
  with_server(() => {
    meet_elf()
    _ = send("bo", "go yard")
    babble = "whisper [{"a ".repeat(249)}a]"
    expect send("ann", babble).contains("OK ")
    expect is_faint(receive("bo"), "Someone whispers in elvish, from hall")
    for _ in 0..3 { expect send("ann", babble).starts_with("OK ") }
    expect send("ann", babble) == Refusal.too_fast.line()
  })
}

// ## Repeated sounds

test "a repeated sound is its word for those who know it, and its disguise for others" {
  with_learners(() => {
    question = "[What is] ~Ciamomawen?"
    expect send("bo", "say {question}") == "OK You say in elvish: {question}\n"
    expect receive("ann") == "HEAR Bo says in elvish: [What is] ~gold?\n"
    expect receive("cy") == "HEAR Bo says in elvish: [What is] ~ciamomawen?\n"
  })
}

test "repeating a sound teaches nobody, however often it's done" {
  with_learners(() => {
    for name in ["bo", "cy"] {
      expect send(name, "say [What is] ~Ciamomawen?\n".repeat(6)).count("OK You say") == 6
    }

    discard_lines(["bo"])
    for name in ["bo", "cy"] { expect send(name, "sounds elvish") == first_sounds }
  })
}

test "a remark with several faults is refused for the first kind, and nobody hears it" {
  with_gold_learned(() => {
    expect send("bo", "say Where is the gold, where? ~hide") == unlearned("where, is, the")
    expect send("bo", "say ~romivan ~Hide") == unheard("hide")
    expect send("bo", "say where [oops") == Refusal.unclosed.line()
    expect receive("ann") == "" and receive("cy") == ""
  })
}

test "a remark teaches its ordinary words, but not the sounds that it repeats beside them" {
  with_gold_learned(() => {
    join_as_dwarf("di")
    discard_lines(["ann", "cy"])
    _ = send("bo", "say gold ~romivan")
    expect receive("ann") == "HEAR Bo says in elvish: gold ~hide\n"
    expect receive("cy") == "HEAR Bo says in elvish: gold ~romivan\n"
    expect receive("di") == "HEAR Bo says in elvish: ciamomawen ~romivan\n"
    expect send("di", "sounds elvish") == needs("ciamomawen", 4) + "OK\n"
    expect send("di", "say ~romivan") == unheard("romivan")
  })
}

test "repeating a sound teaches nothing, even if the speaker knows its word" {
  with_gold_learned(() => {
    join_as_dwarf("di")
    _ = send("bo", "say gold")
    discard_lines(["ann", "di"])
    expect overheard("ann", "bo", "~CIAMOMAWEN") == "HEAR Bo says in elvish: ~gold\n"
    expect send("di", "sounds elvish")
      == "HEAR Bo says in elvish: ~ciamomawen\n" + needs("ciamomawen", 4) + "OK\n"
  })
}

test "a sound can't be repeated by a native, or in another tongue, or by its meaning" {
  with_learners(() => {
    expect send("ann", "say ~Thafas ~romivan ~thafas") == unheard("thafas, romivan")
    expect send("bo", "say ~gold") == unheard("gold")
    expect send("bo", "speak goblin\nsay ~romivan").ends_with(unheard("romivan", "goblin"))
    expect receive("cy") == ""
  })
}

test "a disguise that several words share stands for the one with most hearings" {
  buzz = `"tongues": [{"name": "buzz", "onsets": ["z"], "vowels": ["a"], "endings": [""]},`
  map = samples.inn_json.replace(`"tongues": [`, buzz).replace(`learn": 3`, `learn": 5`)
  with_server(map: map, () => {
    join("ann", native: "buzz")
    join("bo")
    _ = send("ann", "speak buzz\nsay dog\nsay cat")
    expect receive("bo") == "HEAR Ann says in buzz: zaza\n".repeat(2)
    _ = send("bo", "speak buzz\nsay ~zaza")
    expect receive("ann") == "HEAR Bo says in buzz: ~cat\n"

    _ = send("ann", "say dog")
    _ = send("bo", "say ~zaza")
    expect receive("ann") == "HEAR Bo says in buzz: ~dog\n"
    expect send("bo", "sounds buzz") == "SOUND In buzz, zaza needs 3 more.\nOK\n"
  })
}

test "learners who repeat a sound while it's being taught add nothing to each other's hearings" {
  with_learners(() => {
    lines = [("ann", "say hide"), ("bo", "say ~romivan"), ("cy", "say ~romivan")]
    _ = simulate(only: [], () => tasks.map(lines, ((name, line)) => send(name, "{line}\n{line}")))
    for name in ["bo", "cy"] {
      _ = receive(name)
      expect send(name, "sounds elvish")
        == first_sounds.replace("romivan needs 4", "romivan needs 2")
    }
  })
}

test "a repeated sound that's accepted is heard, even if its speaker is taken over and leaves" {
  with_learners(() => {
    _ = receive("phone")
    lines = [("bo", "say ~romivan"), ("phone", "login bo {password}\nquit")]
    since = checkpoint()
    replies = simulate(only: [], () => tasks.map(lines, ((name, line)) => send(name, line)))
    heard = receive("ann").count("HEAR Bo says in elvish: ~hide\n")
    expect heard <= 1 and (heard == 1 or not replies[0].contains("OK You say"))
    expect not since.was_logged("panic")
  })
}

// ## How much the sounds may stand for

// Has Ann say a word that's new to Bo, and returns how he would repeat it.
fn sound_of(word: Str) -> Text {
  "~{overheard("bo", "ann", word).trim_prefix("HEAR Ann says in elvish: ").trim()} "
}

test "the sound of a word of 500 bytes can be repeated four times in a remark, but not five" {
  with_learners(() => {
    expect overheard("bo", "ann", "a".repeat(500)) == "HEAR Ann says in elvish: vuimoniemier\n"
    sound = "~vuimoniemier "
    expect send("bo", "say {sound.repeat(4)}").starts_with("OK You say in elvish: ")
    discard_lines(["ann", "cy"])
    expect send("bo", "say {sound.repeat(5)}") == Refusal.too_long.line()
    expect receive("ann") == "" and receive("cy") == ""
    expect send("bo", "say {sound.repeat(5)}~zzz") == unheard("zzz")
  })
}

test "the words that a remark's sounds stand for may have 2,048 bytes, as `words` spells them" {
  with_learners(() => {
    // Each of these comes to 408 bytes, and five of those and two of "gold" make 2,048.
    long = sound_of(
      each("a".repeat(408), "E\u{301}".repeat(4) + "é".repeat(200), "\u{1d160}".repeat(34))
    )
    letter = sound_of("b")
    longest = "{long.repeat(5)}~ciamomawen ~ciamomawen [and these don't count]"
    expect send("bo", "say {longest}") == "OK You say in elvish: {longest}\n"
    for name in ["ann", "cy"] { expect receive(name).count("HEAR Bo says") == 1 }

    expect send("bo", "say {letter}{longest}") == Refusal.too_long.line()
    expect send("bo", "say {letter}{longest} ~zzz") == unheard("zzz")
    expect receive("ann") == "" and receive("cy") == ""
  })
}

test "sounds that stand for too much use none of the pace, and others count as one word each" {
  with_learners(() => {
    long = sound_of("a".repeat(500))
    filler = "[{"a ".repeat(195)}a]"
    for _ in 0..6 {
      expect send("bo", "say {long.repeat(5)}{filler}") == Refusal.too_long.line()
    }

    for _ in 0..5 {
      expect send("bo", "say {long.repeat(4)}{filler}").starts_with("OK ")
    }

    expect send("bo", "say {filler}") == Refusal.too_fast.line()
    expect send("bo", "say {long.repeat(5)}{filler}") == Refusal.too_long.line()
  })
}

test "a remark whose sounds stand for too much teaches none of its ordinary words" {
  with_learners(() => {
    long = sound_of("a".repeat(500))
    teach_bo(["gold"])
    join_as_dwarf("di")
    expect send("bo", "say gold {long.repeat(5)}").ends_with(Refusal.too_long.line())
    expect send("di", "sounds elvish") == "OK\n"
  })
}
