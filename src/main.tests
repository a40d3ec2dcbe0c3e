// These tests run the real main on a simulated network, disk and clock.
import tasks
import server/scenarios {
  checkpoint, close, connect_to, power_loss, send_sigterm, start, start_command, wait, write_file,
}
import ./model { Language, Model, Person, Place, Term, Utterance, Voice }
import ./refusal { Refusal }
import ./samples
import ./scenes/helpers {
  begin_slow_remark, connect, discard_lines, finish_slow_remark, first_sounds, is_faint, join,
  join_as_dwarf, log_in_again, meet_elf, needs, overheard, password, receive, send, teach_bo,
  unlearned, with_ann_and_bo, with_learners,
}

with scenarios

// A simulated handshake sends nothing and reads no files, so test/nothing_goes_unencrypted.py has
// the real ones.
pub table Wire | options: Str {
  plain        | ""
  encrypted    | "--cert cert.pem --key key.pem"
}

pub const harrowgate: [u8] = embed "../maps/harrowgate.json"

pub fn with_server(wire: Wire = :plain, map: [u8] = samples.inn_json, scene: fn()) {
  options = "--listen 127.0.0.1:8090 --map map.json {wire.options}"
  scenarios.run(main, settings: options.words().list(), files: [("map.json", map)], scene)
}

// ## The map

test "a bad map stops the server, which says what's wrong" {
  map = samples.inn_json.replace(`"start": "hall"`, `"start": "moon"`)
  scenarios.run(main, autostart: false, files: [("map.json", map)], () => {
    since = checkpoint()
    server = start_command("--listen 127.0.0.1:8090 --map map.json")
    expect server.wait_for_exit(5s) == 2
    expect since.was_logged("moon")
  })
}

test "a second server can't use the same data folder, but can use another" {
  with_ann_and_bo(() => {
    options = "--listen 127.0.0.1:4000 --map map.json"
    expect start_command(options).wait_for_exit(1m) == 3
    expect send("bo", "look").ends_with("HERE Ann\nOK\n")

    other = start_command("{options} --data other")
    expect other.wait_for_exit(5s) is none
    connect_to("other bo", 4000)
    expect connect("other bo", "create bo dwarvish {password}").ends_with("OK Welcome, Bo.\n")
  })
}

// ## Walking about

test "players are told of a shutdown, which doesn't wait for them" {
  with_server(each(Wire.all), () => {
    join("ann")
    since = checkpoint()
    send_sigterm()
    expect since.exit_codes() == [0]
    expect checkpoint().at - since.at < 1_000
    expect receive("ann") == "BYE The server is shutting down.\n"
  })
}

// ## Tongues

test "a map can lose a tongue, and its words are still known when it comes back" {
  with_ann_and_bo(() => {
    _ = send("ann", "speak elvish\n" + "say gold\n".repeat(5))
    restart_on(harrowgate.replace("elvish", "orcish"))
    expect send("ann", "speak elvish") == Refusal.no_tongue.line()
    expect send("bo", "words elvish") == Refusal.no_tongue.line()

    restart_on(harrowgate)
    expect send("bo", "words elvish") == "WORD In elvish, ciamomawen means gold.\nOK\n"
    expect send("ann", "words elvish") == "OK You know every word of elvish.\n"
  })
}

// Restarts the server on that map, and logs Ann and Bo in again.
fn restart_on(map: [u8]) {
  write_file("map.json", map)
  start([])
  for name in ["ann", "bo"] { _ = log_in_again(name) }
  discard_lines(["ann"])
}

test "a map can gain a tongue, but can't change the sounds of one that players know" {
  files = [
    ("map.json", samples.inn_json.bytes),
    ("renamed.json", samples.inn_json.replace("goblin", "orcish").bytes),
    ("changed.json", samples.inn_json.replace(`"sn"`, `"sk"`).bytes),
  ]
  scenarios.run(main, autostart: false, files: files, () => {
    for map in ["map.json", "renamed.json"] {
      server = start_command("--listen 127.0.0.1:8090 --map {map}")
      wait(1s)
      server.signal(:term)
      expect server.wait_for_exit(5s) == 0
    }

    since = checkpoint()
    expect start_command("--listen 127.0.0.1:8090 --map changed.json").wait_for_exit(5s) == 2
    expect since.was_logged("goblin")
  })
}

// ## Joining the conversation

test "words in brackets are understood by everyone, and teach nothing" {
  with_learners(() => {
    _ = send("ann", "say gold [means gold, so hide it]")
    expect receive("bo") == "HEAR Ann says in elvish: ciamomawen [means gold, so hide it]\n"
    expect send("bo", "sounds elvish") == first_sounds.replace("needs 3", "needs 2")

    expect send("bo", "say [Hide what?]") == "OK You say in elvish: [Hide what?]\n"
    expect receive("ann") == "HEAR Bo says in elvish: [Hide what?]\n"
    _ = receive("cy")
    expect send("cy", "sounds elvish") == first_sounds.replace("needs 3", "needs 2")
  })
}

test "a bracket that isn't closed is refused, except in common, where it's only punctuation" {
  with_learners(() => {
    expect send("bo", "say [") == Refusal.no_words.line()
    expect send("bo", "say where [oops") == Refusal.unclosed.line()
    expect send("bo", "say [where] is [it] is]") == unlearned("is")
    expect receive("ann") == ""

    _ = send("bo", "speak common\nsay ~romivan [oops")
    expect receive("ann") == "HEAR Bo says: ~romivan [oops\n"
  })
}

test "words in brackets fade, and count toward the pace, like any others" {
  with_server(() => {
    meet_elf()
    _ = send("bo", "go yard")
    babble = "whisper [{"a ".repeat(249)}a]"
    expect send("ann", babble).contains("OK ")
    expect is_faint(receive("bo"), "Someone whispers in elvish, from hall")
    for _ in 0..3 { expect send("ann", babble).starts_with("OK ") }
    expect send("ann", babble) == Refusal.too_fast.line()
  })
}

fn unheard(keys: Str, tongue: Str = "elvish") -> Text {
  "ERR unheard You haven't heard these sounds in {tongue}: {keys}\n"
}

test "a repeated sound is its word for those who know it, and its disguise for others" {
  with_learners(() => {
    question = "[What is] ~Ciamomawen?"
    expect send("bo", "say {question}") == "OK You say in elvish: {question}\n"
    expect receive("ann") == "HEAR Bo says in elvish: [What is] ~gold?\n"
    expect receive("cy") == "HEAR Bo says in elvish: [What is] ~ciamomawen?\n"
  })
}

test "repeating a sound teaches nobody, however often it's done" {
  with_learners(() => {
    for name in ["bo", "cy"] {
      expect send(name, "say [What is] ~Ciamomawen?\n".repeat(6)).count("OK You say") == 6
    }

    discard_lines(["bo"])
    for name in ["bo", "cy"] { expect send(name, "sounds elvish") == first_sounds }
  })
}

// Like `with_learners`, but Bo and Cy have gone on to learn "gold".
fn with_gold_learned(scene: fn()) {
  with_learners(() => {
    _ = send("ann", "say gold [means gold, so hide it]\nsay gold\nsay gold")
    expect receive("bo").ends_with("LEARN In elvish, ciamomawen means gold.\n")
    expect send("bo", "sounds elvish") == needs("romivan", 4) + needs("thafas", 4) + "OK\n"
    discard_lines(["cy"])
    scene()
  })
}

test "a remark with several faults is refused for the first kind, and nobody hears it" {
  with_gold_learned(() => {
    expect send("bo", "say Where is the gold, where? ~hide") == unlearned("where, is, the")
    expect send("bo", "say ~romivan ~Hide") == unheard("hide")
    expect send("bo", "say where [oops") == Refusal.unclosed.line()
    expect receive("ann") == "" and receive("cy") == ""
  })
}

test "a remark teaches its ordinary words, but not the sounds that it repeats beside them" {
  with_gold_learned(() => {
    join_as_dwarf("di")
    discard_lines(["ann", "cy"])
    _ = send("bo", "say gold ~romivan")
    expect receive("ann") == "HEAR Bo says in elvish: gold ~hide\n"
    expect receive("cy") == "HEAR Bo says in elvish: gold ~romivan\n"
    expect receive("di") == "HEAR Bo says in elvish: ciamomawen ~romivan\n"
    expect send("di", "sounds elvish") == needs("ciamomawen", 4) + "OK\n"
    expect send("di", "say ~romivan") == unheard("romivan")
  })
}

test "repeating a sound teaches nothing, even if the speaker knows its word" {
  with_gold_learned(() => {
    join_as_dwarf("di")
    _ = send("bo", "say gold")
    discard_lines(["ann", "di"])
    expect overheard("ann", "bo", "~CIAMOMAWEN") == "HEAR Bo says in elvish: ~gold\n"
    expect send("di", "sounds elvish")
      == "HEAR Bo says in elvish: ~ciamomawen\n" + needs("ciamomawen", 4) + "OK\n"
  })
}

test "a sound can't be repeated by a native, or in another tongue, or by its meaning" {
  with_learners(() => {
    expect send("ann", "say ~Thafas ~romivan ~thafas") == unheard("thafas, romivan")
    expect send("bo", "say ~gold") == unheard("gold")
    expect send("bo", "speak goblin\nsay ~romivan").ends_with(unheard("romivan", "goblin"))
    expect receive("cy") == ""
  })
}

test "a disguise that several words share stands for the one with most hearings" {
  buzz = `"tongues": [{"name": "buzz", "onsets": ["z"], "vowels": ["a"], "endings": [""]},`
  map = samples.inn_json.replace(`"tongues": [`, buzz).replace(`learn": 3`, `learn": 5`)
  with_server(map: map, () => {
    join("ann", native: "buzz")
    join("bo")
    _ = send("ann", "speak buzz\nsay dog\nsay cat")
    expect receive("bo") == "HEAR Ann says in buzz: zaza\n".repeat(2)
    _ = send("bo", "speak buzz\nsay ~zaza")
    expect receive("ann") == "HEAR Bo says in buzz: ~cat\n"

    _ = send("ann", "say dog")
    _ = send("bo", "say ~zaza")
    expect receive("ann") == "HEAR Bo says in buzz: ~dog\n"
    expect send("bo", "sounds buzz") == "SOUND In buzz, zaza needs 3 more.\nOK\n"
  })
}

test "learners who repeat a sound while it's being taught add nothing to each other's hearings" {
  with_learners(() => {
    lines = [("ann", "say hide"), ("bo", "say ~romivan"), ("cy", "say ~romivan")]
    _ = simulate(only: [], () => tasks.map(lines, ((name, line)) => send(name, "{line}\n{line}")))
    for name in ["bo", "cy"] {
      _ = receive(name)
      expect send(name, "sounds elvish")
        == first_sounds.replace("romivan needs 4", "romivan needs 2")
    }
  })
}

test "a repeated sound that's accepted is heard, even if its speaker is taken over and leaves" {
  with_learners(() => {
    _ = receive("phone")
    lines = [("bo", "say ~romivan"), ("phone", "login bo {password}\nquit")]
    since = checkpoint()
    replies = simulate(only: [], () => tasks.map(lines, ((name, line)) => send(name, line)))
    heard = receive("ann").count("HEAR Bo says in elvish: ~hide\n")
    expect heard <= 1 and (heard == 1 or not replies[0].contains("OK You say"))
    expect not since.was_logged("panic")
  })
}

// Has Ann say a word that's new to Bo, and returns how he would repeat it.
fn sound_of(word: Str) -> Text {
  "~{overheard("bo", "ann", word).trim_prefix("HEAR Ann says in elvish: ").trim()} "
}

test "the sound of a word of 500 bytes can be repeated four times in a remark, but not five" {
  with_learners(() => {
    expect overheard("bo", "ann", "a".repeat(500)) == "HEAR Ann says in elvish: vuimoniemier\n"
    sound = "~vuimoniemier "
    expect send("bo", "say {sound.repeat(4)}").starts_with("OK You say in elvish: ")
    discard_lines(["ann", "cy"])
    expect send("bo", "say {sound.repeat(5)}") == Refusal.too_long.line()
    expect receive("ann") == "" and receive("cy") == ""
    expect send("bo", "say {sound.repeat(5)}~zzz") == unheard("zzz")
  })
}

test "the words that a remark's sounds stand for may have 2,048 bytes, as `words` spells them" {
  with_learners(() => {
    // Each of these comes to 408 bytes, and five of those and two of "gold" make 2,048.
    long = sound_of(
      each("a".repeat(408), "E\u{301}".repeat(4) + "é".repeat(200), "\u{1d160}".repeat(34))
    )
    letter = sound_of("b")
    longest = "{long.repeat(5)}~ciamomawen ~ciamomawen [and these don't count]"
    expect send("bo", "say {longest}") == "OK You say in elvish: {longest}\n"
    for name in ["ann", "cy"] { expect receive(name).count("HEAR Bo says") == 1 }

    expect send("bo", "say {letter}{longest}") == Refusal.too_long.line()
    expect send("bo", "say {letter}{longest} ~zzz") == unheard("zzz")
    expect receive("ann") == "" and receive("cy") == ""
  })
}

test "sounds that stand for too much use none of the pace, and others count as one word each" {
  with_learners(() => {
    long = sound_of("a".repeat(500))
    filler = "[{"a ".repeat(195)}a]"
    for _ in 0..6 {
      expect send("bo", "say {long.repeat(5)}{filler}") == Refusal.too_long.line()
    }

    for _ in 0..5 {
      expect send("bo", "say {long.repeat(4)}{filler}").starts_with("OK ")
    }

    expect send("bo", "say {filler}") == Refusal.too_fast.line()
    expect send("bo", "say {long.repeat(5)}{filler}") == Refusal.too_long.line()
  })
}

test "a remark whose sounds stand for too much teaches none of its ordinary words" {
  with_learners(() => {
    long = sound_of("a".repeat(500))
    teach_bo(["gold"])
    join_as_dwarf("di")
    expect send("bo", "say gold {long.repeat(5)}").ends_with(Refusal.too_long.line())
    expect send("di", "sounds elvish") == "OK\n"
  })
}

test "help shows how to join the conversation" {
  with_server(() => {
    join("ann")
    expect send("ann", "help").contains(each("HELP sounds ", "~SOUND", "[TEXT]"))
  })
}

// ## Listening at a door

// Runs a scene on the supplied map, in which Ann, an elf, has shut herself in the temple. Bo and Cy
// are in the square, and Di is in the crypt.
fn with_temple_shut(scene: fn()) {
  with_server(map: harrowgate, () => {
    join("di", ["temple", "crypt"], native: "dwarvish")
    join("ann", ["temple"], native: "elvish")
    _ = send("ann", "close square")
    for name in ["bo", "cy"] { join(name, native: "dwarvish") }
    discard_lines(["ann", "bo", "cy", "di"])
    scene()
  })
}

fn listen(name: Str, room: Str) {
  expect send(name, "listen {room}").ends_with("OK You listen at the door to {room}.\n")
}

test "a player who listens at a closed door hears beyond it, and only their own room is told" {
  with_temple_shut(() => {
    expect overheard("bo", "ann", "Hide the gold!") == "" and receive("cy") == ""
    discard_lines(["di"])
    expect send("bo", "listen temple") == "OK You listen at the door to temple.\n"
    expect receive("cy") == "EVENT Bo listens at the door to temple.\n"
    expect receive("ann") == "" and receive("di") == ""
    expect overheard("bo", "ann", "Hide the gold!")
      == "HEAR Ann says, from temple: Hide the gold!\n"
    expect receive("cy") == ""
  })
}

// Like `with_temple_shut`, but Bo is listening at the door, and Ann is speaking elvish.
fn with_bo_listening(scene: fn()) {
  with_temple_shut(() => {
    listen("bo", "temple")
    _ = send("ann", "speak elvish")
    discard_lines(["cy"])
    scene()
  })
}

const gold_through_the_door = "HEAR Ann says in elvish, from temple: ciamomawen\n"

test "a remark from farther beyond the door still fades on its way" {
  with_bo_listening(() => {
    heard = overheard("bo", "di", "run").trim_prefix("HEAR Someone says, from temple: ")
    expect heard is "run\n" | "...\n"
    expect receive("cy") == ""
  })
}

test "a player learns from what they hear at a door, and others in the room don't" {
  with_bo_listening(() => {
    for _ in 0..4 {
      expect overheard("bo", "ann", "gold") == gold_through_the_door
    }

    plainly = "HEAR Ann says in elvish, from temple: gold\n"
    expect overheard("bo", "ann", "gold") == plainly + "LEARN In elvish, ciamomawen means gold.\n"
    expect overheard("bo", "ann", "gold") == plainly
    expect send("cy", "sounds elvish\nwords elvish") == "OK\nOK\n"
  })
}

test "a `listen` or a `go` that's refused tells nobody, and leaves the player listening" {
  with_bo_listening(() => {
    expect send("bo", "listen") == Refusal.usage.line()
    expect send("bo", "listen crypt") == Refusal.no_exit.line()
    expect send("bo", "listen lane") == Refusal.no_door.line()
    expect send("bo", "listen tavern") == Refusal.door_open.line()
    expect send("bo", "go temple") == Refusal.door_closed.line()
    expect receive("cy") == ""
    expect overheard("bo", "ann", "gold") == gold_through_the_door
  })
}

test "a listener's own remarks are still muffled, except for one who listens on the other side" {
  with_bo_listening(() => {
    expect overheard("ann", "bo", "hello") == ""
    listen("ann", "square")
    expect overheard("ann", "bo", "hello") == "HEAR Bo says, from square: hello\n"
    expect receive("di") == ""
  })
}

test "a second login goes on listening at a door, and the end of the visit stops that" {
  with_bo_listening(() => {
    _ = connect("phone", "login bo {password}")
    expect overheard("phone", "ann", "gold") == gold_through_the_door

    _ = send("phone", "quit")
    _ = log_in_again("bo")
    expect overheard("bo", "ann", "gold") == ""
  })
}

test "a player who has left the room, or seen the door open, has to listen at it again" {
  with_bo_listening(() => {
    (name, lines) = each(("ann", "open square\nclose square"), ("bo", "go lane\ngo square"))
    _ = send(name, lines)
    discard_lines(["bo"])
    expect overheard("bo", "ann", "gold") == ""

    listen("bo", "temple")
    expect overheard("bo", "ann", "gold") == gold_through_the_door
  })
}

const plot = "HEAR Ann says, from temple: plot\n"

test "listening again at the same door gives the same reply and event" {
  with_temple_shut(() => {
    expect send("bo", "listen temple\nLISTEN Temple")
      == "OK You listen at the door to temple.\n".repeat(2)
    expect receive("cy") == "EVENT Bo listens at the door to temple.\n".repeat(2)
    expect overheard("bo", "ann", "plot") == plot
  })
}

test "a player stops listening at one door by listening at another, but not when another moves" {
  with_temple_shut(() => {
    listen("bo", "temple")
    _ = send("bo", "close tavern\nopen tavern\nclose tavern\nclose temple\nlisten tavern lane")
    expect overheard("bo", "ann", "plot") == plot

    expect send("bo", "listen tavern") == "OK You listen at the door to tavern.\n"
    expect overheard("bo", "ann", "plot") == ""
    _ = send("cy", "open tavern")
    discard_lines(["bo"])
    expect overheard("bo", "ann", "plot") == ""
  })
}

test "opening a door from either side stops all who listen at it, who are told only that it opens" {
  with_temple_shut(() => {
    for (name, room) in [("ann", "square"), ("bo", "temple"), ("cy", "temple")] {
      listen(name, room)
    }

    discard_lines(["bo"])
    expect overheard("bo", "ann", "plot") == plot and receive("cy") == plot

    (opener, room, event) = each(("ann", "square", "The door to temple"), ("cy", "temple", "Cy"))
    _ = send(opener, "open {room}\nclose {room}")
    lines = receive("bo").lines()
    expect lines.size == 2 and lines.all(line => line.starts_with("EVENT {event} "))
    for (listener, speaker) in [("ann", "bo"), ("bo", "ann"), ("cy", "ann")] {
      discard_lines([listener])
      expect overheard(listener, speaker, "plot") == ""
    }
  })
}

test "a player who listens at a door still hears all else, once" {
  with_temple_shut(() => {
    listen("bo", "temple")
    expect overheard("bo", "cy", "hello") == "HEAR Cy says: hello\n"
    _ = send("cy", "go lane")
    _ = receive("bo")
    _ = send("cy", "shout hello")
    _ = send("ann", "shout hello")
    expect receive("bo")
      == "HEAR Cy shouts, from lane: hello\nHEAR Ann shouts, from temple: hello\n"
  })
}

test "however listening races with opening and closing, it only outlasts them if it came last" {
  with_temple_shut(() => {
    lines = [("bo", "listen temple"), ("cy", "listen temple"), ("ann", "open square\nclose square")]
    sent = simulate(only: [], () => tasks.map(lines, ((name, line)) => send(name, line)))

    // Each of the two sees the other's event in its place among the door's.
    for (name, other, seen) in [
      ("bo", "Bo", sent[1] + receive("cy")),
      ("cy", "Cy", sent[0] + receive("bo")),
    ] {
      (_, since_closed) = seen.cut_text("EVENT The door to temple closes.\n")
      came_last = (since_closed else panic("Ann closed it")).contains("EVENT {other} listens")
      discard_lines([name])
      expect overheard(name, "ann", "plot") == if came_last { plot } else { "" }
    }
  })
}

test "help shows how to listen at a door" {
  with_server(() => {
    join("ann")
    expect send("ann", "help").contains("HELP listen ROOM: ")
  })
}

// ## A slow disk

test "a remark goes to those who were listening at a door as it was spoken, however slow the disk is" {
  with_temple_shut(() => {
    _ = send("ann", "speak elvish")
    listen("bo", "temple")
    begin_slow_remark()
    _ = send("bo", "go lane")
    listen("cy", "temple")
    finish_slow_remark()

    expect receive("bo") == "HEAR Ann says in elvish, from temple: ciamomawen\n"
    expect send("cy", "sounds elvish") == "OK\n"
  })
}

// ## Against a model

type Step =
  | talk(Utterance)
  | chatter(Person, Voice)         // every term in their native tongue, which is never refused
  | echo(Person, Voice, Language)  // the sounds that they've heard, and that of gold
  | walk(Person, List<Place>)
  | use_door(Person)
  | put_ear_to_door(Person)
  | take_over(Person)
  | return_later(Person)
  | lose_power

type Steps = List<Step> where it.size <= 30

fn begin_new_visit(person: Person) { expect log_in_again(person.name).contains("ROOM hall: ") }

// Logs in on another connection and then on their own, so that their visit goes on.
fn take_over(person: Person) {
  for (first, second) in [(person.name, "phone"), ("phone", person.name)] {
    expect connect(second, "login {person.name} {password}").contains("OK Welcome")
    close(first)
  }
}

fn check_listening(edit expected: Model, person: Person) {
  for other in Person.all { _ = receive(other.name) }
  here = expected.place_of(person)
  beyond = if here is :hall { "cellar" } else { "hall" }
  reply = send(person.name, "listen {beyond}")
  expect reply == match here {
    :hall | :cellar if expected.is_door_closed => "OK You listen at the door to {beyond}.\n"
    :hall | :cellar => Refusal.door_open.line()
    :yard => Refusal.no_door.line()
    else => Refusal.no_exit.line()
  }

  is_accepted = reply.starts_with("OK")
  if is_accepted { expected.at_the_door.add(person) }
  for other in Person.all {
    sees = is_accepted and other != person and expected.place_of(other) == here
    expect receive(other.name)
      == if sees { "EVENT {person.title} listens at the door to {beyond}.\n" } else { "" }
  }
}

fn check_remark(edit expected: Model, said: Utterance) {
  for person in Person.all { _ = receive(person.name) }
  _ = send(said.speaker.name, "speak {said.language.name}")
  reply = send(said.speaker.name, "{said.voice.name} {said.typed()}")
  if expected.refusal(said) is some(refusal) {
    expect reply == refusal
    expect Person.all.all(person => receive(person.name) == "")
    return
  }

  expect reply.starts_with("OK You ") and reply.count("\n") == 1

  // A nearer listener hears all that a farther one does.
  var heard_farther = List<Term>()
  for listener in Person.all.sorted_by(person => expected.strength_for(said, person)) {
    sent = receive(listener.name)
    heard = model.terms_in(sent, said)
    expect heard_farther.all(term => heard.has(term))
    expect expected.strength_for(said, listener) < 100 or heard == said.terms
    expect sent == expected.hear(said, listener, heard)
    heard_farther = heard
  }
}

fn take_step(edit expected: Model, step: Step) {
  match step {
    :talk(said) => {
      terms = Set.of(said.terms + [Term.gold]).keys()
      check_remark(edit expected, Utterance { ..said, terms, manners: [:plainly; 3] })
      check_remark(edit expected, Utterance { ..said, terms })
    }
    :chatter(speaker, voice) => for _ in 0..2 {
      check_remark(edit expected, Utterance {
        speaker,
        voice,
        language: speaker.native,
        terms: Term.all,
      })
    }
    :echo(speaker, voice, language) => {
      terms = Term.all.filter(term => term is :gold or expected.has_heard(speaker, language, term))
      check_remark(edit expected, Utterance {
        speaker,
        voice,
        language,
        terms,
        manners: [:by_sound; 3],
      })
    }
    :walk(person, route) => for place in route.first_items(12) {
      can_walk = expected.can_walk(expected.place_of(person), place)
      expect send(person.name, "go {place.name}").ends_with("OK\n") == can_walk
      if can_walk {
        expected.places[Int(person)] = place
        expected.at_the_door.swap_remove(person)
      }
    }
    :use_door(person) => {
      here = expected.place_of(person)
      verb = if expected.is_door_closed { "open" } else { "close" }
      reply = send(person.name, "{verb} {if here is :hall { "cellar" } else { "hall" }}")
      expect reply.ends_with("OK\n") == (here is :hall | :cellar)
      if here is :hall | :cellar {
        expected.is_door_closed = not expected.is_door_closed
        if not expected.is_door_closed { expected.at_the_door = Set() }
      }
    }
    :put_ear_to_door(person) => check_listening(edit expected, person)
    :take_over(person) => take_over(person)
    :return_later(person) => {
      begin_new_visit(person)
      expected.places[Int(person)] = :hall
      expected.at_the_door.swap_remove(person)
    }
    :lose_power => {
      power_loss()
      start([])
      for person in Person.all { begin_new_visit(person) }
      (expected.places, expected.is_door_closed) = (Model.new().places, true)
      expected.at_the_door = Set()
    }
  }
}

test "every player is sent just what a plain model of the rules says" (steps: Steps) {
  with_server(() => {
    var expected = Model.new()
    for person in Person.all { join(person.name, native: person.native.name) }
    take_step(edit expected, :walk(:cy, [:yard]))
    take_step(edit expected, :walk(:di, [:yard, :cellar]))
    for step in steps {
      wait(10s)  // to keep within the players' pace
      take_step(edit expected, step)
    }

    for person in Person.all {
      _ = receive(person.name)
      for language in [Language.elvish, :goblin].filter(language => language != person.native) {
        learned = Term.all.filter(term => expected.knows(person, language, term))
        expect send(person.name, "words {language.name}")
          == learned.map(term => "WORD {model.gloss(language, term)}\n").join("") + "OK\n"
        expect send(person.name, "sounds {language.name}")
          == expected.sound_lines(person, language) + "OK\n"
      }
    }
  })
}
