// These tests run the real main on a simulated network, disk and clock.
import server/scenarios {
  checkpoint, close, connect_to, power_loss, send_sigterm, start, start_command, wait, write_file,
}
import ./model { Language, Model, Person, Place, Term, Utterance, Voice }
import ./refusal { Refusal }
import ./samples
import ./scenes/helpers {
  connect, discard_lines, join, log_in_again, password, receive, send, with_ann_and_bo,
}

with scenarios

// A simulated handshake sends nothing and reads no files, so test/nothing_goes_unencrypted.py has
// the real ones.
pub table Wire | options: Str {
  plain        | ""
  encrypted    | "--cert cert.pem --key key.pem"
}

pub const harrowgate: [u8] = embed "../maps/harrowgate.json"

pub fn with_server(wire: Wire = :plain, map: [u8] = samples.inn_json, scene: fn()) {
  options = "--listen 127.0.0.1:8090 --map map.json {wire.options}"
  scenarios.run(main, settings: options.words().list(), files: [("map.json", map)], scene)
}

// ## The map

test "a bad map stops the server, which says what's wrong" {
  map = samples.inn_json.replace(`"start": "hall"`, `"start": "moon"`)
  scenarios.run(main, autostart: false, files: [("map.json", map)], () => {
    since = checkpoint()
    server = start_command("--listen 127.0.0.1:8090 --map map.json")
    expect server.wait_for_exit(5s) == 2
    expect since.was_logged("moon")
  })
}

test "a second server can't use the same data folder, but can use another" {
  with_ann_and_bo(() => {
    options = "--listen 127.0.0.1:4000 --map map.json"
    expect start_command(options).wait_for_exit(1m) == 3
    expect send("bo", "look").ends_with("HERE Ann\nOK\n")

    other = start_command("{options} --data other")
    expect other.wait_for_exit(5s) is none
    connect_to("other bo", 4000)
    expect connect("other bo", "create bo dwarvish {password}").ends_with("OK Welcome, Bo.\n")
  })
}

// ## Walking about

test "players are told of a shutdown, which doesn't wait for them" {
  with_server(each(Wire.all), () => {
    join("ann")
    since = checkpoint()
    send_sigterm()
    expect since.exit_codes() == [0]
    expect checkpoint().at - since.at < 1_000
    expect receive("ann") == "BYE The server is shutting down.\n"
  })
}

// ## Tongues

test "a map can lose a tongue, and its words are still known when it comes back" {
  with_ann_and_bo(() => {
    _ = send("ann", "speak elvish\n" + "say gold\n".repeat(5))
    restart_on(harrowgate.replace("elvish", "orcish"))
    expect send("ann", "speak elvish") == Refusal.no_tongue.line()
    expect send("bo", "words elvish") == Refusal.no_tongue.line()

    restart_on(harrowgate)
    expect send("bo", "words elvish") == "WORD In elvish, ciamomawen means gold.\nOK\n"
    expect send("ann", "words elvish") == "OK You know every word of elvish.\n"
  })
}

// Restarts the server on that map, and logs Ann and Bo in again.
fn restart_on(map: [u8]) {
  write_file("map.json", map)
  start([])
  for name in ["ann", "bo"] { _ = log_in_again(name) }
  discard_lines(["ann"])
}

test "a map can gain a tongue, but can't change the sounds of one that players know" {
  files = [
    ("map.json", samples.inn_json.bytes),
    ("renamed.json", samples.inn_json.replace("goblin", "orcish").bytes),
    ("changed.json", samples.inn_json.replace(`"sn"`, `"sk"`).bytes),
  ]
  scenarios.run(main, autostart: false, files: files, () => {
    for map in ["map.json", "renamed.json"] {
      server = start_command("--listen 127.0.0.1:8090 --map {map}")
      wait(1s)
      server.signal(:term)
      expect server.wait_for_exit(5s) == 0
    }

    since = checkpoint()
    expect start_command("--listen 127.0.0.1:8090 --map changed.json").wait_for_exit(5s) == 2
    expect since.was_logged("goblin")
  })
}

// ## Against a model

type Step =
  | talk(Utterance)
  | chatter(Person, Voice)         // every term in their native tongue, which is never refused
  | echo(Person, Voice, Language)  // the sounds that they've heard, and that of gold
  | walk(Person, List<Place>)
  | use_door(Person)
  | put_ear_to_door(Person)
  | take_over(Person)
  | return_later(Person)
  | lose_power

type Steps = List<Step> where it.size <= 30

fn begin_new_visit(person: Person) { expect log_in_again(person.name).contains("ROOM hall: ") }

// Logs in on another connection and then on their own, so that their visit goes on.
fn take_over(person: Person) {
  for (first, second) in [(person.name, "phone"), ("phone", person.name)] {
    expect connect(second, "login {person.name} {password}").contains("OK Welcome")
    close(first)
  }
}

fn check_listening(edit expected: Model, person: Person) {
  for other in Person.all { _ = receive(other.name) }
  here = expected.place_of(person)
  beyond = if here is :hall { "cellar" } else { "hall" }
  reply = send(person.name, "listen {beyond}")
  expect reply == match here {
    :hall | :cellar if expected.is_door_closed => "OK You listen at the door to {beyond}.\n"
    :hall | :cellar => Refusal.door_open.line()
    :yard => Refusal.no_door.line()
    else => Refusal.no_exit.line()
  }

  is_accepted = reply.starts_with("OK")
  if is_accepted { expected.at_the_door.add(person) }
  for other in Person.all {
    sees = is_accepted and other != person and expected.place_of(other) == here
    expect receive(other.name)
      == if sees { "EVENT {person.title} listens at the door to {beyond}.\n" } else { "" }
  }
}

fn check_remark(edit expected: Model, said: Utterance) {
  for person in Person.all { _ = receive(person.name) }
  _ = send(said.speaker.name, "speak {said.language.name}")
  reply = send(said.speaker.name, "{said.voice.name} {said.typed()}")
  if expected.refusal(said) is some(refusal) {
    expect reply == refusal
    expect Person.all.all(person => receive(person.name) == "")
    return
  }

  expect reply.starts_with("OK You ") and reply.count("\n") == 1

  // A nearer listener hears all that a farther one does.
  var heard_farther = List<Term>()
  for listener in Person.all.sorted_by(person => expected.strength_for(said, person)) {
    sent = receive(listener.name)
    heard = model.terms_in(sent, said)
    expect heard_farther.all(term => heard.has(term))
    expect expected.strength_for(said, listener) < 100 or heard == said.terms
    expect sent == expected.hear(said, listener, heard)
    heard_farther = heard
  }
}

fn take_step(edit expected: Model, step: Step) {
  match step {
    :talk(said) => {
      terms = Set.of(said.terms + [Term.gold]).keys()
      check_remark(edit expected, Utterance { ..said, terms, manners: [:plainly; 3] })
      check_remark(edit expected, Utterance { ..said, terms })
    }
    :chatter(speaker, voice) => for _ in 0..2 {
      check_remark(edit expected, Utterance {
        speaker,
        voice,
        language: speaker.native,
        terms: Term.all,
      })
    }
    :echo(speaker, voice, language) => {
      terms = Term.all.filter(term => term is :gold or expected.has_heard(speaker, language, term))
      check_remark(edit expected, Utterance {
        speaker,
        voice,
        language,
        terms,
        manners: [:by_sound; 3],
      })
    }
    :walk(person, route) => for place in route.first_items(12) {
      can_walk = expected.can_walk(expected.place_of(person), place)
      expect send(person.name, "go {place.name}").ends_with("OK\n") == can_walk
      if can_walk {
        expected.places[Int(person)] = place
        expected.at_the_door.swap_remove(person)
      }
    }
    :use_door(person) => {
      here = expected.place_of(person)
      verb = if expected.is_door_closed { "open" } else { "close" }
      reply = send(person.name, "{verb} {if here is :hall { "cellar" } else { "hall" }}")
      expect reply.ends_with("OK\n") == (here is :hall | :cellar)
      if here is :hall | :cellar {
        expected.is_door_closed = not expected.is_door_closed
        if not expected.is_door_closed { expected.at_the_door = Set() }
      }
    }
    :put_ear_to_door(person) => check_listening(edit expected, person)
    :take_over(person) => take_over(person)
    :return_later(person) => {
      begin_new_visit(person)
      expected.places[Int(person)] = :hall
      expected.at_the_door.swap_remove(person)
    }
    :lose_power => {
      power_loss()
      start([])
      for person in Person.all { begin_new_visit(person) }
      (expected.places, expected.is_door_closed) = (Model.new().places, true)
      expected.at_the_door = Set()
    }
  }
}

test "every player is sent just what a plain model of the rules says" (steps: Steps) {
  with_server(() => {
    var expected = Model.new()
    for person in Person.all { join(person.name, native: person.native.name) }
    take_step(edit expected, :walk(:cy, [:yard]))
    take_step(edit expected, :walk(:di, [:yard, :cellar]))
    for step in steps {
      wait(10s)  // to keep within the players' pace
      take_step(edit expected, step)
    }

    for person in Person.all {
      _ = receive(person.name)
      for language in [Language.elvish, :goblin].filter(language => language != person.native) {
        learned = Term.all.filter(term => expected.knows(person, language, term))
        expect send(person.name, "words {language.name}")
          == learned.map(term => "WORD {model.gloss(language, term)}\n").join("") + "OK\n"
        expect send(person.name, "sounds {language.name}")
          == expected.sound_lines(person, language) + "OK\n"
      }
    }
  })
}
