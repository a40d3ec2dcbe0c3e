// Compares generated sessions with the plain model in src/model.tests.
import server/listener
import server/scenarios { close, power_loss, start, wait }
import ../main { with_server }
import ../model { Language, Model, Person, Place, Term, Utterance, Voice }
import ../refusal { Refusal }
import ./helpers { connect, join, log_in_again, password, receive, send }

with scenarios

type Step =
  | talk(Utterance)
  | chatter(Person, Voice)         // every term in their native tongue, which is never refused
  | echo(Person, Voice, Language)  // the sounds that they've heard, and that of gold
  | walk(Person, List<Place>)
  | use_door(Person)
  | put_ear_to_door(Person)
  | take_over(Person)
  | return_later(Person)
  | lose_power

type Steps = List<Step> where it.size <= 30

fn begin_new_visit(person: Person) { expect log_in_again(person.name).contains("ROOM hall: ") }

// Logs in on another connection and then on their own, so that their visit goes on.
fn take_over(person: Person) {
  for (first, second) in [(person.name, "phone"), ("phone", person.name)] {
    expect connect(second, "login {person.name} {password}").contains("OK Welcome")
    close(first)
  }
}

fn check_listening(edit expected: Model, person: Person) {
  for other in Person.all { _ = receive(other.name) }
  here = expected.place_of(person)
  beyond = if here is :hall { "cellar" } else { "hall" }
  reply = send(person.name, "listen {beyond}")
  expect reply == match here {
    :hall | :cellar if expected.is_door_closed => "OK You listen at the door to {beyond}.\n"
    :hall | :cellar => Refusal.door_open.line()
    :yard => Refusal.no_door.line()
    else => Refusal.no_exit.line()
  }

  is_accepted = reply.starts_with("OK")
  if is_accepted { expected.at_the_door.add(person) }
  for other in Person.all {
    sees = is_accepted and other != person and expected.place_of(other) == here
    expect receive(other.name)
      == if sees { "EVENT {person.title} listens at the door to {beyond}.\n" } else { "" }
  }
}

fn check_remark(edit expected: Model, said: Utterance) {
  for person in Person.all { _ = receive(person.name) }
  _ = send(said.speaker.name, "speak {said.language.name}")
  reply = send(said.speaker.name, "{said.voice.name} {said.typed()}")
  if expected.refusal(said) is some(refusal) {
    expect reply == refusal
    expect Person.all.all(person => receive(person.name) == "")
    return
  }

  expect reply.starts_with("OK You ") and reply.count("\n") == 1

  // A nearer listener hears all that a farther one does.
  var heard_farther = List<Term>()
  for listener in Person.all.sorted_by(person => expected.strength_for(said, person)) {
    sent = receive(listener.name)
    heard = model.terms_in(sent, said)
    expect heard_farther.all(term => heard.has(term))
    expect expected.strength_for(said, listener) < 100 or heard == said.terms
    expect sent == expected.hear(said, listener, heard)
    heard_farther = heard
  }
}

fn take_step(edit expected: Model, step: Step) {
  match step {
    :talk(said) => {
      terms = Set.of(said.terms + [Term.gold]).keys()
      check_remark(edit expected, Utterance { ..said, terms, manners: [:plainly; 3] })
      check_remark(edit expected, Utterance { ..said, terms })
    }
    :chatter(speaker, voice) => for _ in 0..2 {
      check_remark(edit expected, Utterance {
        speaker,
        voice,
        language: speaker.native,
        terms: Term.all,
      })
    }
    :echo(speaker, voice, language) => {
      terms = Term.all.filter(term => term is :gold or expected.has_heard(speaker, language, term))
      check_remark(edit expected, Utterance {
        speaker,
        voice,
        language,
        terms,
        manners: [:by_sound; 3],
      })
    }
    :walk(person, route) => for place in route.first_items(12) {
      can_walk = expected.can_walk(expected.place_of(person), place)
      expect send(person.name, "go {place.name}").ends_with("OK\n") == can_walk
      if can_walk {
        expected.places[Int(person)] = place
        expected.at_the_door.swap_remove(person)
      }
    }
    :use_door(person) => {
      here = expected.place_of(person)
      verb = if expected.is_door_closed { "open" } else { "close" }
      reply = send(person.name, "{verb} {if here is :hall { "cellar" } else { "hall" }}")
      expect reply.ends_with("OK\n") == (here is :hall | :cellar)
      if here is :hall | :cellar {
        expected.is_door_closed = not expected.is_door_closed
        if not expected.is_door_closed { expected.at_the_door = Set() }
      }
    }
    :put_ear_to_door(person) => check_listening(edit expected, person)
    :take_over(person) => take_over(person)
    :return_later(person) => {
      begin_new_visit(person)
      expected.places[Int(person)] = :hall
      expected.at_the_door.swap_remove(person)
    }
    :lose_power => {
      power_loss()
      start([])
      for person in Person.all { begin_new_visit(person) }
      (expected.places, expected.is_door_closed) = (Model.new().places, true)
      expected.at_the_door = Set()
    }
  }
}

test "every player is sent just what a plain model of the rules says" (steps: Steps) {
  with_server(() => {
    var expected = Model.new()
    for person in Person.all { join(person.name, native: person.native.name) }
    take_step(edit expected, :walk(:cy, [:yard]))
    take_step(edit expected, :walk(:di, [:yard, :cellar]))
    for step in steps {
      wait(10s)  // to keep within the players' pace
      take_step(edit expected, step)
    }

    for person in Person.all {
      _ = receive(person.name)
      for language in [Language.elvish, :goblin].filter(language => language != person.native) {
        learned = Term.all.filter(term => expected.knows(person, language, term))
        expect send(person.name, "words {language.name}")
          == learned.map(term => "WORD {model.gloss(language, term)}\n").join("") + "OK\n"
        expect send(person.name, "sounds {language.name}")
          == expected.sound_lines(person, language) + "OK\n"
      }
    }
  })
}
