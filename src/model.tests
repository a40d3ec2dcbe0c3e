// A slow, plain version of the rules in SPEC.md and NOTES.md, for the map in samples.tests. It
// shares no code with the server, which scenes/against_model.tests compares with it.

pub table Person | title: Str | native: Language {
  ann            | "Ann"      | :elvish
  bo             | "Bo"       | :common
  cy             | "Cy"       | :goblin
  di             | "Di"       | :elvish
}

pub type Language = elvish | goblin | common
pub type Place = hall | cellar | yard | road | bridge | mill | moor

pub table Voice | strength: Int {
  say           | 160
  whisper       | 100
  shout         | 280
}

// The disguises were worked out by a separate program.
pub table Term | elvish: Str | goblin: Str {
  gold         | "limimo"    | "snisnusnax"
  hide         | "raemithal" | "zigrusnax"
  the          | "thenan"    | "kuzat"
}

pub table Manner | before: Str | after: Str {
  plainly        | ""          | ""
  by_sound       | "~"         | ""
  in_common      | "["         | "]"
}

pub data Utterance {
  speaker: Person,
  voice: Voice,
  language: Language,
  terms: List<Term>,
  manners: [Manner; 3] = [:plainly; 3],  // for each Term
}

fn Utterance.manner_of(self, term: Term) -> Manner { @manners[Int(term)] }

fn Utterance.marked(self, term: Term, spelling: Str) -> Text {
  "{@manner_of(term).before}{spelling}{@manner_of(term).after}"
}

// What the speaker types.
pub fn Utterance.typed(self) -> Text {
  @terms
    .map(term => {
      is_sound = @language is not :common and @manner_of(term) is :by_sound
      @marked(term, if is_sound { disguise(@language, term) } else { term.name })
    })
    .join(" ")
}

pub type Model {
  pub places: List<Place> = List.filled(Person.all.size, Place.hall),  // for each Person
  pub is_door_closed: Bool = true,
  pub at_the_door: Set<Person> = Set(),  // those who are listening at it
  hearings: Map<(Person, Language, Term), Int> = Map(),
}

pub fn Model.new() -> Model { Model {} }

pub fn Model.place_of(self, person: Person) -> Place { @places[Int(person)] }

// Returns none if no passage joins the two.
fn Model.loss(self, a: Place, b: Place) -> Int? {
  match if Int(a) < Int(b) { (a, b) } else { (b, a) } {
    (:hall, :cellar) => if @is_door_closed { 130 } else { 60 }
    (:cellar, :yard) => 90
    (:hall, :yard) | (:yard, :road) | (:road, :bridge) | (:bridge, :mill) | (:mill, :moor) => 60
    else => none
  }
}

pub fn Model.can_walk(self, from: Place, to: Place) -> Bool {
  is_through_door = (from, to) is (:hall, :cellar) | (:cellar, :hall)
  @loss(from, to) is not none and not (is_through_door and @is_door_closed)
}

// Tries every route on from the last of `visited`. Returns the most strength that's left at the
// goal, and the place before the goal on that route.
fn Model.best_route(self, visited: [Place], strength: Int, goal: Place) -> (Int, Place?) {
  here = visited[visited.size - 1]
  if here == goal { return (strength, visited.get(visited.size - 2)) }

  var best: (Int, Place?) = (0, none)
  for next in Place.all {
    if visited.has(next) { continue }
    loss = @loss(here, next) else continue
    found = @best_route(visited + [next], strength - loss, goal)
    if found.0 > best.0 { best = found }
  }

  best
}

fn Model.arrival(self, said: Utterance, listener: Person) -> (Int, Place?) {
  if listener == said.speaker { return (0, none) }
  as_heard = Model { ..self, is_door_closed: @is_door_closed and not @at_the_door.has(listener) }
  as_heard.best_route([@place_of(said.speaker)], said.voice.strength, @place_of(listener))
}

pub fn Model.strength_for(self, said: Utterance, listener: Person) -> Int {
  @arrival(said, listener).0
}

pub fn Model.knows(self, person: Person, language: Language, term: Term) -> Bool {
  language is :common
    or language == person.native
    or (@hearings.get((person, language, term)) else 0) >= 3
}

pub fn Model.has_heard(self, person: Person, language: Language, term: Term) -> Bool {
  @hearings.has((person, language, term))
}

// Returns none if the remark is accepted.
pub fn Model.refusal(self, said: Utterance) -> Text? {
  if said.language is :common { return none }
  unknown = said.terms.filter(
    term => said.manner_of(term) is :plainly and not @knows(said.speaker, said.language, term)
  )
  if not unknown.is_empty() {
    list = unknown.map(term => term.name).join(", ")
    return "ERR unlearned You don't know these words in {said.language.name}: {list}\n"
  }

  unheard = said.terms.filter(
    term => said.manner_of(term) is :by_sound and not @has_heard(said.speaker, said.language, term)
  )
  if unheard.is_empty() { return none }
  list = unheard.map(term => disguise(said.language, term)).join(", ")
  "ERR unheard You haven't heard these sounds in {said.language.name}: {list}\n"
}

pub fn Model.sound_lines(self, person: Person, language: Language) -> Text {
  var lines = List<Text>()
  for term in Term.all {
    times = @hearings.get((person, language, term)) else continue
    if times < 3 {
      lines.push("SOUND In {language.name}, {disguise(language, term)} needs {3 - times} more.\n")
    }
  }

  lines.sorted().join("")
}

pub fn gloss(language: Language, term: Term) -> Text {
  "In {language.name}, {disguise(language, term)} means {term.name}."
}

fn disguise(language: Language, term: Term) -> Str {
  if language is :elvish { term.elvish } else { term.goblin }
}

// Has the listener hear just those terms of the remark, and returns all that they should be sent.
pub fn Model.hear(edit self, said: Utterance, listener: Person, heard: [Term]) -> Text {
  (strength, from) = @arrival(said, listener)
  if strength == 0 { return "" }

  var shown = List<Text>(), lessons = ""
  for term in said.terms {
    if not heard.has(term) {
      if shown.last() != "..." { shown.push("...") }
    } else if said.manner_of(term) is :in_common or @knows(listener, said.language, term) {
      shown.push(said.marked(term, term.name))
    } else if said.manner_of(term) is :by_sound {
      shown.push(said.marked(term, disguise(said.language, term)))
    } else {
      @hearings.increment((listener, said.language, term))
      is_learned = @knows(listener, said.language, term)
      shown.push(if is_learned { term.name } else { disguise(said.language, term) })
      if is_learned { lessons.add("LEARN {gloss(said.language, term)}\n") }
    }
  }

  who = if strength >= 100 { said.speaker.title } else { "Someone" }
  tongue = if said.language is :common { "" } else { " in {said.language.name}" }
  direction = if from is some(place) { ", from {place.name}" } else { "" }
  "HEAR {who} {said.voice.name}s{tongue}{direction}: {shown.join(" ")}\n{lessons}"
}

const marks = ascii_set("~[]")

// Which terms get through is a matter of chance, so this reads them from what a listener was sent.
pub fn terms_in(sent: Str, said: Utterance) -> List<Term> {
  spellings = sent.cut('\n').0.words().map(word => word.trim_chars(marks))
  said.terms.filter(
    term => spellings.has(term.name) or spellings.has(disguise(said.language, term))
  )
}
