// The map that the operator supplies. It doesn't change while the server runs.
import json { Json }
import ./names { Id }
import ./tongues { Tongue }

// How much strength a sound loses.
pub type Loss = Int where 1 <= it <= 1_000

// A number of remarks in which a word was heard.
pub type Hearings = Int where 1 <= it <= 1_000

// Text that's sent to players as part of one line.
pub type Prose = Text where is_prose(it), "must be 1 to 2,000 bytes, with no control characters"

fn is_prose(text: Str) -> Bool {
  1 <= text.size <= 2_000 and not text.char_list().any(char => char.is_unsafe_to_print())
}

// ## The file

pub data MapFile is Json {
  start: Id,
  rooms: List<Room>,
  passages: List<PassageEntry> = [],
  tongues: List<Tongue> = [],
  hearings_to_learn: Hearings = 5,
}

pub data Room { id: Id, name: Prose, description: Prose }
pub data PassageEntry { between: (Id, Id), loss: Loss = 60, door: Door? = none }

// While a door is closed, its loss is added to its passage's.
pub data Door { closed: Bool = false, loss: Loss = 70 }

pub type BadMap =
  | no_such_room(Id)
  | repeated_room(Id)
  | passage_to_itself(Id)
  | repeated_passage(Id, Id)
  | repeated_tongue(Id)

pub BadMap is Shown {
  fn text(self) -> LogLine {
    match self {
      :no_such_room(id) => "there's no room called {id}"
      :repeated_room(id) => "two rooms are called {id}"
      :passage_to_itself(id) => "a passage leads from {id} to itself"
      :repeated_passage(a, b) => "there are two passages between {a} and {b}"
      :repeated_tongue(name) => "there's already a tongue called {name}"
    }
  }
}

// ## The world

// Positions in a World's `rooms` and `passages`.
pub type RoomIndex = Size
pub type PassageIndex = Size

// A passage can be used in both directions, by people and by sound.
pub data Passage { a: RoomIndex, b: RoomIndex, loss: Loss, door: Door? }

pub type World {
  pub readonly start: RoomIndex,
  pub readonly rooms: List<Room>,
  pub readonly passages: List<Passage>,
  pub readonly tongues: Map<Text, Tongue>,  // by name
  pub readonly hearings_to_learn: Hearings,
}
  claim every name, tongue in @tongues { tongue.name == name and name != tongues.common }

pub fn World.from_map(map: MapFile) -> World {
  var indexes = Map<Id, RoomIndex>()
  for index, room in map.rooms {
    if indexes.has(room.id) { fail BadMap.repeated_room(room.id) }
    indexes[room.id] = index
  }

  var passages = List<Passage>(), joined = Set<(RoomIndex, RoomIndex)>()
  for entry in map.passages {
    (first, second) = entry.between
    (a, b) = (index_of(indexes, first), index_of(indexes, second))
    if a == b { fail BadMap.passage_to_itself(first) }

    // Players name a passage by where it leads, so they couldn't tell two of them apart.
    if not joined.add((min(a, b), max(a, b))) { fail BadMap.repeated_passage(first, second) }
    passages.push(Passage { a, b, loss: entry.loss, door: entry.door })
  }

  var by_name = Map<Text, Tongue>()
  for tongue in map.tongues {
    if tongue.name == tongues.common or by_name.has(tongue.name) {
      fail BadMap.repeated_tongue(tongue.name)
    }

    by_name[tongue.name] = tongue
  }

  World {
    start: index_of(indexes, map.start),
    rooms: map.rooms,
    passages,
    tongues: by_name,
    hearings_to_learn: map.hearings_to_learn,
  }
}

fn index_of(indexes: Map<Id, RoomIndex>, id: Id) -> RoomIndex {
  indexes.get(id) else fail BadMap.no_such_room(id)
}

pub data Exit { to: RoomIndex, passage: PassageIndex }

pub fn World.exits(self, room: RoomIndex) -> List<Exit> {
  claim every exit in result { is_exit_of(@passages, room, exit) }

  var exits = List<Exit>()
  for index, passage in @passages {
    if passage.a == room { exits.push(Exit { to: passage.b, passage: index }) }
    if passage.b == room { exits.push(Exit { to: passage.a, passage: index }) }
  }

  exits
}

pub fn World.find_exit(self, room: RoomIndex, destination: Str) -> Exit? {
  claim if result is some(exit) {
    is_exit_of(@passages, room, exit) and @rooms[exit.to].id == destination
  }

  @exits(room).first_where(exit => @rooms[exit.to].id == destination)
}

pub fn World.has_tongue(self, name: Str) -> Bool { name == tongues.common or @tongues.has(name) }

pub fn World.tongues_line(self) -> Text {
  names = @tongues.keys().map(name => ", {name}")
  "TONGUES {tongues.common}{names.join("")}\n"
}

pub fn Room.line(self) -> Text { "ROOM {@id}: {@name}. {@description}\n" }

// ## Terms for claims

// Whether the exit's passage joins that room to the one that the exit leads to.
pub spec fn is_exit_of(passages: [Passage], room: Int, exit: Exit) -> Bool {
  passages.get(exit.passage) is some(passage)
    and ((passage.a == room and passage.b == exit.to)
      or (passage.b == room and passage.a == exit.to))
}
