// How sound travels through the rooms.
import graph
import ./world { is_exit_of, Exit, Passage, RoomIndex, World }

// At this strength or more, every word is heard. Below it, each word has that many chances in 100.
pub const clear_strength = 100

pub type Strength = Int where 1 <= it <= 1_000

// `strength` is how strong a remark is in the speaker's own room.
pub table Volume | strength: Strength | verb: Str {
  whisper        | 100                | "whispers"
  say            | 160                | "says"
  shout          | 280                | "shouts"
}

// How a sound gets to a room by the least muffled route. `from` is the room before it on that
// route, or none where the sound began.
pub data Arrival { strength: Strength, from: RoomIndex? }

// Returns how a sound that begins in `source` arrives in each room, or none for a room that it
// doesn't reach. `is_closed` has an entry for each passage.
pub fn spread(
  world: World,
  is_closed: [Bool],
  source: RoomIndex,
  strength: Strength,
) -> List<Arrival?> {
  require is_closed.size == world.passages.size, source < world.rooms.size

  claim result.size == world.rooms.size and strength_in(result, source) == strength

  // No passage, in either direction, is a better way into a room than the one that was found.
  claim has_no_shortcut(result, world.passages, is_closed)

  // So no route at all would carry it better.
  claim every route: List<Int> {
    if follow(world.passages, is_closed, source, route) is some((room, loss)) {
      strength_in(result, room) >= strength - loss
    }
  } by {
    no_route_is_better(result, world.passages, is_closed, source, route)
  }

  // A sound gets into any other room only from a neighbor, and pays that passage's whole loss.
  claim every room in 0..result.size {
    room == source or result[room] is none or any i, passage in world.passages {
      (passage.a == room or passage.b == room)
        and strength_in(result, room)
          == strength_in(result, other_end(passage, room)) - loss_of(passage, is_closed[i])
    }
  }

  // It's said to come from such a neighbor, and from nowhere in the room where it began.
  claim every room, found in result {
    if found is some(arrival) {
      if arrival.from is some(from) {
        room != source and is_last_step(result, world.passages, is_closed, from, room)
      } else {
        room == source
      }
    }
  }

  edges: List<(Int, Int)> = world.passages.map(passage => (Int(passage.a), Int(passage.b)))
  network = graph.Network.undirected(world.rooms.size, edges)
    else panic("a world's passages join its own rooms")
  losses = List.filled_by(edges.size, i => loss_through(world.passages[i], is_closed[i]))
  paths = network.shortest_paths([source], losses)
  arrivals = List.filled_by(world.rooms.size, room => arrival_in(paths, room, source, strength))
  prove every i, passage in world.passages {
    drop_across(arrivals, passage) <= loss_of(passage, is_closed[i])
  }

  // The passage that a sound comes through is the last edge of its shortest path.
  prove every room in 0..arrivals.size {
    if room != source and arrivals[room] is not none {
      paths.last_step(room) is some((from, i))
        and i < edges.size
        and (edges[i] == (Int(from), room) or edges[i] == (room, Int(from)))
        and paths.cost_spec(room) == paths.cost_spec(from) + losses[i]
        and paths.has_path(from)
    }
  }

  arrivals
}

// Returns how a sound reaches someone in `room` who is listening at the door of that exit. No best
// route leaves a room and comes back, so the door can only help as the last step of one.
pub fn overhear(world: World, arrivals: [Arrival?], room: RoomIndex, door: Exit) -> Arrival? {
  // It's said to come from beyond the door just when listening has made it stronger.
  claim result == arrivals[room]
    or (result is some(heard)
      and heard.from == door.to
      and heard.strength > strength_in(arrivals, room))
  claim (result?.strength else 0) == strength_at_door(arrivals, world.passages, room, door)

  beyond = arrivals[door.to] else return arrivals[room]
  strength = beyond.strength - world.passages[door.passage].loss
  if strength <= (arrivals[room]?.strength else 0) { return arrivals[room] }
  Arrival { strength, from: door.to }
}

fn loss_through(passage: Passage, is_closed: Bool) -> u32 {
  claim result == loss_of(passage, is_closed)

  u32(passage.loss + if is_closed { passage.door?.loss else 0 } else { 0 })
}

fn arrival_in(
  paths: graph.ShortestPaths,
  room: RoomIndex,
  source: RoomIndex,
  strength: Strength,
) -> Arrival? {
  if room == source { return Arrival { strength, from: none } }
  loss = try paths.cost(room)
  if loss >= strength { return none }
  Arrival { strength: strength - loss, from: paths.last_step(room).map(step => RoomIndex(step.0)) }
}

// ## Proofs

spec fn loss_of(passage: Passage, is_closed: Bool) -> Int {
  if is_closed and passage.door is some(door) { passage.loss + door.loss } else { passage.loss }
}

spec fn other_end(passage: Passage, room: Int) -> Int {
  if room == passage.a { passage.b } else { passage.a }
}

pub spec fn strength_in(arrivals: [Arrival?], room: Int) -> Int {
  if 0 <= room < arrivals.size and arrivals[room] is some(arrival) { arrival.strength } else { 0 }
}

spec fn strength_at_door(arrivals: [Arrival?], passages: [Passage], room: Int, door: Exit) -> Int {
  loss = passages.get(door.passage)?.loss else 0
  max(strength_in(arrivals, room), strength_in(arrivals, door.to) - loss)
}

spec fn drop_across(arrivals: [Arrival?], passage: Passage) -> Int {
  (in_a, in_b) = (strength_in(arrivals, passage.a), strength_in(arrivals, passage.b))
  max(in_a - in_b, in_b - in_a)
}

spec fn has_no_shortcut(arrivals: [Arrival?], passages: [Passage], is_closed: [Bool]) -> Bool {
  is_closed.size == passages.size and every i, passage in passages {
    drop_across(arrivals, passage) <= loss_of(passage, is_closed[i])
  }
}

// Whether a passage joins the two rooms, and the sound in `to` is just what's left after it.
spec fn is_last_step(
  arrivals: [Arrival?],
  passages: [Passage],
  is_closed: [Bool],
  from: Int,
  to: Int,
) -> Bool {
  is_closed.size == passages.size and any i, passage in passages {
    ((passage.a == from and passage.b == to) or (passage.b == from and passage.a == to))
      and strength_in(arrivals, to) == strength_in(arrivals, from) - loss_of(passage, is_closed[i])
  }
}

// A route is a list of passages, each of which leads on from where the one before it ended.
// Returns the room where it ends and its total loss, or none if it's not a route.
pub spec fn follow(
  passages: [Passage],
  is_closed: [Bool],
  source: Int,
  route: [Int],
) -> (Int, Int)? {
  last = route.last() else return (source, 0)
  (room, loss) = try follow(passages, is_closed, source, route[..route.size - 1])
  if not (0 <= last < passages.size and last < is_closed.size) { return none }
  if room != passages[last].a and room != passages[last].b { return none }
  (other_end(passages[last], room), loss + loss_of(passages[last], is_closed[last]))
}

proof fn no_route_is_better(
  arrivals: [Arrival?],
  passages: [Passage],
  is_closed: [Bool],
  source: Int,
  route: [Int],
) {
  require has_no_shortcut(arrivals, passages, is_closed)

  claim if follow(passages, is_closed, source, route) is some((room, loss)) {
    strength_in(arrivals, room) >= strength_in(arrivals, source) - loss
  }

  if not route.is_empty() {
    no_route_is_better(arrivals, passages, is_closed, source, route[..route.size - 1])
  }
}

// One who listens at a door hears every sound just as well as if that door alone had been opened.
pub proof fn listening_is_as_if_open(
  world: World,
  is_closed: [Bool],
  opened: [Bool],
  source: RoomIndex,
  strength: Strength,
  room: RoomIndex,
  door: Exit,
) {
  require is_closed.size == world.passages.size, source < world.rooms.size
  require is_exit_of(world.passages, room, door), opens_just(is_closed, opened, door.passage)

  claim if spread(world, is_closed, source, strength) returns shut
      and spread(world, opened, source, strength) returns open {
    (overhear(world, shut, room, door)?.strength else 0) == strength_in(open, room)
  }

  if spread(world, is_closed, source, strength) returns shut
      and spread(world, opened, source, strength) returns open {
    passages = world.passages
    opening_muffles_nothing(shut, open, passages, is_closed, opened, source, door, room)
    opening_muffles_nothing(shut, open, passages, is_closed, opened, source, door, door.to)
    opening_beats_no_listener(shut, open, passages, is_closed, opened, source, room, door, room)
    prove strength_at_door(shut, passages, room, door) == strength_in(open, room)
  }
}

spec fn opens_just(is_closed: [Bool], opened: [Bool], passage: Int) -> Bool {
  opened.size == is_closed.size
    and every i in 0..opened.size { opened[i] == (is_closed[i] and i != passage) }
}

// Whether the sound in each room but the source has come from the room that it's said to.
spec fn is_traced(
  arrivals: [Arrival?],
  passages: [Passage],
  is_closed: [Bool],
  source: Int,
) -> Bool {
  every room, found in arrivals {
    if found is some(arrival) and room != source {
      arrival.from is some(from) and is_last_step(arrivals, passages, is_closed, from, room)
    }
  }
}

proof fn opening_muffles_nothing(
  shut: [Arrival?],
  open: [Arrival?],
  passages: [Passage],
  is_closed: [Bool],
  opened: [Bool],
  source: Int,
  door: Exit,
  at: Int,
) {
  require opens_just(is_closed, opened, door.passage)
  require strength_in(shut, source) == strength_in(open, source)
  require is_traced(shut, passages, is_closed, source), has_no_shortcut(open, passages, opened)
  decreases 1_000 - strength_in(shut, at)

  claim strength_in(shut, at) <= strength_in(open, at)

  if at != source and 0 <= at < shut.size and shut[at]?.from is some(from) {
    opening_muffles_nothing(shut, open, passages, is_closed, opened, source, door, from)
  }
}

// Wherever opening the door makes a sound stronger, it has passed one who is listening there.
proof fn opening_beats_no_listener(
  shut: [Arrival?],
  open: [Arrival?],
  passages: [Passage],
  is_closed: [Bool],
  opened: [Bool],
  source: Int,
  room: Int,
  door: Exit,
  at: Int,
) {
  require is_exit_of(passages, room, door), opens_just(is_closed, opened, door.passage)
  require strength_in(shut, source) == strength_in(open, source)
  require is_traced(open, passages, opened, source), has_no_shortcut(shut, passages, is_closed)
  decreases 1_000 - strength_in(open, at)

  claim strength_in(open, at)
    <= max(strength_in(shut, at), strength_at_door(shut, passages, room, door))

  if at != source and 0 <= at < open.size and open[at]?.from is some(from) {
    opening_beats_no_listener(shut, open, passages, is_closed, opened, source, room, door, from)
  }
}
