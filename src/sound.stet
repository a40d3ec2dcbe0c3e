// How sound travels through the rooms.
import graph
import ./world { Exit, Passage, RoomIndex, World }

// At this strength or more, every word is heard. Below it, each word has that many chances in 100.
pub const clear_strength = 100

pub type Strength = Int where 1 <= it <= 1_000

// `strength` is how strong a remark is in the speaker's own room.
pub table Volume | strength: Strength | verb: Str {
  whisper        | 100                | "whispers"
  say            | 160                | "says"
  shout          | 280                | "shouts"
}

// How a sound gets to a room by the least muffled route. `from` is the room before it on that
// route, or none where the sound began.
pub data Arrival { strength: Strength, from: RoomIndex? }

// Returns how a sound that begins in `source` arrives in each room, or none for a room that it
// doesn't reach. `is_closed` has an entry for each passage.
pub fn spread(
  world: World,
  is_closed: [Bool],
  source: RoomIndex,
  strength: Strength,
) -> List<Arrival?> {
  require is_closed.size == world.passages.size, source < world.rooms.size

  claim result.size == world.rooms.size and strength_in(result, source) == strength

  // No passage, in either direction, is a better way into a room than the one that was found.
  claim has_no_shortcut(result, world.passages, is_closed)

  // So no route at all would carry it better.
  claim every route: List<Int> {
    if follow(world.passages, is_closed, source, route) is some((room, loss)) {
      strength_in(result, room) >= strength - loss
    }
  } by {
    no_route_is_better(result, world.passages, is_closed, source, route)
  }

  // A sound gets into any other room only from a neighbor, and pays that passage's whole loss.
  claim every room in 0..result.size {
    room == source or result[room] is none or any i, passage in world.passages {
      (passage.a == room or passage.b == room)
        and strength_in(result, room)
          == strength_in(result, other_end(passage, room)) - loss_of(passage, is_closed[i])
    }
  }

  // It's said to come from such a neighbor, and from nowhere in the room where it began.
  claim every room, found in result {
    if found is some(arrival) {
      if arrival.from is some(from) {
        room != source and is_last_step(result, world.passages, is_closed, from, room)
      } else {
        room == source
      }
    }
  }

  edges: List<(Int, Int)> = world.passages.map(passage => (Int(passage.a), Int(passage.b)))
  network = graph.Network.undirected(world.rooms.size, edges)
    else panic("a world's passages join its own rooms")
  losses = List.filled_by(edges.size, i => loss_through(world.passages[i], is_closed[i]))
  paths = network.shortest_paths([source], losses)
  arrivals = List.filled_by(world.rooms.size, room => arrival_in(paths, room, source, strength))
  prove every i, passage in world.passages {
    drop_across(arrivals, passage) <= loss_of(passage, is_closed[i])
  }

  // The passage that a sound comes through is the last edge of its shortest path.
  prove every room in 0..arrivals.size {
    if room != source and arrivals[room] is not none {
      paths.last_step(room) is some((from, i))
        and i < edges.size
        and (edges[i] == (Int(from), room) or edges[i] == (room, Int(from)))
        and paths.cost_spec(room) == paths.cost_spec(from) + losses[i]
        and paths.has_path(from)
    }
  }

  arrivals
}

// Returns how a sound reaches someone in `room` who is listening at the door of that exit. No best
// route leaves a room and comes back, so the door can only help as the last step of one.
pub fn overhear(world: World, arrivals: [Arrival?], room: RoomIndex, door: Exit) -> Arrival? {
  beyond = arrivals[door.to] else return arrivals[room]
  strength = beyond.strength - world.passages[door.passage].loss
  if strength <= (arrivals[room]?.strength else 0) { return arrivals[room] }
  Arrival { strength, from: door.to }
}

fn loss_through(passage: Passage, is_closed: Bool) -> u32 {
  claim result == loss_of(passage, is_closed)

  u32(passage.loss + if is_closed { passage.door?.loss else 0 } else { 0 })
}

fn arrival_in(
  paths: graph.ShortestPaths,
  room: RoomIndex,
  source: RoomIndex,
  strength: Strength,
) -> Arrival? {
  if room == source { return Arrival { strength, from: none } }
  loss = try paths.cost(room)
  if loss >= strength { return none }
  Arrival { strength: strength - loss, from: paths.last_step(room).map(step => RoomIndex(step.0)) }
}

// ## Proofs

spec fn loss_of(passage: Passage, is_closed: Bool) -> Int {
  if is_closed and passage.door is some(door) { passage.loss + door.loss } else { passage.loss }
}

spec fn other_end(passage: Passage, room: Int) -> Int {
  if room == passage.a { passage.b } else { passage.a }
}

pub spec fn strength_in(arrivals: [Arrival?], room: Int) -> Int {
  if 0 <= room < arrivals.size and arrivals[room] is some(arrival) { arrival.strength } else { 0 }
}

spec fn drop_across(arrivals: [Arrival?], passage: Passage) -> Int {
  (in_a, in_b) = (strength_in(arrivals, passage.a), strength_in(arrivals, passage.b))
  max(in_a - in_b, in_b - in_a)
}

spec fn has_no_shortcut(arrivals: [Arrival?], passages: [Passage], is_closed: [Bool]) -> Bool {
  is_closed.size == passages.size and every i, passage in passages {
    drop_across(arrivals, passage) <= loss_of(passage, is_closed[i])
  }
}

// Whether a passage joins the two rooms, and the sound in `to` is just what's left after it.
spec fn is_last_step(
  arrivals: [Arrival?],
  passages: [Passage],
  is_closed: [Bool],
  from: Int,
  to: Int,
) -> Bool {
  is_closed.size == passages.size and any i, passage in passages {
    ((passage.a == from and passage.b == to) or (passage.b == from and passage.a == to))
      and strength_in(arrivals, to) == strength_in(arrivals, from) - loss_of(passage, is_closed[i])
  }
}

// A route is a list of passages, each of which leads on from where the one before it ended.
// Returns the room where it ends and its total loss, or none if it's not a route.
pub spec fn follow(
  passages: [Passage],
  is_closed: [Bool],
  source: Int,
  route: [Int],
) -> (Int, Int)? {
  last = route.last() else return (source, 0)
  (room, loss) = try follow(passages, is_closed, source, route[..route.size - 1])
  if not (0 <= last < passages.size and last < is_closed.size) { return none }
  if room != passages[last].a and room != passages[last].b { return none }
  (other_end(passages[last], room), loss + loss_of(passages[last], is_closed[last]))
}

proof fn no_route_is_better(
  arrivals: [Arrival?],
  passages: [Passage],
  is_closed: [Bool],
  source: Int,
  route: [Int],
) {
  require has_no_shortcut(arrivals, passages, is_closed)

  claim if follow(passages, is_closed, source, route) is some((room, loss)) {
    strength_in(arrivals, room) >= strength_in(arrivals, source) - loss
  }

  if not route.is_empty() {
    no_route_is_better(arrivals, passages, is_closed, source, route[..route.size - 1])
  }
}
