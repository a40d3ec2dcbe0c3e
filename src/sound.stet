// How sound travels through the rooms.
import graph
import ./world { Passage, RoomIndex, World }

// At this strength or more, every word is heard. Below it, each word has that many chances in 100.
pub const clear_strength = 100

// `strength` is how strong a remark is in the speaker's own room.
pub table Volume | strength: Int | verb: Str {
  whisper        | 100           | "whispers"
  say            | 160           | "says"
  shout          | 280           | "shouts"
}

// How a sound gets to a room by the least muffled route. `from` is the room before it on that
// route, or none where the sound began.
pub data Arrival { loss: Int, from: RoomIndex? }

fn loss_through(passage: Passage, is_closed: Bool) -> u32 {
  claim result
    == passage.loss + if is_closed and passage.door is some(door) { door.loss } else { 0 }

  u32(passage.loss + if is_closed { passage.door?.loss else 0 } else { 0 })
}

// Returns how a sound from `source` arrives in each room, or none for a room that no route leads
// to. `is_closed` has an entry for each passage.
pub fn spread(world: World, is_closed: [Bool], source: RoomIndex) -> List<Arrival?> {
  require is_closed.size == world.passages.size, source < world.rooms.size

  edges: List<(Int, Int)> = world.passages.map(passage => (Int(passage.a), Int(passage.b)))
  network = graph.Network.undirected(world.rooms.size, edges)
    else panic("a world's passages join its own rooms")
  losses = List.filled_by(edges.size, i => loss_through(world.passages[i], is_closed[i]))
  paths = network.shortest_paths([source], losses)
  List.filled_by(world.rooms.size, room => paths.cost(room)
    .map(loss => Arrival { loss, from: paths.last_step(room).map(step => RoomIndex(step.0)) }))
}
