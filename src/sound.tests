import ./samples { inn_json, world_of }
import ./world { Door, Loss, MapFile, PassageEntry, Room }

test "sound goes around a closed door if that's less muffled, and through an open one" {
  inn = world_of(inn_json.replace("90", "65"))
  var is_closed = List.filled(inn.passages.size, false)
  expect spread(inn, is_closed, 0, 160)[1] == Arrival { strength: 100, from: 0 }

  is_closed[0] = true
  expect spread(inn, is_closed, 0, 160)[1] == Arrival { strength: 35, from: 2 }
  expect spread(world_of(inn_json), is_closed, 0, 160)[1] == Arrival { strength: 30, from: 0 }
}

test "a sound comes through the door that one listens at only if no other way is as good" {
  (loss_around, strength, from) = each((29, 101, 2), (30, 100, 2), (31, 100, 0))
  world = sample_world([
    SamplePassage { a: 0, b: 1, loss: 60, door: Door { closed: true } },
    SamplePassage { a: 0, b: 2, loss: 30, door: none },
    SamplePassage { a: 2, b: 1, loss: loss_around, door: none },
  ])
  arrivals = spread(world, [true, false, false], 0, 160)
  expect overhear(world, arrivals, 1, Exit { to: 0, passage: 0 }) == Arrival { strength, from }
}

const room_count = 6

type SampleRoom = Int where 0 <= it < room_count
data SamplePassage { a: SampleRoom, b: SampleRoom, loss: Loss, door: Door? }

fn sample_world(passages: [SamplePassage]) -> World {
  var entries = List<PassageEntry>(), joined = Set<(Int, Int)>()
  for SamplePassage { a, b, loss, door } in passages {
    if a != b and joined.add((min(a, b), max(a, b))) {
      entries.push(PassageEntry { between: ("{a}", "{b}"), loss, door })
    }
  }

  rooms = List.filled_by(room_count, i => Room { id: "{i}", name: "Room", description: "Bare." })
  World.from_map(MapFile { start: "0", rooms, passages: entries })
}

// Tries every route on from the last room of `visited`. Doors are as the map has them.
fn least_loss(world: World, visited: [Int], goal: Int) -> Int? {
  here = visited[visited.size - 1]
  if here == goal { return 0 }

  var totals = List<Int>()
  for passage in world.passages {
    next = if passage.a == here {
      passage.b
    } else if passage.b == here {
      passage.a
    } else {
      continue
    }

    if visited.has(next) { continue }
    rest = least_loss(world, visited + [next], goal) else continue
    door_loss = if passage.door is some(door) and door.closed { door.loss } else { 0 }
    totals.push(passage.loss + door_loss + rest)
  }

  totals.min()
}

test "a sound arrives by the best of all the routes" (
  passages: [SamplePassage],
  source: SampleRoom,
  strength: Strength,
) {
  world = sample_world(passages)
  is_closed = world.passages.map(passage => passage.door?.closed else false)
  arrivals = spread(world, is_closed, source, strength)
  for room, found in arrivals {
    left = least_loss(world, [source], room).map(loss => max(strength - loss, 0)) else 0
    expect (found?.strength else 0) == left
    arrival = found else continue
    expect (arrival.from is none) == (room == source)

    // The room that it's said to come from is the last on such a route.
    from = arrival.from else continue
    exit = world.find_exit(from, "{room}") else panic("no passage joins the two")
    last_loss = Int(loss_through(world.passages[exit.passage], is_closed[exit.passage]))
    expect arrivals[from]?.strength == arrival.strength + last_loss
  }
}

// These are small enough that most sounds get through several passages.
type SlightLoss = Int where 1 <= it <= 90

test "one who listens at a door hears just as well as if it were open" (
  passages: [(SampleRoom, SampleRoom, SlightLoss, SlightLoss)],
  source: SampleRoom,
  volume: Volume,
) {
  world = sample_world(passages.map(((a, b, loss, door_loss)) => {
    SamplePassage { a, b, loss, door: Door { closed: true, loss: door_loss } }
  }))

  is_closed = List.filled(world.passages.size, true)
  arrivals = spread(world, is_closed, source, volume.strength)
  for room in 0..room_count {
    for door in world.exits(room) {
      opened = List.filled_by(is_closed.size, passage => passage != door.passage)
      expected = spread(world, opened, source, volume.strength)[room]
      heard = overhear(world, arrivals, room, door)
      expect heard?.strength == expected?.strength
      expect heard
        == if expected?.strength == arrivals[room]?.strength { arrivals[room] } else { expected }
    }
  }
}
