import ./samples { inn_json, world_of }

const harrowgate: [u8] = embed "../maps/harrowgate.json"

test "a map's passages are joined to its rooms" {
  inn = world_of(inn_json)
  expect inn.rooms[inn.start].name == "The Hall"
  expect inn.passages[0] == Passage { a: 0, b: 1, loss: 60, door: Door { closed: true, loss: 70 } }
  expect inn.passages[2] == Passage { a: 1, b: 2, loss: 90, door: none }
}

test "the map that comes with the server loads" {
  expect world_of(harrowgate.utf8_lossy()).rooms.size == 12
}

fn inn_with(before: Str, after: Str) -> World { world_of(inn_json.replace(before, after)) }

test "a map that doesn't hold together is refused" {
  expect inn_with(`"start": "hall"`, `"start": "moon"`) fails BadMap.no_such_room("moon")
  expect inn_with(`"mill", "moor"`, `"mill", "moon"`) fails BadMap.no_such_room("moon")
  expect inn_with(`"id": "moor"`, `"id": "mill"`) fails BadMap.repeated_room("mill")
  expect inn_with(`"mill", "moor"`, `"mill", "mill"`) fails BadMap.passage_to_itself("mill")
  expect inn_with(`"mill", "moor"`, `"yard", "hall"`) fails BadMap.repeated_passage("yard", "hall")
  expect inn_with("goblin", "elvish") fails BadMap.repeated_tongue("elvish")
  expect inn_with("goblin", "common") fails BadMap.repeated_tongue("common")
}

test "a map's values are checked as they're read" {
  expect inn_with("90", each("0", "-5", "1001")) fails json.Error { .. }
  expect inn_with("Bleak.", `Bleak.\nOK`) fails json.Error { .. }
  expect inn_with(`["i", "a", "u"]`, each("[]", `[""]`, `["a b"]`)) fails json.Error { .. }
  expect inn_with("moor", "The Moor") fails json.Error { .. }
}
