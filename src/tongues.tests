import ./samples { inn_json, world_of }

fn tongue(name: Str) -> Tongue {
  world_of(inn_json).tongues.get(name) else panic("no such tongue")
}

// These were worked out by a separate program. If this fails, players' notes have gone stale.
test "disguises stay as players know them" {
  expect tongue("elvish").disguise("the") == "thenan"
  expect tongue("elvish").disguise("gold") == "limimo"
  expect tongue("elvish").disguise("café") == "thosame"
  expect tongue("elvish").disguise("extraordinarily") == "nefililael"
  expect tongue("goblin").disguise("gold") == "snisnusnax"
}

test "a word that would be its own disguise gets another" {
  baby_talk = Tongue { name: "baby", onsets: ["b"], vowels: ["a"], endings: [""] }
  expect baby_talk.disguise("spoon") == "bababa"
  expect baby_talk.disguise("bababa") == "bababaa"
}

test "a word isn't its own disguise in capitals either" {
  loud_talk = Tongue { name: "loud", onsets: ["B"], vowels: ["a"], endings: [""] }
  expect loud_talk.disguise("spoon") == "BaBaBa"
  expect loud_talk.disguise("bababa") == "BaBaBaa"
}

test "different words seldom share a disguise" {
  elvish = tongue("elvish")
  disguises = Set.of(List.filled_by(500, i => elvish.disguise("w{100 + i}")))
  expect disguises.size >= 495
}
