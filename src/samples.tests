// A small map that several files of tests share. The numbers are each passage's loss.
//
//     hall --60-- yard --60-- road --60-- bridge --60-- mill --60-- moor
//       |           |
//      60          90
//       |           |
//       +- cellar --+
//
// The door between the hall and the cellar is closed at first, which adds 70.
import json
import ./world { MapFile, World }

pub const inn_json = """
  \{
    "start": "hall",
    "hearings_to_learn": 3,
    "rooms": [
      \{"id": "hall", "name": "The Hall", "description": "Warm."},
      \{"id": "cellar", "name": "The Cellar", "description": "Damp."},
      \{"id": "yard", "name": "The Yard", "description": "Muddy."},
      \{"id": "road", "name": "The Road", "description": "Long."},
      \{"id": "bridge", "name": "The Bridge", "description": "Narrow."},
      \{"id": "mill", "name": "The Mill", "description": "Dusty."},
      \{"id": "moor", "name": "The Moor", "description": "Bleak."}
    ],
    "passages": [
      \{"between": ["hall", "cellar"], "door": \{"closed": true}},
      \{"between": ["hall", "yard"]},
      \{"between": ["cellar", "yard"], "loss": 90},
      \{"between": ["yard", "road"]},
      \{"between": ["road", "bridge"]},
      \{"between": ["bridge", "mill"]},
      \{"between": ["mill", "moor"]}
    ],
    "tongues": [
      \{
        "name": "elvish",
        "onsets": ["l", "th", "s", "n", "m", "v", "r", "f"],
        "vowels": ["a", "e", "i", "o", "ae"],
        "endings": ["", "l", "n"]
      },
      \{
        "name": "goblin",
        "onsets": ["sn", "gr", "z", "k"],
        "vowels": ["i", "a", "u"],
        "endings": ["x", "t"]
      }
    ]
  }
  """

pub fn world_of(map_json: Str) -> World { World.from_map(json.decode_strict<MapFile>(map_json)) }
