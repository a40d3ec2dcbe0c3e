{
  "start": "square",
  "rooms": [
    {"id": "square", "name": "Market Square", "description": "Empty stalls lean around a dry fountain. The banners have been waiting a long time for someone to come back."},
    {"id": "tavern", "name": "The Gilded Goose", "description": "The fire never went out. There's a trapdoor behind the bar, and a curtain at the back."},
    {"id": "snug", "name": "The Snug", "description": "One table, two chairs, and a curtain that's thinner than plotters like to think."},
    {"id": "cellar", "name": "The Cellar", "description": "Barrels sweat in the dark. One of them hides a low iron door."},
    {"id": "tunnel", "name": "Smugglers' Tunnel", "description": "Wet stone carries every sound a long way."},
    {"id": "crypt", "name": "The Crypt", "description": "The names on the tombs are those of old guilds. A stair winds up to the temple."},
    {"id": "temple", "name": "Temple of the Nine Bells", "description": "Eight bells hang overhead. Nobody agrees about the ninth."},
    {"id": "belfry", "name": "The Belfry", "description": "Pigeons, wind, and the whole town below."},
    {"id": "lane", "name": "Tinkers' Lane", "description": "The houses lean so close that their gutters touch."},
    {"id": "forge", "name": "Deepdelver's Forge", "description": "An anvil as big as a cart, with a sword on it that's been half finished for years."},
    {"id": "gate", "name": "The North Gate", "description": "The portcullis has rusted open."},
    {"id": "grove", "name": "Moonwell Grove", "description": "Silver birches stand around a pool that shows the wrong stars."}
  ],
  "passages": [
    {"between": ["square", "tavern"], "door": {}},
    {"between": ["square", "temple"], "door": {"loss": 120}},
    {"between": ["square", "lane"]},
    {"between": ["square", "gate"]},
    {"between": ["tavern", "snug"], "loss": 40, "door": {"loss": 20}},
    {"between": ["tavern", "cellar"], "door": {"closed": true}},
    {"between": ["tavern", "lane"], "door": {}},
    {"between": ["cellar", "tunnel"], "loss": 30, "door": {"closed": true, "loss": 120}},
    {"between": ["tunnel", "crypt"], "loss": 20},
    {"between": ["crypt", "temple"]},
    {"between": ["temple", "belfry"], "loss": 80},
    {"between": ["lane", "forge"], "door": {}},
    {"between": ["gate", "grove"], "loss": 90}
  ],
  "tongues": [
    {
      "name": "elvish",
      "onsets": ["l", "th", "s", "n", "m", "v", "r", "f", "c", "el", "gl", "y"],
      "vowels": ["a", "e", "i", "o", "ae", "ia", "ie", "ui"],
      "endings": ["", "l", "n", "s", "th", "r", "nd", "wen"]
    },
    {
      "name": "dwarvish",
      "onsets": ["b", "d", "g", "k", "kh", "z", "dr", "br", "th", "m", "n", "gr"],
      "vowels": ["a", "u", "o", "i", "ar", "un", "ur", "az"],
      "endings": ["d", "k", "m", "z", "g", "dum", "th", "t"]
    },
    {
      "name": "goblin",
      "onsets": ["sn", "gr", "sk", "z", "n", "b", "kr", "g", "y", "sp", "t", "w"],
      "vowels": ["i", "a", "u", "ee", "o", "ik", "ag", "ib"],
      "endings": ["", "x", "t", "z", "sh", "p", "bit", "nk"]
    }
  ]
}
