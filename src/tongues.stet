// Invented languages, and how a word of one sounds to those who don't know it.
import json { Json }
import sha256
import unicode
import ./names { Id }

// Everyone knows this tongue, so a map doesn't list it.
pub const common = "common"

pub type Sound = Text where is_sound(it), "must be at most 8 letters"
pub type Sounds = List<Sound> where 1 <= it.size <= 256, "must list 1 to 256 sounds"

fn is_sound(text: Str) -> Bool {
  text.char_count() <= 8 and text.char_list().all(char => unicode.is_letter(char))
}

// A word is a few syllables, each an onset and a vowel, and then an ending.
pub data Tongue { name: Id, onsets: Sounds, vowels: Sounds, endings: Sounds }
  where not vowels.has(""), "a vowel can't be empty"

pub Tongue is Json

// Players learn to recognize what this returns, so it must never change for any tongue and word.
pub fn Tongue.disguise(self, key: Str) -> Text uses nothing {
  // A disguise is never the word itself, in any case or with its accents encoded another way.
  claim unicode.name_key(result) != key

  digest = sha256.sha256("{@name}:{key}")
  syllables = 2 + min(key.char_count() / 4, 2)
  var disguise = ""
  for i in 0..syllables {
    disguise.add(pick(@onsets, digest[2 * i]))
    disguise.add(pick(@vowels, digest[2 * i + 1]))
  }

  disguise.add(pick(@endings, digest[31]))
  while unicode.name_key(disguise) == key { disguise.add(@vowels[0]) }
  disguise
}

pub fn Tongue.gloss(self, key: Str) -> Text { "In {@name}, {@disguise(key)} means {key}." }

fn pick(sounds: Sounds, byte: u8) -> Str { sounds[Int(byte) % sounds.size] }
