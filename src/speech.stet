// Carries a remark from its speaker to everyone in earshot.
import random
import shared_state
import ./hearing
import ./names { Name }
import ./refusal { Refusal }
import ./sound { clear_strength, Volume }
import ./stage { Listener, Live }
import ./words { Word }

data Remark { speaker: Name, volume: Volume, words: List<Word> }

// Returns the reply for the speaker.
pub fn speak(speaker: Name, volume: Volume, text: Str) -> Text {
  var rng = random.new(Random.below(1 << 62))
  remark = Remark { speaker, volume, words: words.split(text, edit rng) }
  if remark.words.is_empty() { fail Refusal.no_words }

  audience = shared_state.read(Live, stage => stage.audience(speaker, volume))
  shared_state.change(Live, (stage, tx) => {
    for name, listener in audience { stage.tell(edit tx, name, remark.copy_for(listener)) }
  })

  "OK You {volume.name}: {text}\n"
}

fn Remark.copy_for(self, listener: Listener) -> Text {
  // It takes a clear voice to tell whose it is.
  who = if listener.strength >= clear_strength { @speaker[..] } else { "Someone" }
  direction = if listener.from is some(room) { ", from {room}" } else { "" }
  percepts = @words.map(word => hearing.perceive(word, listener.strength))
  "HEAR {who} {@volume.verb}{direction}: {hearing.transcribe(percepts)}\n"
}
