// Carries a remark from its speaker to everyone in earshot.
import random
import shared_state
import server/saved_state
import ./delivery
import ./hearing
import ./isolation
import ./marks
import ./names { Name }
import ./outboxes { Outboxes }
import ./pace
import ./refusal { Refusal }
import ./remarks { Remark }
import ./sound { Volume }
import ./stage { Listener, Live, Stage }
import ./state { database, State }
import ./teaching { Lesson }
import ./wording
import ./words

// Returns the reply for the speaker.
pub fn speak(speaker: Name, volume: Volume, text: Str) -> Text {
  // The remark and its audience are each worked out once, for this speaker and this volume.
  claim compose.calls.size <= 1 and Stage.audience.calls.size <= 1
  claim before Stage.audience(_, who, how) { who == speaker and how == volume }
  claim before compose(who, how, what) { who == speaker and how == volume and what == text }

  // The ordinary words of a remark in an invented tongue are taught once, to that audience.
  claim teaching.teach.calls.size <= 1
  claim before teaching.teach(audience, spoken, tongue, needed, _) {
    any Stage.audience returned found { identical(found, audience) }
      and any compose returned remark {
        spoken == remark.words.filter(word => word.role is :ordinary) and remark.tongue == tongue
      }
      and any stage.world returned map { map.hearings_to_learn == needed }
  }

  // However a word was marked, nobody comes nearer to learning it unless its speaker knows it.
  claim before teaching.teach(_, spoken, tongue, _, _) {
    any saved_state.Database<State>.state returned state {
      every word in spoken {
        state.was_born_to(speaker, tongue.name)
          or state.has_learned((speaker, tongue.name, word.key))
      }
    }
  }

  // A remark that's refused has taught nobody, and nobody has heard it.
  claim if fails {
    not teaching.teach returned _ and delivery.deliver never called
  }

  // It's only delivered again if the last try was stopped before it had changed anything.
  claim before delivery.deliver(_, _, _) {
    delivery.deliver never called or last isolation.try_once returned false
  }

  // A remark that's accepted is then delivered, to that audience, with those lessons.
  claim if succeeds { delivery.deliver returned _ }
  claim never uses Outboxes.send except [delivery.deliver]
  claim before delivery.deliver(remark, audience, lessons) {
    any compose returned composed { composed == remark }
      and any Stage.audience returned found { identical(found, audience) }
      and if remark.tongue is none {
        lessons.is_empty()
      } else {
        any teaching.teach returned taught { identical(taught, lessons) }
      }
  }

  // The audience comes first, since the speaker may be gone by the time that a sound is recalled.
  audience = shared_state.read(Live, stage => stage.audience(speaker, volume))
  remark = compose(speaker, volume, text)
  for_copies = delivery.ask_for_memory(remark, audience.size)
  lessons = teach_ordinary_words(remark, audience, for_copies)
  delivery.wait_and_deliver(remark, audience, lessons, for_copies)
  "OK You {volume.name}{remark.in_tongue()}: {text}\n"
}

fn teach_ordinary_words(
  remark: Remark,
  audience: Map<Name, Listener>,
  for_copies: Int,
) -> Map<Name, Lesson> {
  tongue = remark.tongue else return Map()
  ordinary = remark.words.filter(word => word.role is :ordinary)
  teaching.teach(audience, ordinary, tongue, stage.world().hearings_to_learn, for_copies)
}

fn compose(speaker: Name, volume: Volume, text: Str) -> Remark {
  // It has the words that were typed, in the tongue that this speaker is using.
  claim if succeeds {
    result.speaker == speaker
      and result.volume == volume
      and any words.split(line, _) returned typed {
        line == text
          and if result.tongue is none {
            result.words == typed
          } else {
            any marks.read(given) returned marked {
              given == typed and any wording.put_into_words(_, who, tongue, meant) returned spoken {
                who == speaker
                  and result.tongue == tongue
                  and meant == marked
                  and result.words == spoken
              }
            }
          }
      }
      and any Stage.tongue_of(_, name) returned tongue {
        name == speaker and tongue == result.tongue
      }
  }

  // Nobody can teach a word that they don't know, or try one out on others unless they've heard it.
  claim if succeeds and result.tongue is some(tongue) {
    any saved_state.Database<State>.state returned state {
      every word in result.words {
        if word.role is :repeated {
          state.vocabulary.row((speaker, tongue.name, word.key)) is not none
        } else {
          not hearing.is_foreign(state, speaker, word, tongue)
        }
      }
    }
  }

  // A remark that's refused for its words uses none of the pace for them.
  claim before pace.allow_foreign_words(_, count) {
    any wording.put_into_words returned spoken { count == spoken.size }
  }

  var rng = random.new(Random.below(1 << 62))
  typed = words.split(text, edit rng)
  if typed.is_empty() { fail Refusal.no_words }

  tongue = shared_state.read(Live, stage => stage.tongue_of(speaker))
  foreign = tongue else return Remark { speaker, volume, tongue, words: typed }
  spoken = wording.put_into_words(database.state(), speaker, foreign, marks.read(typed))
  pace.allow_foreign_words(speaker, spoken.size)
  Remark { speaker, volume, tongue, words: spoken }
}
