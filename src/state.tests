// These tests break each rule in `State.rules` on purpose, which the commands never do.

fn is_allowed(make_edit: fn(edit State)) -> Bool {
  var before = State {}
  before.characters.put("Ann", Character { password_hash: "hash", native: "common" })
  before.first_tongues.put("baby", baby_talk("a"))
  before.vocabulary.put(("Ann", "baby", "gold"), :learned)
  before.vocabulary.put(("Ann", "baby", "i\u{307}yi"), :learned)
  before.vocabulary.put(("Ann", "baby", "hide"), :heard(1))

  var after = copy before, tx = saved_state.fake_tx("", Moment.epoch())
  make_edit(edit after)
  saved_state.run_rules(before, after, edit tx)
  tx.broken_rule is none
}

fn baby_talk(vowel: tongues.Sound) -> Tongue {
  Tongue { name: "baby", onsets: ["b"], vowels: [vowel], endings: [""] }
}

test "a word can be learned, but not unlearned" {
  expect is_allowed(state => state.vocabulary.put(("Ann", "baby", "hide"), :learned))
  expect not is_allowed(state => state.vocabulary.put(("Ann", "baby", "gold"), :heard(1)))
  expect not is_allowed(state => state.vocabulary.remove(("Ann", "baby", "gold")))
}

test "a learned word can move to its new spelling, but only as a learned word" {
  (old_word, new_word): (WordOf, WordOf) = (("Ann", "baby", "i\u{307}yi"), ("Ann", "baby", "iyi"))
  expect is_allowed(state => state.respell([old_word]))
  expect not is_allowed(state => {
    state.vocabulary.remove(old_word)
    state.vocabulary.put(new_word, :heard(4))
  })
}

const spellings = ["iyi", "i\u{307}yi", "iyi\u{307}", "i\u{307}yi\u{307}"]

type BatchSize = Int where 1 <= it <= 4

test "of a word's old spellings, one that was learned stands, or else the one with most hearings" (
  saved: [[Familiarity?; 4]; 2],
  batch_size: BatchSize,
) {
  names: List<Name> = ["Ann", "Bo"]
  var state = State.new()
  for who, name in names {
    state.vocabulary.put((name, "baby", "j\u{307}"), :heard(1))
    for at, key in spellings {
      if saved[who][at] is some(familiarity) {
        state.vocabulary.put((name, "baby", key), familiarity)
      }
    }
  }

  var after: WordOf? = none
  loop {
    batch = state.old_spellings(after, batch_size)
    after = batch.last() else break
    state.respell(batch)
  }

  for who, name in names {
    best = saved[who].filter_map(found => found).max_by(familiarity => match familiarity {
      :heard(times) => times
      :learned => 1_001
    })

    expect state.vocabulary.get((name, "baby", "iyi")) == best
    expect spellings[1..].all(key => not state.vocabulary.has((name, "baby", key)))
    expect state.vocabulary.get((name, "baby", "j\u{307}")) == :heard(1)
  }
}

test "a character and a tongue stay as they were made" {
  expect not is_allowed(state => state.characters.remove("Ann"))
  expect not is_allowed(state => state.first_tongues.put("baby", baby_talk("u")))
}

test "there's room for just 100,000 characters" {
  var state = State.new()
  character = Character { password_hash: "", native: "common" }
  for number in 0..100_000 {
    letters = number.zero_pad(5).bytes.map(digit => "{Char(digit - '0' + 'a')}").join("")
    state.add_character("A{letters}", character)
  }

  expect state.add_character("Bo", character) fails Refusal.full
}
