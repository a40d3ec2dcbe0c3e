// These tests break each rule in `State.rules` on purpose, which the commands never do.

fn is_allowed(make_edit: fn(edit State)) -> Bool {
  var before = State {}
  before.characters.put("Ann", Character { password_hash: "hash", native: "common" })
  before.first_tongues.put("baby", baby_talk("a"))
  before.vocabulary.put(("Ann", "baby", "gold"), :learned)
  before.vocabulary.put(("Ann", "baby", "hide"), :heard(1))

  var after = copy before, tx = saved_state.fake_tx("", Moment.epoch())
  make_edit(edit after)
  saved_state.run_rules(before, after, edit tx)
  tx.broken_rule is none
}

fn baby_talk(vowel: tongues.Sound) -> Tongue {
  Tongue { name: "baby", onsets: ["b"], vowels: [vowel], endings: [""] }
}

test "a word can be learned, but not unlearned" {
  expect is_allowed(state => state.vocabulary.put(("Ann", "baby", "hide"), :learned))
  expect not is_allowed(state => state.vocabulary.put(("Ann", "baby", "gold"), :heard(1)))
  expect not is_allowed(state => state.vocabulary.remove(("Ann", "baby", "gold")))
}

test "a character and a tongue stay as they were made" {
  expect not is_allowed(state => state.characters.remove("Ann"))
  expect not is_allowed(state => state.first_tongues.put("baby", baby_talk("u")))
}

test "there's room for just 100,000 characters" {
  var state = State.new()
  character = Character { password_hash: "", native: "common" }
  for number in 0..100_000 {
    letters = number.zero_pad(5).bytes.map(digit => "{Char(digit - '0' + 'a')}").join("")
    state.add_character("A{letters}", character)
  }

  expect state.add_character("Bo", character) fails Refusal.full
}
