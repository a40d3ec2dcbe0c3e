// The lists that `words` and `sounds` give.
import server/scenarios
import ../main { with_server }
import ../refusal { Refusal }
import ./helpers { first_sounds, meet_elf, needs, receive, send, teach_bo, with_learners }

with scenarios

// ## Words

test "a player can list the words that they've learned, but not those that they haven't yet" {
  with_server(() => {
    meet_elf()
    numbers = List.filled_by(101, i => "{100 + i}").join(" ")
    _ = send("ann", "say {numbers}\n".repeat(2) + "say gold {numbers}")
    _ = receive("bo")

    first_page = send("bo", "words elvish")
    expect first_page.count("WORD In elvish, ") == 100
    expect first_page.ends_with(" means 199.\nOK For more, try: words elvish 199\n")
    last_page = send("bo", "words elvish 199")
    expect last_page.count("WORD ") == 1 and last_page.ends_with(" means 200.\nOK\n")

    expect send("bo", "words goblin") == "OK\n"
    expect send("bo", "words orcish") == Refusal.no_tongue.line()
    expect send("bo", "words common") == "OK You know every word of common.\n"
    expect send("ann", "words elvish") == "OK You know every word of elvish.\n"
  })
}

test "a list of words goes on after a word that's typed in any case" {
  with_server(() => {
    meet_elf()
    teach_bo(["gold hide the"])
    expect send("bo", "words elvish {each("hide", "Hide", "HIDE")}")
      == "WORD In elvish, thenan means the.\nOK\n"
  })
}

test "a list of words goes on after the longest word" {
  with_server(() => {
    meet_elf()
    longest = "a".repeat(508)
    teach_bo([List.filled_by(99, i => "{i}").join(" "), longest, "gold"])
    expect send("bo", "words elvish").ends_with("OK For more, try: words elvish {longest}\n")
    expect send("bo", "words elvish {longest}") == "WORD In elvish, limimo means gold.\nOK\n"
  })
}

// The last of these takes three times the bytes once it's normalized.
table Letter | typed: Str {
  small      | "a"
  capital    | "G"
  accented   | "E\u{301}"
  sharp      | "ß"
  dotted     | "İ"
  quoted     | "o’k"
  joined     | "x\u{200d}"
  growing    | "\u{1d160}"
}

type Length = Int where 0 <= it <= 508

test "any word that can be learned can be given to go on from, as it was typed or listed" (
  first: Letter,
  rest: Letter,
  length: Length,
) {
  with_server(() => {
    meet_elf()
    word = first.typed + rest.typed.repeat(max(length - first.typed.size, 0) / rest.typed.size)
    teach_bo([word, "0 🗡"])

    (_, listed) = send("bo", "words elvish").lines()[1].cut_text(" means ")
    after = each(word, (listed else "").trim_suffix("."))
    page = send("bo", "words elvish {after}")
    expect page.count("WORD ") == 1 and page.ends_with(" means 🗡.\nOK\n")
  })
}

// ## Sounds

test "a learner can list the sounds that they've heard, until they learn them" {
  with_learners(() => {
    expect send("bo", "sounds elvish") == first_sounds
    expect send("bo", "sounds elvish ROMIVAN") == needs("thafas", 4) + "OK\n"
    expect send("bo", "SOUNDS Elvish d") == needs("romivan", 4) + needs("thafas", 4) + "OK\n"
    expect send("ann", "sounds elvish") == "OK You know every word of elvish.\n"

    _ = send("ann", "say gold\n".repeat(3))
    _ = receive("bo")
    expect send("bo", "sounds elvish") == needs("romivan", 4) + needs("thafas", 4) + "OK\n"
  })
}

test "a list of sounds is refused, or is empty, just when a list of words is" {
  with_learners(() => {
    long = each(600, 2_100)
    rest = each("", "orcish", "common", "dwarvish", "goblin", "goblin {"a".repeat(long)}")
    expect send("bo", "sounds {rest}") == send("bo", "words {rest}")
  })
}

test "sounds are listed a hundred at a time" {
  with_learners(() => {
    count = each(97, 98)
    _ = send("ann", "say {List.filled_by(count, i => "{1_000 + i}").join(" ")}")
    _ = receive("bo")

    lines = send("bo", "sounds elvish").lines()
    expect lines.size == 101 and lines[..100].is_sorted()
    if count == 97 {
      expect lines[100] == "OK"
    } else {
      last = lines[99].words().list()[3]
      expect lines[100] == "OK For more, try: sounds elvish {last}"
      rest = send("bo", "sounds elvish {last}").lines()
      expect rest.size == 2 and rest[0] > lines[99] and rest[1] == "OK"
    }
  })
}

test "a word that was too faint isn't among a listener's sounds" {
  with_server(() => {
    meet_elf()
    _ = send("bo", "go yard")
    _ = send("ann", "whisper {List.filled_by(60, i => "w{i}").join(" ")}")
    heard = receive("bo").trim_prefix("HEAR Someone whispers in elvish, from hall: ")
    disguises = Set.of(heard.words().list().filter(word => word != "...")).keys().sorted()
    expect 0 < disguises.size < 60
    expect send("bo", "sounds elvish")
      == disguises.map(each_one => needs(each_one, 2)).join("") + "OK\n"
  })
}
