import ./samples { inn_json, world_of }

type Letter = Int where 0 <= it < 4
type Said = List<(Letter, words.Threshold)> where it.size <= 8

test "a lesson asks for the memory of just the hearings that it gives" (
  earlier: Said,
  said: Said,
  strengths: [words.Threshold; 2],
) {
  elvish = world_of(inn_json).tongues.get("elvish") else panic("the map has it")
  learners = Map<Name, Strength>.of_pairs([("Bo", strengths[0]), ("Cy", strengths[1])])
  var state = State.new()
  _ = give_lessons(edit state, learners, words_of(earlier), elvish, 1)

  // When one hearing teaches a word, each that's given shows in a lesson.
  load = load_of(state, learners, words_of(said), elvish)
  lessons = give_lessons(edit state, learners, words_of(said), elvish, 1)
  expect load.hearings == lessons.values().sum(lesson => match lesson {
    :learned(keys) => keys.size
    :unsaved => 0
  })
}

fn words_of(said: Said) -> List<Word> {
  said.map(((letter, threshold)) => {
    Word { spelling: "{letter}", key: "{letter}", before: "", after: " ", threshold }
  })
}
