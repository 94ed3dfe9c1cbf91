import ./phrasebook { contradictions, facts_told }
import ./scenes { Scene, all_scenes, ladder }
import ./situation { all_situations }

test "a letter tells its situation" {
  situation = Situation { trouble: :borrowing, was_promised: true, has_hard_times: true }
  letter = Letter { writer: "Mrs. Abbott", offender: "Walt", scene: ladder, situation, wording: 3 }
  expect letter.body()
    == [
      "My neighbor Walt borrowed my ladder in April, and a young tree now grows in my gutter.",
      "He has never kept anything of mine before.",
      "He gave me his word I would have it by Sunday.",
      "He has not been the same since his old dog died.",
      "As to favors, I owe him none.",
      "The town has not got wind of it yet.",
    ].join(" ")
}

test "no two situations get the same letter, and no blank is left unfilled" {
  for scene in all_scenes {
    for wording in 0..7 {
      var bodies = Set<Text>()
      for situation in all_situations().filter(it => it.trouble == scene.trouble) {
        body = Letter { writer: "Mr. Pruitt", offender: "Lee", scene, situation, wording }.body()
        expect body.contains("Lee") and not body.contains("<")
        bodies.add(body)
      }

      expect bodies.size == 32
    }
  }
}

const sentence_lists = [hard_times, good_times, favor_owed, nothing_owed, private, public]

test "every list of sentences comes round a whole number of times in a cycle of wordings" {
  expect wording_cycle % each(sentence_lists).size == 0
}

// Every letter that can be written about a story.
fn all_letters(scene: Scene) -> List<Letter> {
  // No list of sentences is longer than this, so these wordings reach them all.
  wordings = sentence_lists.map(it => it.size).max() else 0
  all_situations().filter(it => it.trouble == scene.trouble).flat_map(situation => {
    List.filled_by(wordings, wording => {
      Letter { writer: "Mr. Pruitt", offender: "Lee", scene, situation, wording }
    })
  })
}

test "every letter states its own six facts, and no others" {
  for letter in all_letters(each(all_scenes)) {
    body = letter.body()
    expect (body, facts_told(body)) == (body, letter.situation.facts().map(fact => "{fact.tag}"))
  }
}

test "no letter contradicts itself, or changes its mind between he and she" {
  for letter in all_letters(each(all_scenes)) {
    body = letter.body()
    expect (body, contradictions(body)) == (body, [])

    words = body.lower_ascii().words().map(word => "{word.trim_chars(ascii_set(".,"))}")
    is_of_a_man = ["he", "him", "his"].any(it => words.has(it))
    is_of_a_woman = ["she", "her"].any(it => words.has(it))
    expect (body, is_of_a_man) == (body, not is_of_a_woman)
  }
}

test "the opposite facts get the opposite sentences" {
  situation = Situation {
    trouble: :borrowing,
    is_habit: true,
    is_favor_owed: true,
    is_public: true,
  }

  letter = Letter { writer: "Mrs. Abbott", offender: "Walt", scene: ladder, situation }
  expect letter.body().ends_with(
    [
      "He did the same with the wheelbarrow, and before that the saw.",
      "We never settled when it was to come back.",
      "He is doing very nicely, and has a new Buick.",
      "I do owe him a favor, as he once pulled my car out of the millpond.",
      "The whole town knows. It has been discussed at the barber's.",
    ].join(" ")
  )
}

test "nobody rides to work while out of it, or travels while on the sofa" {
  (subject, denial) = each(
    ("the driving", "out of work"),
    ("the sofa", "back from the lakes"),
    ("the bridge night", "the two of us"),
  )

  scene = all_scenes.first_where(it => it.subject == subject) else panic("no story of {subject}")
  expect not all_letters(scene).any(letter => letter.body().contains(denial))
}
