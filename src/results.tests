import ./phrasebook { Story, contradictions, story_told }
import ./samples { abbott, archive_of, column, promised, unwrapped }
import ./scenes { Scene, all_scenes }
import ./situation { Situation }

fn printed() -> Archive { archive_of([abbott()]) }

fn reader(situation: Situation) -> Letter {
  Letter { ..column(situation, :let_go, :habit).letter, writer: "Mr. Fenn" }
}

test "a reader names the column, and says what was done and what was overlooked" {
  letter = reader(Situation { trouble: :turns, was_promised: true })
  report = Report { letter, did_ask: false, followed: 0, outcome: :terribly(:first_time) }
  expect unwrapped(result_letter(printed(), report, []))
    == [
      "Mr. Fenn followed No. 1 without asking. It was a disaster.",
      "[taking turns, first time, a promise, good times, nothing owed, private]",
      "Lee and I ride to the cannery together, and this month I have done all the driving.",
      "You told Mrs. Abbott \"put your foot down, because a promise was made.\"",
      "What goes for the ladder goes for the driving, so I drove past Lee at the curb, waving.",
      "People ask how I could do that over a first offense, and I have no answer.",
      "Cancel my subscription, and my sister's.",
    ].join(" ")
}

test "a reader doesn't claim a reason that isn't true of them" {
  letter = reader(Situation { trouble: :borrowing })
  report = Report { letter, did_ask: false, followed: 0, outcome: :well }
  expect not result_letter(printed(), report, []).contains("promise was made")
}

test "no blank is left unfilled" (advice: Advice, did_ask: Bool, turn: u8, pick: u8, fact: Fact?) {
  scene = all_scenes[Int(pick) % all_scenes.size]
  letter = Letter { ..reader(Situation { trouble: scene.trouble }), scene }
  outcome: Outcome = if fact is some(it) and it.detail != :trouble { :terribly(it) } else { :well }
  earlier = List.filled(turn, outcome)
  archive = archive_of([column(promised, advice, :promise)])
  expect not result_letter(archive, Report { letter, did_ask, followed: 0, outcome }, earlier)
    .contains("<")
}

test "five regrets about the same fact all read differently, whatever comes between" {
  var earlier = List<Outcome>(), endings = Set<Text>()
  for _ in 0..5 {
    endings.add(ending(:badly(:promise), :let_go, earlier))
    earlier.append([:badly(:promise), :well, :well, :badly(:habit), :well])
  }

  expect endings.size == 5
}

// Returns the letter about this outcome, after the same outcome has been reported `turn` times.
fn mail(scene: Scene, advice: Advice, outcome: Outcome, did_ask: Bool, turn: Size) -> Text {
  letter = Letter { ..reader(Situation { trouble: scene.trouble }), scene }
  archive = archive_of([column(promised, advice, :promise)])
  report = Report { letter, did_ask, followed: 0, outcome }
  unwrapped(result_letter(archive, report, List.filled(turn, outcome)))
}

test "in every story, a writer does what was advised, and is glad if it went well" {
  (scene, advice, did_ask) = (each(all_scenes), each(Advice.all), each(true, false))
  for turn in 0..happy_endings(advice).size {
    said = mail(scene, advice, :well, did_ask, turn)
    expect said.contains(". It went well. [")
    expect story_told(said) == Story { deeds: [advice.words], joys: [advice.words] }
  }
}

test "every regret is about the fact that was overlooked, and says how bad it was" {
  fact = each(Fact.all.filter(it => it.detail != :trouble))
  scene = all_scenes[each(0, 1)]  // One is about a man, and the other about a woman.
  for turn in 0..max(regrets(fact).size, disasters.size) {
    told = Story { deeds: ["let it go"], regrets: [fact.tag] }
    bad = mail(scene, :let_go, :badly(fact), true, turn)
    expect bad.contains(". It went badly. [") and story_told(bad) == told

    worse = mail(scene, :let_go, :terribly(fact), false, turn)
    expect worse.contains(". It was a disaster. [")
    expect story_told(worse) == Story { ..told, is_disaster: true }
  }
}

test "someone who had a quiet word isn't blamed for holding their tongue" {
  for turn in 0..regrets(:nothing_owed).size {
    said = mail(all_scenes[0], :quiet_word, :badly(:nothing_owed), true, turn)
    expect not said.contains("hold my tongue")
  }
}

test "no regret contradicts the story, or what the writer did" {
  (scene, advice) = (each(all_scenes), each(Advice.all))
  for fact in Fact.all.filter(it => it.detail != :trouble) {
    for turn in 0..max(regrets(fact).size, disasters.size) {
      said = mail(scene, advice, :terribly(fact), false, turn)
      expect (said, contradictions(said)) == (said, [])
    }
  }
}
