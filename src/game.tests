import ./town { leaning }

// How a made-up player chooses advice.
type Style = wise | random | stubborn(Advice)

// Gives the best advice, for the weightiest reason that points that way.
fn wise_answer(town: Town, situation: Situation) -> (Advice, Detail) {
  advice = town.best_advice(situation)
  wanted: town.Leaning = if advice == :let_go { :gentler } else { :firmer }
  details = [town.chief, town.second, town.third]
  (advice, details.first_where(it => leaning(situation.fact(it)) == wanted) else town.chief)
}

// Plays a season with true distinctions, which for the wise are those that the town cares about.
fn play(seed: u64, style: Style) -> Game {
  var game = Game.new(seed), rng = random.new(seed)
  town = game.paper.town
  loop {
    var details = Detail.all.map(it => it)
    rng.shuffle(edit details)
    match game.stage {
      :advising(letter) => {
        (advice, reason) = match style {
          :wise => wise_answer(town, letter.situation)
          :random => (Advice.all[rng.below(3)], details[0])
          :stubborn(advice) => (advice, details[0])
        }

        _ = game.advise(advice, reason)
      }
      :defending(complaint) => {
        columns = game.paper.archive.columns
        then = columns[complaint.cited].letter.situation
        now = columns[columns.size - 1].letter.situation
        if style == :wise { details = [town.chief, town.second, town.third] }
        found = details.first_where(it => then.fact(it) != now.fact(it))
        _ = game.answer(if found is some(detail) { :distinguish(detail) } else { :withdraw })
      }
      :over(_) => return game
    }
  }
}

// The average number of subscribers that a style of play ends with.
fn average(style: Style) -> Int {
  List.filled_by(20, seed => play(u64(seed), style).paper.subscribers).sum() / 20
}

test "good judgment wins readers, and guessing or never changing your tune loses them" {
  expect average(:wise) > 500
  expect average(:random) < first_subscribers
  expect average(:stubborn(each(Advice.all))) < first_subscribers
}

test "even the wise have some explaining to do, and they see out the season" (seed: u64) {
  game = play(seed, :wise)
  expect game.stage == :over(:finished) and game.paper.archive.columns.size == 12
  expect not game.paper.archive.replies.is_empty()
}

test "someone who always gives the same advice is never accused" (seed: u64, advice: Advice) {
  expect play(seed, :stubborn(advice)).paper.archive.replies.is_empty()
}

test "the first column brings news from Mrs. Abbott and two readers" (seed: u64, reason: Detail) {
  var game = Game.new(seed)
  events = game.advise(:quiet_word, reason)
  expect events is [:printed(0), :reported(first), :reported(_), :reported(_)]
    and first.letter.writer == "Mrs. Abbott"
  expect game.paper.subscribers == 300 + events.sum(event => event.gain())
}

test "a false distinction leaves the same complaint open, until the editor has had enough" {
  var game = Game.new(1), turn = 0
  while game.stage is :advising(_) {
    _ = game.advise(Advice.all[turn % 3], :habit)
    turn += 1
  }

  :defending(complaint) = copy game.stage else panic("nobody complained")
  while game.paper.subscribers >= 200 {
    expect game.stage == :defending(complaint)
    expect game.answer(:distinguish(:habit)) == [:rejected(complaint, :habit)]
  }

  expect game.stage == :over(:dropped) and game.paper.archive.replies.is_empty()
}

test "each kind of reply has its price" {
  (answer, price): (Answer, Int) = each(
    (:distinguish(:trouble), 5),
    (:withdraw, 5),
    (:keep_silent, 10),
    (:distinguish(:promise), 0),
  )

  // In this town, the first two letters have the kind of trouble in common, and differ on promise.
  var game = Game.new(7)
  _ = game.advise(:foot_down, :trouble)
  _ = game.advise(:let_go, :trouble)
  expect game.answer(answer)[0].gain() == -price
}

test "a reader whose story has been in the paper follows that column" (seed: u64) {
  var game = Game.new(seed)
  while game.stage is :advising(_) {
    for event in game.advise(:quiet_word, :habit) {
      :reported(report) = event else continue
      same = game.paper.archive.columns.find_where(it => it.letter.scene == report.letter.scene)
      expect same is none or same == report.followed
    }
  }
}
