import ./command
import ./readers { closest }
import ./scenes { all_scenes }
import ./situation { Situation, all_situations }
import ./town { leaning }

// How a made-up player chooses advice.
type Style = wise | random | stubborn(Advice)

// Gives the best advice, for the weightiest reason that points that way.
fn wise_answer(town: Town, situation: Situation) -> (Advice, Detail) {
  advice = town.best_advice(situation)
  wanted: town.Leaning = if advice == :let_go { :gentler } else { :firmer }
  details = [town.chief, town.second, town.third]
  (advice, details.first_where(it => leaning(situation.fact(it)) == wanted) else town.chief)
}

// Whose turn it is to write in or to complain, and what each of them has sent in.
type Rota { names: List<Text>, stories: List<Scene>, turn: Int = 0, sent: List<Letter> = [] }

// Looks ahead in a new season's post. No season has as many turns as this.
fn Rota.new(post: Post) -> Rota {
  var for_names = copy post, for_stories = copy post
  Rota {
    names: List.filled_by(200, _ => for_names.complainer()),
    stories: List.filled_by(24, _ => for_stories.reader((_, _) => true).scene),
  }
}

fn Rota.would_repeat(self, story: Scene) -> Bool {
  @sent.filter(it => it.writer == @names[@turn]).any(earlier => {
    ["mother-in-law", "father-in-law", story.opening[..]].any(words => {
      story.opening.contains(words) and earlier.scene.opening.contains(words)
    })
  })
}

// Checks the names in what came of a move. A reader who has nothing to follow uses up a turn too.
fn Rota.check(edit self, events: [Event], game: Game) {
  reports = events.filter_map(event => if event is :reported(report) { report } else { none })
  if reports is [writer, ..] {
    for story in copy @stories[2 * writer.followed..2 * writer.followed + 2] {
      if reports[1..].first_where(it => it.letter.scene == story) is some(report) {
        while @would_repeat(story) { @turn += 1 }
        expect report.letter.writer == @names[@turn]
        @sent.push(report.letter)
      }

      @turn += 1
    }
  }

  if game.stage is :defending(complaint) {
    expect complaint.writer == @names[@turn]
    @turn += 1
  }
}

// Plays a season with true distinctions, which for the wise are those that the town cares about.
// It checks each letter as it comes, and who signs it.
fn play(seed: u64, style: Style, change_week: ChangeWeek = usual_change_week) -> Game {
  var game = Game.new(seed, change_week), rng = random.new(seed)
  var rota = Rota.new(game.paper.post)
  loop {
    town = game.paper.town
    var details = Detail.all.map(it => it)
    rng.shuffle(edit details)
    events = match game.stage {
      :advising(letter) => {
        check_letter(letter, game.paper)
        (advice, reason) = match style {
          :wise => wise_answer(town, letter.situation)
          :random => (Advice.all[rng.below(3)], details[0])
          :stubborn(advice) => (advice, details[0])
        }

        game.advise(advice, reason)
      }
      :defending(complaint) => {
        then = game.paper.archive.columns[complaint.cited].letter.situation
        now = game.paper.archive.latest().letter.situation
        if style == :wise { details = [town.chief, town.second, town.third] }
        found = details.first_where(it => then.fact(it) != now.fact(it))
        game.answer(if found is some(detail) { :distinguish(detail) } else { :withdraw })
      }
      :over(_) => return game
    }

    rota.check(events, game)
  }
}

// The average number of subscribers that a style of play ends with.
fn average(style: Style) -> Int {
  List.filled_by(20, seed => play(u64(seed), style).paper.subscribers).sum() / 20
}

test "good judgment wins readers, and guessing or never changing your tune loses them" {
  expect average(:wise) > 500
  expect average(:random) < first_subscribers
  expect average(:stubborn(each(Advice.all))) < first_subscribers
}

test "even the wise have some explaining to do, and they see out the season" (seed: u64) {
  game = play(seed, :wise)
  expect game.stage == :over(:finished) and game.paper.archive.columns.size == 12
  expect not game.paper.archive.replies.is_empty()
}

// Repeats only threaten late in a season, which the wise always reach.
test "readers and complainers take turns, and only those who'd repeat themselves are passed over" {
  _ = play(u64(each(0..100)), :wise)
}

test "someone who always gives the same advice is never accused" (seed: u64, advice: Advice) {
  expect play(seed, :stubborn(advice)).paper.archive.replies.is_empty()
}

test "the first column brings news from Mrs. Abbott and two readers" (seed: u64, reason: Detail) {
  var game = Game.new(seed)
  events = game.advise(:quiet_word, reason)
  expect events is [:printed(0), :reported(first), :reported(_), :reported(_)]
    and first.letter.writer == "Mrs. Abbott"
  expect game.paper.subscribers == 300 + events.sum(event => event.gain())
}

test "while every column stands, two readers write in each week" (seed: u64, reason: Detail) {
  var game = Game.new(seed)
  while game.stage is :advising(_) {
    expect game.advise(:quiet_word, reason).filter(event => event != :mind_changed).size == 4
  }
}

test "a false distinction leaves the same complaint open, until the editor has had enough" {
  var game = Game.new(1), turn = 0
  while game.stage is :advising(_) {
    _ = game.advise(Advice.all[turn % 3], :habit)
    turn += 1
  }

  :defending(complaint) = copy game.stage else panic("nobody complained")
  while game.paper.subscribers >= 200 {
    expect game.stage == :defending(complaint)
    expect game.answer(:distinguish(:habit)) == [:rejected(complaint, :habit)]
  }

  expect game.stage == :over(:dropped) and game.paper.archive.replies.is_empty()
}

test "each kind of reply has its price" {
  (answer, price): (Answer, Int) = each(
    (:distinguish(:trouble), 5),
    (:withdraw, 5),
    (:keep_silent, 10),
    (:distinguish(:promise), 0),
  )

  // In this town, the first two letters have the kind of trouble in common, and differ on promise.
  var game = Game.new(7)
  _ = game.advise(:foot_down, :trouble)
  _ = game.advise(:let_go, :trouble)
  expect game.answer(answer)[0].gain() == -price
}

// In this town, three people complain of the fourth column, quoting Nos. 2, 1 and 3. All three
// cases differ from it on promise, the first two on the kind of trouble, and the last two on
// hardship.
fn with_queue() -> Game {
  var game = Game.new(12)
  _ = game.advise(:quiet_word, :habit)
  _ = game.advise(:let_go, :favor)
  _ = game.advise(:let_go, :trouble)
  _ = game.advise(:foot_down, :trouble)
  game
}

test "each false distinction uses up a turn, though the same person asks again" {
  mistakes = each(0..3)
  var game = with_queue()
  names = Rota.new(game.paper.post).names
  for _ in 0..mistakes {
    expect game.answer(:distinguish(:gossip)) is [:rejected(complaint, _)]
      and complaint.writer == "Mrs. Okafor"
  }

  _ = game.answer(:withdraw)
  expect game.stage is :defending(next) and next.writer == names[mistakes]
}

test "a refused plea doesn't use up a turn" {
  var game = Game.new(7, change_week: 2)
  _ = game.advise(:foot_down, :trouble)
  names = Rota.new(game.paper.post).names
  expect game.plead(0) is [:rebuffed(_)]
  _ = game.advise(:let_go, :trouble)
  expect game.plead(0) is [:rebuffed(complaint)] and complaint.writer == names[0]
  expect game.answer(:withdraw) is [_, _, :reported(reader), ..]
    and reader.letter.writer == names[1]
}

test "repeating an answer is the same as giving it to each complainer" {
  answer: Answer = each(:distinguish(:promise), :withdraw, :keep_silent)
  var game = with_queue(), by_hand = with_queue()
  expect game.repeat(answer)
    == by_hand.answer(answer) + by_hand.answer(answer) + by_hand.answer(answer)
  expect game.stage is :advising(_) and game.stage == by_hand.stage
  expect game.paper.archive.replies.map(reply => reply.cited) == [1, 0, 2]
  expect game.repeat(answer).is_empty()
}

test "a difference is repeated only as far as it's true, and stopping costs nothing" {
  (detail, settled, quoted): (Detail, Int, Int) = each((:trouble, 2, 2), (:hardship, 0, 1))
  var game = with_queue()
  expect game.repeat(:distinguish(detail)).size == settled
  expect game.stage is :defending(complaint) and complaint.cited == quoted
  expect game.paper.subscribers == with_queue().paper.subscribers
}

test "a reader whose story has been in the paper follows that column" (seed: u64) {
  var game = Game.new(seed)
  while game.stage is :advising(_) {
    for event in game.advise(:quiet_word, :habit) {
      :reported(report) = event else continue
      same = game.paper.archive.columns.find_where(it => it.letter.scene == report.letter.scene)
      expect same is none or same == report.followed
    }
  }
}

// Checks each week's letter against the columns that came before it.
fn check_letter(letter: Letter, paper: Paper) {
  answered = paper.archive.columns.map(column => column.letter)
  expect not answered.any(it => it.situation == letter.situation or it.scene == letter.scene)
  week = answered.size + 1
  if week % 2 == 1 { return }

  untold = all_scenes.filter(scene => not answered.any(it => it.scene == scene))
  hard_cases = all_situations().filter(case => {
    followed = closest(paper.archive, case).map(at => paper.archive.columns[at].advice)
    followed != paper.town.best_advice(case)
      and untold.any(scene => scene.trouble == case.trouble)
      and not answered.any(it => it.situation == case)
  })

  expect hard_cases.is_empty() or hard_cases.has(letter.situation)
}

test "no letter repeats a case, and every second one is a hard case" (
  seed: u64,
  style: Style,
  change_week: ChangeWeek,
) {
  _ = play(seed, style, change_week)
}

// Each of these players gets one kind of trouble entirely right. The first four were once sent a
// case that they had already answered, and the last an easy one while there were hard ones left.
test "the letters keep to that rule for a player who leaves few hard cases" {
  (seed, moves) = each(
    (65, "a4 c4 b3 3 b4 5 a3 3 4 a6 6 a4 c4 1 6 a4 b4 1 3 b3 4 4 6"),
    (230, "c2 a2 c2 b4 4 6 c2 6 b4 4 c2 2 a6 6 b4 2 a2 2 a2"),
    (147, "c4 b4 a4 2 b4 2 a4 6 b6 6 c2"),
    (321, "b2 a4 6 c4 3 b6 6 c3 b4 4 2 a3 4 3 b3 4 a1 6"),
    (9, "c2 b3 3 c4 4 b2 2 b2 a2 2 3 a2 4"),
  )

  var game = Game.new(u64(seed), change_week: 0)
  for move in moves.words() { _ = game.make(move) }
  :advising(letter) = game.stage else panic("no letter came")
  check_letter(letter, game.paper)
}

fn Game.make(edit self, move: Str) -> List<Event> {
  match command.parse(move) {
    some(:advice_and_detail(advice, reason)) => @advise(advice, reason)
    some(:detail(detail)) => @answer(:distinguish(detail))
    some(:withdraw) => @answer(:withdraw)
    else => panic("{move} isn't a move")
  }
}

// In each of these, an exception and a withdrawal leave one kind of trouble with no column. Other
// people would sign the later letters if the ones that were never written counted as sent.
test "a reader who found nothing to follow hasn't told their story" {
  (seed, moves) = each(
    (247, "b2 a2 1 b2 w b2 b3 b2 b2 b3 b2 b2 b2 b2"),
    (219, "b2 c2 1 b2 w b2 b2 b3 b6 b2 b2 b2 b2 b6"),
    (104, "b6 a6 1 b6 w b6 b6 b5 b6 b6 b6 b4 b6 b6"),
  )

  var game = Game.new(u64(seed), change_week: 0)
  var rota = Rota.new(game.paper.post)
  for move in moves.words() {
    events = game.make(move)
    rota.check(events, game)
  }

  expect game.paper.archive.columns.size == 12 and rota.sent.size < 24
}
