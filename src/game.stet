// A season of the column. Each week has a letter, an answer, any complaints about the answer, and
// then news of how the advice in print has been working out. Partway through, the town changes its
// mind. This file has the moves, and game_terms.stet defines the terms that their claims use.
part game_terms

import random
import ./archive {
  Advice, Archive, Column, Reply, has_one_more_reply, is_most_alike, only_adds, was_outdated,
  was_taken_back,
}
import ./letter { Letter }
import ./mail { is_founded, is_mail, readers_letters, reports }
import ./news { Complaint, Event, Report, worth }
import ./post { Post }
import ./requests { is_fit_to_send, is_new, next_letter }
import ./scenes { Scene, all_scenes }
import ./situation { Detail, differ }
import ./town { Town }

pub const season_weeks = 12
pub const first_subscribers = 300
pub const fewest_subscribers = 200  // Below this, the editor drops the column.
const editor = "Mr. Grimsby"

// The town changes its mind just before this week's letter is chosen. It never does if this is 0.
pub type ChangeWeek = Int where it == 0 or 2 <= it <= season_weeks, "must be from 2 to 12, or 0"
pub const usual_change_week: ChangeWeek = 7

pub type Ending = finished | dropped
pub type Stage = advising(Letter) | defending(Complaint) | over(Ending)

pub type Answer = distinguish(Detail) | withdraw | keep_silent

pub type Paper {
  pub readonly town: Town,
  pub readonly former_town: Town? = none,  // What the town used to think, if it has changed.
  town_number: u64,
  change_week: ChangeWeek,
  pub readonly archive: Archive,
  pub readonly subscribers: Int,
  post: Post,
}

pub type Game { pub readonly paper: Paper, pub readonly stage: Stage }
  claim is_fitting(@stage, @paper.archive)
  claim is_on_schedule(@stage, @paper)
  claim if @stage is :advising(letter) { is_new(letter.situation, @paper.archive) }
  claim tells_each_story_once(@stage, @paper)
  claim changes_on_time(@stage, @paper)
  // No column is ever marked outdated unless the change overtook it.
  claim every reply in @paper.archive.replies {
    if reply.defense is :changed_times { is_overtaken(@paper, reply.cited) }
  }
  // A letter is judged when it comes, since a plea while it waits can make a hard case easy.
  claim every method {
    if @stage is :advising(letter) and @stage != old @stage {
      is_fit_to_send(letter, @paper.post, @paper.archive, @paper.town)
    }
  }
  // No move loses anything that was printed, or changes the town's mind a second time.
  claim every method { only_adds((old @paper).archive, @paper.archive) }
  claim every method { is_same_town(old @paper, @paper) }

pub fn Game.new(seed: u64, change_week: ChangeWeek = usual_change_week) -> Game {
  claim result.paper.town_number == seed and result.paper.change_week == change_week
  claim result.paper.archive.columns.is_empty() and result.paper.archive.replies.is_empty()
  claim result.stage is :advising(_) and result.paper.subscribers == 300

  var rng = random.new(seed)
  town = Town.new(edit rng)
  var post = Post.new(rng)
  stage: Stage = :advising(post.first_letter())
  Game {
    paper: Paper {
      town,
      town_number: seed,
      change_week,
      archive: Archive.new(),
      subscribers: first_subscribers,
      post,
    },
    stage,
  }
}

// Prints an answer to this week's letter, and returns what comes of it.
pub fn Game.advise(edit self, advice: Advice, reason: Detail) -> List<Event> {
  require @stage is :advising(_)
  spec was = (old @paper).archive

  // What's printed is this week's letter, with the advice and the reason that were given.
  claim old @stage is :advising(asked)
    and @paper.archive.columns == was.columns + [Column { letter: asked, advice, reason }]
  claim @paper.archive.replies == was.replies
  claim result.first() is some(:printed(at)) and at == was.columns.size
  claim every event in result { is_founded(event, @paper.archive, (old @paper).town) }
  claim has_mail_when_due(result, @stage, @paper.archive)
  claim announces_change(result, old @paper, self)
  claim @paper.post.sent == (old @paper).post.sent + readers_letters(result)
  claim @paper.subscribers == (old @paper).subscribers + result.sum(worth)

  :advising(letter) = @stage else panic("there's no letter to answer")
  @paper.archive.publish(Column { letter, advice, reason })
  (events, stage) = @paper.go_on(:printed(@paper.archive.columns.size - 1))
  @stage = stage
  events
}

// Answers the open complaint, and returns what comes of it.
pub fn Game.answer(edit self, answer: Answer) -> List<Event> {
  require @stage is :defending(_)
  claim old @stage is :defending(open)
    and result.first() is some(move)
    and is_ruling(move, (old @paper).archive, @paper.archive, open, answer)

  // After a false distinction the same person asks again, unless it has cost the player the column.
  claim if result.first() is some(:rejected(_, _)) {
    result.size == 1 and (@stage == old @stage or @stage == :over(:dropped))
  }

  // A reply that takes the paper below 200 ends the season before the mail can make up for it.
  claim if result.first() is some(move) and (old @paper).subscribers + worth(move) < 200 {
    result.size == 1 and @stage == :over(:dropped)
  }

  claim every event in result { is_founded(event, @paper.archive, (old @paper).town) }
  claim has_mail_when_due(result, @stage, @paper.archive)
  claim announces_change(result, old @paper, self)
  claim @paper.post.sent == (old @paper).post.sent + readers_letters(result)
  claim @paper.subscribers == (old @paper).subscribers + result.sum(worth)

  :defending(complaint) = @stage else panic("there's no complaint to answer")
  event = settle(edit @paper.archive, complaint, answer)
  if event is :rejected(_, _) {
    // This uses up a turn, as NOTES.md says. Every later name in the season depends on it.
    @paper.post.skip_turn()
    return @ask_again(event)
  }

  (events, stage) = @paper.go_on(event)
  @stage = stage
  events
}

// Gives an answer to each complainer in turn, for as long as there's one who would take it, and
// returns what comes of it.
pub fn Game.repeat(edit self, answer: Answer) -> List<Event> {
  spec was = (old @paper).archive

  // It stays within the week. The archive gains just the replies that are told of and paid for.
  claim @paper.archive.columns == was.columns
  claim @paper.archive.replies == was.replies + replies_in(result)
  claim @paper.subscribers == (old @paper).subscribers + result.sum(worth)
  claim every event in result { is_repeat_or_news(event, answer, was) }

  // It only stops at a complainer if the two cases are alike in the detail that was named.
  claim if @stage is :defending(open) {
    answer is :distinguish(detail)
      and not differ(
        was.columns[open.cited].letter.situation,
        was.latest().letter.situation,
        detail,
      )
  }

  // Nobody is heard once the paper is below 200, and no mail comes while someone is waiting.
  claim is_watched(result, (old @paper).subscribers)
  claim if @stage is :defending(_) {
    every event in result { event is :replied(_, _) }
  }

  claim if result.is_empty() { @stage == old @stage }
  claim every event in result { is_founded(event, @paper.archive, (old @paper).town) }
  claim announces_change(result, old @paper, self)
  claim @paper.post.sent == (old @paper).post.sent + readers_letters(result)

  var events = List<Event>()
  while @would_take(answer) {
    invariant @paper.archive.replies == was.replies + replies_in(events)
    invariant if @stage is :defending(_) {
      every event in events { event is :replied(_, _) }
    }

    events.append(@answer(answer))
  }

  events
}

// Whether someone is complaining, and this answer would satisfy them.
fn Game.would_take(self, answer: Answer) -> Bool {
  :defending(complaint) = @stage else return false
  :distinguish(detail) = answer else return true
  @paper.archive.differs_from_latest(complaint.cited, detail)
}

// Whether the player can say just now that times have changed since the column at `at`.
pub fn Game.can_plead(self, at: Int) -> Bool {
  claim result
    == (@paper.former_town is not none
      and 1 <= at + 1 < @paper.change_week
      and not (was_taken_back(@paper.archive, at) or was_outdated(@paper.archive, at))
      and (@stage is :advising(_) or (@stage is :defending(open) and open.cited == at)))

  is_in_order = match @stage {
    :advising(_) => true
    :defending(complaint) => complaint.cited == at
    :over(_) => false
  }

  is_in_order
    and @paper.former_town is not none
    and 0 <= at < @paper.change_week - 1
    and not @paper.archive.is_retired(at)
}

// The oldest column for which the player can say so, truly or not.
pub fn Game.oldest_pleadable(self) -> Size? {
  claim (result is none) == every at in 0..@paper.archive.columns.size { not @can_plead(at) }
  claim if result is some(oldest) {
    @can_plead(oldest) and every at in 0..oldest { not @can_plead(at) }
  }

  for at in 0..@paper.archive.columns.size {
    if @can_plead(at) { return at }
  }

  none
}

// Says that times have changed since the column at `at`, and returns what comes of it.
pub fn Game.plead(edit self, at: Size) -> List<Event> {
  require @can_plead(at)
  spec was = (old @paper).archive
  spec is_true = is_overtaken(old @paper, at)

  // The plea is accepted exactly if it's true. The archive records just that, or else nothing.
  claim if is_true {
    result.first() is some(:replied(heard, reply))
      and heard.cited == at
      and @paper.archive.replies.last() == reply
      and has_one_more_reply(was, @paper.archive, at, :changed_times)
  } else {
    result.first() is some(:rebuffed(heard)) and heard.cited == at and @paper.archive == was
  }

  // Unless a complaint is settled, the same letter or complaint waits, or the column is dropped.
  claim if is_true and old @stage is :defending(_) {
    has_mail_when_due(result, @stage, @paper.archive)
  } else {
    result.size == 1 and (@stage == old @stage or @stage == :over(:dropped))
  }

  claim every event in result { is_founded(event, @paper.archive, (old @paper).town) }
  claim announces_change(result, old @paper, self)
  claim @paper.post.sent == (old @paper).post.sent + readers_letters(result)
  claim @paper.subscribers == (old @paper).subscribers + result.sum(worth)

  complaint = if @stage is :defending(open) {
    open
  } else {
    Complaint { writer: editor, cited: at }
  }

  event = @paper.hear_plea(complaint)
  settles_complaint = @stage is :defending(_) and event is :replied(_, _)
  if not settles_complaint { return @ask_again(event) }
  (events, stage) = @paper.go_on(event)
  @stage = stage
  events
}

fn Paper.hear_plea(edit self, complaint: Complaint) -> Event {
  former = @former_town else panic("times haven't changed")
  column = @archive.columns[complaint.cited]
  case = column.letter.situation
  if column.advice != former.best_advice(case) or column.advice == @town.best_advice(case) {
    return :rebuffed(complaint)
  }

  @archive.outdate(complaint.cited)
  :replied(complaint, @archive.replies[@archive.replies.size - 1])
}

fn settle(edit archive: Archive, complaint: Complaint, answer: Answer) -> Event {
  proved require archive.is_departure(complaint.cited)
  claim is_ruling(result, old archive, archive, complaint, answer)

  // The complaint is still open exactly when the player is told that it is.
  claim (result is :rejected(_, _)) == archive.is_departure(complaint.cited)

  match answer {
    :distinguish(detail) => if not archive.distinguish(complaint.cited, detail) {
      return :rejected(complaint, detail)
    }
    :withdraw => archive.withdraw(complaint.cited)
    :keep_silent => archive.keep_silent(complaint.cited)
  }

  :replied(complaint, archive.replies[archive.replies.size - 1])
}

// Follows a move that settles nothing. The same letter or complaint still waits, unless the cost
// ends the season.
fn Game.ask_again(edit self, move: Event) -> List<Event> {
  proved require @stage is :defending(_)
    or (@stage is :advising(_) and @paper.former_town is not none)

  if @paper.charge(move.gain()) is :dropped { @stage = :over(:dropped) }
  [move]
}

// Follows any other move, until the player has another to make. Returns all that happened,
// beginning with the move, and where that leaves them.
fn Paper.go_on(edit self, move: Event) -> (List<Event>, Stage) {
  require move is not :reported(_) | :mind_changed
  proved require not was_outdated(@archive, @archive.columns.size - 1)
  proved require @former_town is none or @change_week <= @archive.columns.size
  claim @archive == old @archive and is_same_town(old self, self)
  claim result.0.first() == move
  claim is_fitting(result.1, @archive)
  claim if result.1 is :advising(letter) { is_fit_to_send(letter, @post, @archive, @town) }
  claim has_mail_when_due(result.0, result.1, @archive)
  claim if old @subscribers + worth(move) < 200 { result.0.size == 1 }
  claim if @archive.columns.size <= 12 { is_on_schedule(result.1, self) }
  claim @subscribers == old @subscribers + result.0.sum(worth)
  claim every event in result.0 { is_founded(event, @archive, old @town) }
  claim @post.sent == (old @post).sent + readers_letters(result.0)

  if @charge(move.gain()) is :dropped { return ([move], :over(:dropped)) }
  if @archive.complaint() is some(cited) {
    return ([move], :defending(Complaint { writer: @post.complainer(), cited }))
  }

  var events = reports(edit @post, @archive, @town)
  gain = events.sum(event => event.gain())
  events.insert(0, move)
  if @charge(gain) is :dropped { return (events, :over(:dropped)) }
  if @archive.columns.size >= season_weeks { return (events, :over(:finished)) }
  if @archive.columns.size + 1 == @change_week {
    @former_town = @town
    @town = @town.changed(@town_number)
    events.push(:mind_changed)
  }

  (events, :advising(next_letter(edit @post, @archive, @town)))
}

type Verdict = kept | dropped

// Counts the subscribers that were won or lost, and returns what the editor makes of the total.
fn Paper.charge(edit self, gain: Int) -> Verdict {
  @subscribers += gain
  if @subscribers < fewest_subscribers { :dropped } else { :kept }
}
