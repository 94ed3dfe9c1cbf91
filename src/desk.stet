// The columnist's desk: takes a typed line, and returns what to print.
import ./archive { Advice, only_adds }
import ./clippings
import ./code { code_of_manners }
import ./command { Command, advice_key, detail_key }
import ./farewell { farewell }
import ./game { Answer, ChangeWeek, Game, fewest_subscribers, season_weeks, usual_change_week }
import ./news { Event }
import ./page { capitalized, heading, paragraph, spaced }
import ./results { result_letter }
import ./situation { Detail, Situation }
import ./town { Outcome }

const welcome = """
  YOU TOLD MRS. ABBOTT

  You are the new "Dear Neighbor" of the Tuttle Falls Bugle. Mr. Grimsby, the
  editor, shows you to a desk.

  "One letter a week, for {season_weeks} weeks. Give your advice, and say which detail
  decided it. Go carefully: people here clip these things out and live by them,
  and they notice if you change your tune. This town has its own ideas about
  which details matter, and the mail will teach you. If we fall below {fewest_subscribers}
  subscribers, you're out."

  Type help at any time.

  """

fn stop_press(game: Game) -> Text {
  example = game.oldest_pleadable() else panic("the latest column can't have been withdrawn")
  """
    -- Stop press --

    A new minister has come to Tuttle Falls, and has preached for two hours. "The
    town has changed its mind about what matters," says Mr. Grimsby, "but it still
    has your old clippings. If one was right then and is wrong now, say so." (To
    say so of No. {example + 1}, type times {example + 1}.)

    """
}

const help = """
  a, b, c    Choose your advice. You can change it until you give a reason.
  1 to 6     Name a detail, as your reason or as the difference between cases.
  b3         Give advice and its reason at once.
  w, s       Meet a complaint by withdrawing the old column, or with silence.
  all 3      Give that difference to the rest of this week's complainers too,
             wherever it's true. You can also say all w or all s.
  times 3    Once the town has changed its mind, say that No. 3 was right
             before and is wrong now. If you're mistaken, it costs you.
  t          Meet a complaint by saying that of the column that's quoted.
  code       Print the code of manners so far.
  columns    Print all your columns. To see a letter too, type read 2.
  look       Show again what's waiting for you.
  quit       Resign.

  Readers follow the column most like their own trouble, and go above all by
  its stated reason. They respect your exceptions and withdrawals. When advice
  goes badly, the letter says which detail the town thinks you overlooked.

  """

pub type Desk {
  game: Game,
  draft: Advice? = none,           // Advice that's waiting for its reason.
  answer_for_all: Answer? = none,  // It goes for the rest of this week's complainers.
  outcomes_shown: List<Outcome> = [],
  has_resigned: Bool = false,
}
  // Nothing that the player types takes anything out of the archive.
  claim every method { only_adds((old @game).paper.archive, @game.paper.archive) }
  // A week's column is printed with no reply to it, and with none left over from the week before.
  claim every method {
    if @game.paper.archive.columns.size != (old @game).paper.archive.columns.size {
      @answer_for_all is none and @game.paper.archive.replies == (old @game).paper.archive.replies
    }
  }

pub fn Desk.new(town: u64, change_week: ChangeWeek = usual_change_week) -> Desk {
  Desk { game: Game.new(town, change_week) }
}

pub fn Desk.is_open(self) -> Bool { not @has_resigned and @game.stage is not :over(_) }

pub fn Desk.greeting(self) -> Text { spaced([welcome, @waiting()]) }

pub fn Desk.respond(edit self, line: Str) -> Text {
  require @is_open()

  archive = @game.paper.archive
  shown = match command.parse(line) else return @puzzled() {
    :advice(advice) => return @choose(advice, none)
    :advice_and_detail(advice, reason) => return @choose(advice, reason)
    :detail(detail) => return if @draft is some(advice) {
      @choose(advice, detail)
    } else {
      @answer(:distinguish(detail))
    }
    :withdraw => return @answer(:withdraw)
    :keep_silent => return @answer(:keep_silent)
    :answer_all(answer) => return @answer(answer, is_for_all: true)
    :times(number) => return @plead(number.checked_sub(1))
    :times_for_quoted => return @plead(@quoted())
    :look => return @waiting()
    :quit => return @resign()
    :help => help
    :code => code_of_manners(archive)
    :columns => clippings.all_clippings(archive)
    :read(number) => clippings.back_number(archive, number)
  }

  spaced([shown, @question()])
}

pub fn Desk.resign(edit self) -> Text {
  @has_resigned = true
  farewell(@game.paper, none)
}

fn Desk.puzzled(self) -> Text {
  spaced(["The typesetter can't use that here. (Type help for the commands.)\n", @question()])
}

fn Desk.choose(edit self, advice: Advice, reason: Detail?) -> Text {
  if @game.stage is not :advising(_) { return @puzzled() }
  detail = reason else {
    @draft = advice
    return @question()
  }

  @draft = none
  @answer_for_all = none
  asked = @pending()
  events = @game.advise(advice, detail)
  @carry_on(asked, events)
}

fn Desk.answer(edit self, answer: Answer, is_for_all: Bool = false) -> Text {
  if @game.stage is not :defending(_) { return @puzzled() }
  asked = @pending()
  events = @game.answer(answer)
  if is_for_all and events[0] is :replied(_, _) { @answer_for_all = answer }
  @carry_on(asked, events)
}

fn Desk.quoted(self) -> Int? {
  if @game.stage is :defending(complaint) { complaint.cited } else { none }
}

fn Desk.plead(edit self, column: Int?) -> Text {
  at = column else return @puzzled()
  if not @game.can_plead(at) { return @puzzled() }
  asked = @pending()
  events = @game.plead(at)
  @carry_on(asked, events)
}

// Says which letter or complaint is waiting, and is cheaper to keep than the whole stage.
type Pending = letter(week: Size) | complaint(week: Size, cited: Size)

fn Desk.pending(self) -> Pending? {
  printed = @game.paper.archive.columns.size
  match @game.stage {
    :advising(_) => :letter(printed + 1)
    :defending(complaint) => :complaint(printed, complaint.cited)
    :over(_) => none
  }
}

// Tells what came of a move, and gives any answer that's for all to those who come next. `asked` is
// what was pending before the move.
fn Desk.carry_on(edit self, asked: Pending?, events: [Event]) -> Text {
  var blocks = List<Text>()
  for event in events { blocks.push(@narrate(event)) }

  if @answer_for_all is some(answer) {
    for event in @game.repeat(answer) {
      if event is :replied(complaint, _) {
        blocks.push(paragraph(clippings.same_question(complaint)))
      }

      blocks.push(@narrate(event))
    }
  }

  blocks.push(if @pending() == asked { @question() } else { @waiting() })
  spaced(blocks)
}

fn Desk.narrate(edit self, event: Event) -> Text {
  archive = @game.paper.archive
  story = match event {
    :printed(at) => "The Bugle goes to press.\n" + clippings.clipping(archive, at)
    :replied(complaint, reply) => paragraph(clippings.reception(archive, complaint, reply))
    :rejected(complaint, detail) => paragraph(clippings.rejection(archive, complaint, detail))
    :rebuffed(complaint) => paragraph(clippings.rebuff(complaint))
    :reported(report) => {
      letter = result_letter(archive, report, @outcomes_shown)
      @outcomes_shown.push(report.outcome)
      if report.did_ask { spaced(["-- The mail --\n", letter]) } else { letter }
    }
    :mind_changed => stop_press(@game)
  }

  story + gain_line(event.gain())
}

fn gain_line(gain: Int) -> Text {
  if gain == 0 {
    ""
  } else {
    "    ({if gain > 0 { "+" } else { "" }}{gain} subscribers)\n"
  }
}

// Whatever is waiting for the player, with the question that it raises.
fn Desk.waiting(self) -> Text {
  paper = @game.paper
  match @game.stage {
    :advising(letter) => {
      week = paper.archive.columns.size + 1
      title = heading("WEEK {week} OF {season_weeks}: {paper.subscribers} SUBSCRIBERS")
      spaced([title, clippings.request(letter), @question()])
    }
    :defending(complaint) => {
      speech = spaced([clippings.accusation(paper.archive, complaint), @question()])

      // While there's a difference for all, only someone whom it doesn't fit is left waiting.
      some(:distinguish(detail)) = @answer_for_all else return speech
      spaced([paragraph(clippings.misfit(paper.archive, complaint, detail)), speech])
    }
    :over(ending) => farewell(paper, ending)
  }
}

fn Desk.question(self) -> Text {
  match @game.stage {
    :advising(letter) => if @draft is some(advice) {
      "Which detail decided it? \"{capitalized(advice.words)}, because...\"\n"
        + detail_menu(letter.situation)
    } else {
      "What do you advise {letter.writer}?\n"
        + Advice.all.map(it => "  {advice_key(it)}  {capitalized(it.words)}\n").join("")
    }
    :defending(complaint) => {
      letter = @game.paper.archive.latest().letter
      quoted = clippings.number(complaint.cited)
      plea = if @game.can_plead(complaint.cited) {
        "  t  (say that times have changed since {quoted})\n"
      } else {
        ""
      }

      "What is the difference? \"In {letter.writer}'s case...\"\n"
        + detail_menu(letter.situation)
        + "  w  (withdraw {quoted})\n  s  (keep a dignified silence)\n{plea}"
    }
    :over(_) => panic("nothing is asked once the season is over")
  }
}

fn detail_menu(situation: Situation) -> Text {
  Detail.all.map(detail => "  {detail_key(detail)}  {situation.fact(detail).clause}\n").join("")
}
