import ./samples { unwrapped }

const puzzlement = "The typesetter can't use that here."

// Returns the desk after each word of `lines` has been typed as a line of its own.
fn played(town: u64, change_week: ChangeWeek, lines: Str) -> Desk {
  var desk = Desk.new(town, change_week)
  for line in lines.words() { _ = desk.respond(line) }
  desk
}

// Mrs. Yoder is quoting No. 1. The two cases share the kind of trouble, and differ on promise.
fn accused() -> Desk { played(7, usual_change_week, "c1 a1") }

// Plays these lines in town 7, which changes its mind before week 2. There, "a4" is right for the
// first letter before the change, and wrong for it after.
fn after_change(lines: Str) -> Desk { played(7, 2, lines) }

// Mrs. Okafor is quoting No. 2. Behind her are Mr. Novak with No. 1, which differs from the new
// case in details 1, 3, 4 and 5, and Mrs. Delgado with No. 3, which differs in 2, 3, 4 and 6.
fn with_queue(lines: Str = "") -> Desk { played(12, usual_change_week, "b2 a5 a1 c1 {lines}") }

test "advice can be changed until it has a reason" {
  var desk = Desk.new(7), direct = Desk.new(7)
  expect desk.greeting().contains("What do you advise Mrs. Abbott?")
  expect desk.respond("a").starts_with("Which detail decided it? \"Let it go, because...\"")
  _ = desk.respond("c")
  printed = desk.respond("3")
  expect printed.contains("| Put your foot down, because a promise was made.")
  expect printed.contains("WEEK 2 OF 12") and printed == direct.respond("c3")
}

test "a change of tune brings a complaint" {
  var desk = played(7, usual_change_week, "c1")
  expect desk.respond("a1").contains("You told Mrs. Abbott, in No. 1,")
}

test "a line that doesn't suit the moment changes nothing" {
  var desk = Desk.new(7)
  expect desk.respond(each("3", "w", "s", "ladder")).starts_with(puzzlement)
  expect desk.respond("look") == Desk.new(7).waiting()

  desk = accused()
  expect desk.respond(each("a", "b2", "9")).starts_with(puzzlement)
  expect desk.respond("look") == accused().waiting()
}

test "a false distinction is refused, and a true one goes into the code" {
  var desk = accused()
  refusal = desk.respond("1")
  expect refusal.contains("no difference at all") and refusal.contains("What is the difference?")
  expect desk.respond("3").contains("WEEK 3 OF 12")
  expect desk.respond("code").contains("- Except where nothing was promised")
}

test "a complaint can be met by withdrawing or by silence" {
  var desk = accused()
  (typed, noted) = each(("w", "(repealed)"), ("s", "- Yet "))
  expect desk.respond(typed).contains("WEEK 3 OF 12") and desk.respond("code").contains(noted)
}

test "old columns can be read, and unprinted ones can't" {
  var desk = accused()
  expect desk.respond("read 1").contains("borrowed my ladder")
  expect desk.respond("columns").count("| No. ") == 2
  number = each(-1, 0, 3, Int.min_value(), Int.max_value())
  expect desk.respond("read {number}").starts_with("You haven't printed a No. {number}.")
}

test "resigning closes the desk and prints the code, but not the town's secret" {
  var desk = accused()
  page = desk.respond("quit")
  expect page.contains("Article 1.") and not desk.is_open()
  expect not unwrapped(page).contains("What matters here")
}

test "no line upsets the desk" (town: u64, lines: List<Text>) {
  var desk = Desk.new(town)
  for line in lines {
    if desk.is_open() { expect desk.respond(line).ends_with("\n") }
  }
}

test "whoever shares a bedroom under a mother-in-law's portrait isn't a Miss" {
  var desk = accused()
  week = desk.respond("3").cut_text("WEEK 3").1 else panic("the week didn't end")
  expect week.contains("My mother-in-law") and not week.contains("-- Miss ")
}

test "a plea leaves the letter, and any advice that awaits its reason, as they were" {
  var desk = after_change(each("a4 b", "c1 b"))
  stage = copy desk.game.stage
  expect desk.respond("times 1").starts_with("Mr. Grimsby ")
  expect desk.game.stage == stage and not desk.respond("look").contains("Stop press")
  expect desk.respond("2").contains("| Have a quiet word, because ")
}

test "there's no plea for a column that came after the change, or never came" {
  var desk = after_change("a4 a2")
  before = desk.waiting()
  expect desk.respond("times {each(-1, 0, 2, 3, Int.min_value(), Int.max_value())}")
    .starts_with(puzzlement)
  expect desk.waiting() == before
}

test "there's no plea for a withdrawn column, or in a town that never changes" {
  var desk = after_change("a4 c4 w"), steady = Desk.new(7, change_week: 0)
  expect desk.game.stage is :advising(_) and desk.respond("times 1").starts_with(puzzlement)
  _ = steady.respond("a4")
  expect steady.respond("times 1").starts_with(puzzlement)
}

test "at a complaint, t and times say the same, and only of the column that's quoted" {
  var desk = after_change("a4 c4"), other = after_change("a4 c4")
  expect desk.respond("times 2").starts_with(puzzlement)
  accepted = desk.respond("t")
  expect accepted.contains("No. 1 is marked outdated.") and accepted.contains("WEEK 3 OF 12")
  expect other.respond("times 1") == accepted
}

test "a complaint before the change doesn't offer a plea, or take one" {
  var desk = accused()
  refusal = desk.respond(each("t", "times 1"))
  expect refusal.starts_with(puzzlement) and refusal.ends_with("(keep a dignified silence)\n")
}

test "refused pleas leave the same complaint open, until the editor has had enough" {
  var desk = after_change("c1 a1")
  stage = copy desk.game.stage
  for _ in 0..5 {
    expect desk.respond("t").contains("not having it") and desk.game.stage == stage
  }

  expect desk.respond("t").contains("with 195 subscribers") and not desk.is_open()
}

test "help lists both forms of the plea" {
  var desk = Desk.new(7)
  lines = desk.respond("help").lines()
  expect lines.any(it => it.starts_with("times 3 ")) and lines.any(it => it.starts_with("t "))
  expect lines.all(it => it.size <= 78)
}

test "with nobody else waiting, or if it's turned down, all is just the reply" {
  var desk = accused(), plain = accused()
  reply = each("1", "3", "w", "s")
  expect desk.respond("all {reply}") == plain.respond(reply)
}

test "a difference that was turned down isn't given to anyone else" {
  var desk = with_queue("all4"), plain = with_queue("4")
  expect desk.respond("2") == plain.respond("2")
}

const not_for_novak = """
  No. 1 says "first time" too, so difference 2 won't do for Mr. Novak. It still
  goes for anyone behind.


  """

// She's the last in the queue.
const not_for_delgado = """
  No. 3 says "in-laws" too, so difference 1 won't do for Mrs. Delgado. It still
  goes for anyone behind.


  """

test "someone whose case doesn't differ in that way asks in full, at no cost" {
  var desk = with_queue(), plain = with_queue()
  speech = "Mr. Novak stops you outside the bank:"
  expect desk.respond("all 2") == plain.respond("2").replace(speech, not_for_novak + speech)
  expect desk.respond("look").starts_with(not_for_novak + speech)
  expect desk.respond("all 2") == plain.respond("2")

  desk = with_queue()
  printed = desk.respond("all 1")
  expect printed.contains("Mr. Novak asks the same about No. 1.") and printed.count("asks the") == 1
  expect printed.ends_with(not_for_delgado + with_queue("1 1").waiting())
  expect not printed.contains("subscribers)")
}

test "where only the menu is repeated, the player isn't told again why they ask" {
  var desk = with_queue("all2"), plain = with_queue("2")
  line = each("2", "all 6", "t", "ladder", "help", "code", "columns", "read 1")
  expect desk.respond(line) == plain.respond(line)
}

test "the difference still goes for those behind them" {
  var desk = with_queue("all2")
  printed = desk.respond(each("3", "w", "s"))
  expect printed.contains("Mrs. Delgado asks the same about No. 3.")
  expect printed.contains("Mrs. Delgado compares the two: \"a habit\" then,")
  expect printed.contains("WEEK 5 OF 12")
}

test "it goes for them after a plea too" {
  var desk = played(84, 4, "b4 b2 b6 c1 all5")
  printed = desk.respond("t")
  expect printed.starts_with("Mr. Sato sighs.") and printed.contains("WEEK 5 OF 12")
  expect printed.contains("Mrs. Lum asks the same about No. 1.\n\nMrs. Lum compares the two:")
}

test "a new all replaces it, but only if it's taken" {
  expect with_queue("all2 allw").game.paper.archive == with_queue("2 w w").game.paper.archive
  expect with_queue("all2 all1").waiting() == not_for_delgado + with_queue("2 1").waiting()
  expect with_queue("all2 all6 3").game.paper.archive == with_queue("2 6 3 2").game.paper.archive
}

test "complainers in later weeks are heard in full, and get the reply that's typed for them" {
  (once, by_hand) =
    each(("all3", "3 3 3"), ("allw", "w w w"), ("alls", "s s s"), ("all2 3", "2 3 2"))
  var desk = with_queue(once), plain = with_queue(by_hand), speeches = 0
  for line in "a1 w w w b1 w w w c2 w w w".words() {
    if not desk.is_open() { break }
    printed = desk.respond(line)
    expect printed == plain.respond(line)
    speeches += printed.count("You are shown the clipping.")
  }

  expect speeches > 0
}

test "help lists all" {
  var desk = Desk.new(7)
  expect desk.respond("help").lines().any(it => it.starts_with("all 3 "))
}
