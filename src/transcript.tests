// Plays whole seasons at random, and has a scrapbook audit them from nothing but the printed text.
// This shares no logic with the game, so keep it that way.
import random
import ./cuttings { between, blocks_of, kind_of, position_in, read_cutting }
import ./desk { Desk }
import ./game { ChangeWeek }
import ./phrasebook { advice_words }
import ./scrapbook { Scrapbook }

// Someone who plays a season at random, and has the scrapbook check each page that comes back.
type Audit {
  desk: Desk,
  rng: random.Rng,
  book: Scrapbook,
  page: List<Text> = [],  // What came back from the last line that was entered.
  met: Coverage = Coverage {},
}

// The rarer things that an audit has met. Nothing is checked against these.
type Coverage {
  suggested: Int? = none,  // The cutting that the stop press gave as its example.
  repeats: List<Repeat> = [],
  misfits: Int = 0,  // How many complainers asked in full, though there was a reply for all.
}

// A reply that went to a later complainer, and the line that had just been typed.
data Repeat { reply: Text, typed: Text }

fn Coverage.note(edit self, typed: Str, for_all: Text?, page: [Text]) {
  for at, block in page {
    match (kind_of(block), for_all) {
      (some(:stop_press), _) => @suggested = position_in(page[at + 1], ",")
      (some(:same_question), some(reply)) => @repeats.push(Repeat { reply, typed })
      (some(:accusation), some(_)) => @misfits += 1
      else => {}
    }
  }
}

fn audit(town: u64, change_week: ChangeWeek, seed: u64, says_all: Bool = false) -> Audit {
  var season = Audit {
    desk: Desk.new(town, change_week),
    rng: random.new(seed),
    book: Scrapbook { town, change_week },
  }

  season.book.read(blocks_of(season.desk.greeting()))
  while season.desk.is_open() {
    season.make_move(says_all)
    if season.desk.is_open() { season.look_around() }
  }

  season.book.check_last_page(season.page)
  season
}

// Types a line, and reads all that comes back.
fn Audit.enter(edit self, typed: Str) {
  output = @desk.respond(typed)
  expect output.lines().all(line => line.size <= 78)
  @page = blocks_of(output)
  @book.note_typed(typed, @page)
  @met.note(typed, @book.for_all, @page)
  @book.read(@page)
}

// Returns what a line would print, without making the move.
fn Audit.rehearse(self, typed: Str) -> Text {
  var rehearsal = copy @desk
  rehearsal.respond(typed)
}

fn Audit.make_move(edit self, says_all: Bool) {
  if not @book.cuttings.is_empty() and @rng.below(2) == 0 {
    @plead()
  } else if @book.quoted is none {
    @advise()
  } else {
    lead = if says_all and @rng.below(2) == 0 { "all " } else { "" }
    reply = ["1", "2", "3", "4", "5", "6", "w", "s"][@rng.below(8)]
    @enter(lead + reply)
  }
}

// Answers the week's letter in one line or in two, and checks that this is what's printed.
fn Audit.advise(edit self) {
  (advice, reason) = (@rng.below(3), @rng.below(6))
  key = Char(u8('a' + advice))
  if @rng.below(2) == 0 {
    @enter("{key}{reason + 1}")
  } else {
    @enter("{key}")
    expect @desk.respond("look").lower_ascii().contains("\"{advice_words[advice]}, because...\"")
    @enter("{reason + 1}")
  }

  printed = @book.latest()
  expect printed.advice == advice_words[advice] and printed.reason == printed.tags[reason]
}

// Pleads for some column, in order or not. Most mistaken pleas are dropped, so that seasons last.
fn Audit.plead(edit self) {
  typed = if @rng.below(3) == 0 { "t" } else { "times {@rng.below(@book.cuttings.size + 2)}" }
  if @rehearse(typed).contains("not having it") and @rng.below(4) > 0 { return }
  @enter(typed)
}

// Checks what can be asked for between moves.
fn Audit.look_around(edit self) {
  @look_back()
  if @book.quoted is not none { @look_at_complaint() }
  if @page.find("-- Stop press --") is some(at) { @try_suggestion(@page[at + 1]) }
}

// An old letter, and all of the columns, still read as they first did.
fn Audit.look_back(edit self) {
  at = @rng.below(@book.cuttings.size)
  blocks = blocks_of(@desk.respond("read {at + 1}"))
  expect blocks[0] == @book.requests[at].text and read_cutting(blocks[1]) == @book.cuttings[at]
  columns = blocks_of(@desk.respond("columns")).filter(block => block.starts_with("No. "))
  expect columns.map(block => read_cutting(block)) == @book.cuttings
}

// `look` repeats all that the complainer came with, and then the clipping and the menu.
fn Audit.look_at_complaint(edit self) {
  blocks = blocks_of(@desk.respond("look"))
  expect blocks[..blocks.size - 2] == @book.speech()
}

// What the stop press says to type is heard as a plea.
fn Audit.try_suggestion(self, notice: Str) {
  expect @rehearse(between(notice, ", type ", ".)")).starts_with("Mr. Grimsby ")
}

test "what's printed keeps to the rules, whatever the player does" (
  town: u64,
  change_week: ChangeWeek,
  seed: u64,
) {
  _ = audit(town, change_week, seed, says_all: each(false, true))
}

test "the audit meets exceptions, withdrawals and whole seasons" {
  books = List.filled_by(40, seed => audit(u64(seed), 0, u64(seed)).book)
  expect books.sum(book => book.replies.count(reply => reply.said is :exception(_))) > 40
  expect books.any(book => book.cuttings.any(cutting => cutting.mark == :withdrawn))
  expect books.any(book => book.replies.any(reply => reply.said == :silence))
  expect books.any(book => book.cuttings.size == 12)
  expect books.any(book => book.subscribers < 200) and books.any(book => book.subscribers >= 200)
  expect Set.of(books.flat_map(book => book.results.filter_map(it => it.blamed))).size == 10
}

test "the audit meets seasons that see the change, and seasons that end too soon" {
  audits = List.filled_by(44, seed => audit(u64(seed), 2 + seed % 11, u64(seed)))
  books = audits.map(it => it.book)
  expect books.count(book => book.has_changed) > 10
  expect Set.of(audits.filter_map(it => it.met.suggested)).size >= 3
  expect books.any(book => not book.has_changed and book.cuttings.size + 1 == book.change_week)
}

test "the audit meets every kind of plea, and an outdated column that's later withdrawn" {
  books = List.filled_by(60, seed => audit(u64(seed), 3 + seed % 4, u64(seed)).book)
  pleas = books.flat_map(book => book.pleas)
  expect Set.of(pleas.map(plea => (plea.was_accepted, plea.at_complaint))).size == 4
  expect books.any(book => {
    book.pleas.any(plea => plea.was_accepted and book.cuttings[plea.about].mark == :withdrawn)
  })
}

test "the audit meets every reply for all, and differences that don't fit everyone" {
  audits = List.filled_by(80, seed => audit(u64(seed), 3 + seed % 4, u64(seed), says_all: true))
  repeats = audits.flat_map(it => it.met.repeats)
  expect Set.of(repeats.map(it => it.reply)).size == 8
  expect audits.sum(it => it.met.misfits) > 5
  expect repeats.any(it => not it.typed.starts_with("all "))
}
