// Plays whole seasons at random, and checks the spec against nothing but the printed text, as a
// reader with a scrapbook would. This shares no logic with the archive, so keep it that way.
import random
import ./desk { Desk }
import ./situation { Fact }

// A column as it was printed. `reason` is the tag of the fact that its ruling gives.
data Cutting {
  writer: Text,
  tags: List<Text>,
  ruling: Text,
  advice: Text,
  reason: Text,
  is_withdrawn: Bool = false,
}

type Scrapbook {
  cuttings: List<Cutting> = [],
  exceptions: List<(Text, Text)> = [],  // A ruling, and the tag that it doesn't apply to.
  ignored: List<Text> = [],             // The rulings that were met with silence this week.
  quoted: Int? = none,                  // The cutting in the open complaint.
}

fn between(text: Str, start: Str, end: Str) -> Text {
  (_, some(rest)) = text.cut_text(start) else panic("no {start} in {text}")
  (inside, some(_)) = rest.cut_text(end) else panic("no {end} in {rest}")
  inside
}

fn position_in(text: Str, end: Str) -> Int {
  (between(text, "No. ", end).to_int() else panic("no number in {text}")) - 1
}

fn tags_in(block: Str) -> List<Text> { between(block, "[", "]").split_text(", ").map(it => "{it}") }

// Splits at blank lines, and undoes the wrapping.
fn blocks_of(output: Str) -> List<Text> {
  output.split_text("\n\n").map(block => block.words().filter(word => word != "|").join(" "))
}

fn read_cutting(block: Str) -> Cutting {
  ruling = between(block, "] ", ". ")
  (advice, some(clause)) = ruling.cut_text(", because ") else panic("no reason in {ruling}")
  fact = Fact.all.first_where(it => it.clause == clause) else panic("what is {clause}?")
  writer = between(block, " To ", ", about")
  Cutting { writer, tags: tags_in(block), ruling, advice: advice.lower_ascii(), reason: fact.tag }
}

fn Scrapbook.latest(self) -> Cutting { @cuttings[@cuttings.size - 1] }

fn Scrapbook.is_good_for(self, cutting: Cutting, tags: [Text]) -> Bool {
  not cutting.is_withdrawn and not @exceptions.any(((ruling, tag)) => {
    ruling == cutting.ruling and tags.has(tag) and not cutting.tags.has(tag)
  })
}

fn Scrapbook.is_contradicted(self, cutting: Cutting) -> Bool {
  latest = @latest()
  cutting.advice != latest.advice
    and latest.tags.has(cutting.reason)
    and @is_good_for(cutting, latest.tags)
    and not @ignored.has(cutting.ruling)
}

fn Scrapbook.score(self, cutting: Cutting, tags: [Text]) -> Int {
  if not @is_good_for(cutting, tags) { return 0 }
  tags.filter(tag => cutting.tags.has(tag)).sum(tag => if tag == cutting.reason { 4 } else { 1 })
}

// Works out what a typed reply should do, and checks that the town agrees.
fn Scrapbook.note_reply(edit self, quoted: Int, typed: Str, reception: Str) {
  earlier = copy @cuttings[quoted]
  if typed == "w" {
    for edit cutting in @cuttings {
      if cutting.ruling == earlier.ruling { cutting.is_withdrawn = true }
    }
  } else if typed == "s" {
    @ignored.push(earlier.ruling)
  } else {
    tag = @latest().tags[(typed.to_int() else panic("not a detail")) - 1]
    differs = not earlier.tags.has(tag)
    expect reception.contains("that is a difference") == differs
    expect reception.contains("no difference at all") == not differs
    if not differs { return }
    @exceptions.push((earlier.ruling, tag))
  }

  @quoted = none
}

fn Scrapbook.read(edit self, block: Str) {
  if block.starts_with("The Bugle goes to press.") {
    expect position_in(block, ". To") == @cuttings.size
    @cuttings.push(read_cutting(block))
    @ignored.clear()
    expect @latest().tags.has(@latest().reason)
  } else if block.contains("every bit as true") {
    at = position_in(block, ",")
    earlier = @cuttings[at]
    expect block.contains("You told {earlier.writer}, in No. {at + 1}, \"{earlier.ruling}.\"")
    expect block.contains("for {@latest().writer}, and yet now you say \"{@latest().advice}.\"")
    expect @is_contradicted(earlier)
    @quoted = at
  } else if block.starts_with("You are shown the clipping.") {
    expect read_cutting(block) == @cuttings[@quoted else panic("nobody complained")]
  } else if block == "-- The mail --" {
    expect not @cuttings.any(cutting => @is_contradicted(cutting))
  } else if block.contains("without asking") {
    at = position_in(block, " without")
    scores = @cuttings.map(cutting => @score(cutting, tags_in(block)))
    expect scores[at] >= 4 and at == scores.find_last_where(score => score == scores.max())
    expect block.contains("You told {@cuttings[at].writer} \"{@cuttings[at].advice}")
  }
}

fn Scrapbook.check_code(self, blocks: [Text]) {
  articles = blocks.filter(block => block.starts_with("Article "))
  expect articles.sum(article => article.count("Except where")) == @exceptions.size
  for at, cutting in @cuttings {
    title = "Where {clause_of(cutting.reason)}, {cutting.advice}."
    article = articles.first_where(it => it.contains(title)) else panic("no article says {title}")
    mark = if cutting.is_withdrawn { ", withdrawn" } else { "" }
    expect article.contains("{cutting.writer} (No. {at + 1}{mark})")
    for (ruling, tag) in @exceptions {
      if ruling == cutting.ruling { expect article.contains("Except where {clause_of(tag)}:") }
    }
  }
}

fn clause_of(tag: Str) -> Str {
  (Fact.all.first_where(it => it.tag == tag) else panic("what is {tag}?")).clause
}

fn audit(town: u64, seed: u64) -> Scrapbook {
  var desk = Desk.new(town), book = Scrapbook {}, rng = random.new(seed)
  while desk.is_open() {
    quoted = book.quoted
    typed: Text = if quoted is none {
      "{Char(u8('a' + rng.below(3)))}{1 + rng.below(6)}"
    } else {
      ["1", "2", "3", "4", "5", "6", "w", "s"][rng.below(8)]
    }

    output = desk.respond(typed)
    expect output.lines().all(line => line.size <= 78)
    blocks = blocks_of(output)
    if quoted is some(at) { book.note_reply(at, typed, blocks[0]) }
    for block in blocks { book.read(block) }
    if not desk.is_open() { book.check_code(blocks) }
  }

  book
}

test "what's printed keeps to the rules, whatever the player does" (town: u64, seed: u64) {
  _ = audit(town, seed)
}

test "the audit meets exceptions, withdrawals and whole seasons" {
  books = List.filled_by(40, seed => audit(u64(seed), u64(seed)))
  expect books.sum(book => book.exceptions.size) > 40
  expect books.any(book => book.cuttings.any(cutting => cutting.is_withdrawn))
  expect books.any(book => book.cuttings.size == 12)
}
