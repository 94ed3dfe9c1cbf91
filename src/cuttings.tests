// Cuts a printed page into blocks, and reads letters and columns out of them, for the audit in
// transcript.tests. This shares no logic with the game, so keep it that way.
import ./phrasebook { facts_told, tag_of }

// A column as it was printed. `reason` is the tag of the fact that its ruling gives.
pub data Cutting {
  writer: Text,
  subject: Text,
  tags: List<Text>,
  ruling: Text,
  advice: Text,
  reason: Text,
  maxim: Text,
  mark: Mark?,
}

pub type Mark = withdrawn | outdated

// This week's letter. Its tags are made out from its sentences.
pub data Request { writer: Text, tags: List<Text>, text: Text }

// The kinds of block that are known by their words, and where in the block those come. What's said
// to a reply or a plea is known by what was typed.
pub table Kind   | place: Place | words: Str {
  misfit         | :anywhere    | "won't do for"
  week           | :start       | "== WEEK"
  stop_press     | :whole       | "-- Stop press --"
  request        | :start       | "Dear Neighbor,"
  advice_menu    | :start       | "What do you advise"
  reason_menu    | :start       | "Which detail decided it?"
  reply_menu     | :start       | "What is the difference?"
  column         | :start       | "The Bugle goes to press."
  accusation     | :anywhere    | "every bit as true"
  same_question  | :anywhere    | " asks the same about "
  clipping       | :start       | "You are shown the clipping."
  mail           | :whole       | "-- The mail --"
  writers_result | :anywhere    | "took your advice"
  readers_result | :anywhere    | "without asking"
}

type Place = whole | start | anywhere

// Splits at blank lines, and undoes the wrapping.
pub fn blocks_of(output: Str) -> List<Text> {
  output.split_text("\n\n").map(block => block.words().filter(word => word != "|").join(" "))
}

pub fn kind_of(block: Str) -> Kind? {
  kinds = Kind.all.filter(kind => match kind.place {
    :whole => block == kind.words
    :start => block.starts_with(kind.words)
    :anywhere => block.contains(kind.words)
  })

  expect kinds.size <= 1
  kinds.first()
}

pub fn between(text: Str, start: Str, end: Str) -> Text {
  (_, some(rest)) = text.cut_text(start) else panic("no {start} in {text}")
  (inside, some(_)) = rest.cut_text(end) else panic("no {end} in {rest}")
  inside
}

pub fn position_in(text: Str, end: Str) -> Int {
  (between(text, "No. ", end).to_int() else panic("no number in {text}")) - 1
}

pub fn tags_in(block: Str) -> List<Text> {
  between(block, "[", "]").split_text(", ").map(it => "{it}")
}

pub fn read_cutting(block: Str) -> Cutting {
  ruling = between(block, "] ", ". ")
  (advice, some(clause)) = ruling.cut_text(", because ") else panic("no reason in {ruling}")
  writer = between(block, " To ", ", about")
  Cutting {
    writer,
    subject: between(block, ", about ", "."),
    tags: tags_in(block),
    ruling,
    advice: advice.lower_ascii(),
    reason: tag_of(clause),
    maxim: block.cut_text("{ruling}. ").1 else panic("no maxim in {block}"),
    mark: Mark.all.first_where(mark => block.contains(" ({mark.name}). To ")),
  }
}

pub fn read_request(block: Str) -> Request {
  (body, some(writer)) = block.cut_text(" -- ") else panic("{block} isn't signed")
  Request { writer, tags: facts_told(body), text: block }
}
