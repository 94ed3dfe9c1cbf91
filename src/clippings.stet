// How letters, columns and the arguments about them look in print.
import ./archive { Archive, Column, Reply }
import ./command { detail_key }
import ./letter { Letter }
import ./maxims { maxim }
import ./news { Complaint }
import ./page { capitalized, indented, paragraph, spaced }
import ./situation { Detail, Situation }

pub fn number(at: Size) -> Text { "No. {at + 1}" }

// A situation in shorthand.
pub fn tags(situation: Situation) -> Text {
  "[{situation.facts().map(fact => fact.tag).join(", ")}]"
}

pub fn request(letter: Letter) -> Text {
  indented("    ", "Dear Neighbor,\n{letter.body()}") + "        -- {letter.writer}\n"
}

// The sentence that gives a column's advice and its reason. Accusers quote it word for word.
pub fn ruling(column: Column) -> Text {
  "{capitalized(column.advice.words)}, because {column.rule().fact.clause}."
}

// The word that marks a column that no longer stands.
pub fn retirement(archive: Archive, at: Size) -> Str? {
  if archive.is_withdrawn(at) {
    "withdrawn"
  } else if archive.is_outdated(at) {
    "outdated"
  } else {
    none
  }
}

pub fn clipping(archive: Archive, at: Size) -> Text {
  column = archive.columns[at]
  letter = column.letter
  mark = if retirement(archive, at) is some(word) { " ({word})" } else { "" }
  lines = [
    "{number(at)}{mark}. To {letter.writer}, about {letter.scene.subject}.",
    tags(letter.situation),
    "{ruling(column)} {maxim(column.rule().fact, column.advice)}",
  ]

  indented("  | ", lines.join("\n"))
}

pub fn all_clippings(archive: Archive) -> Text {
  if archive.columns.is_empty() { return "You haven't printed anything yet.\n" }
  spaced(List.filled_by(archive.columns.size, at => clipping(archive, at)))
}

// The column with this printed number, below the letter that it answered.
pub fn back_number(archive: Archive, printed_number: Int) -> Text {
  if not (1 <= printed_number <= archive.columns.size) {
    return "You haven't printed a No. {printed_number}.\n"
  }

  at = printed_number - 1
  spaced([request(archive.columns[at].letter), clipping(archive, at)])
}

const manners: List<Text> = [
  "writes, in green ink",
  "stops you outside the bank",
  "telephones during your supper",
  "has been keeping a scrapbook",
  "leaves a note under your windshield wiper",
  "rises at the end of choir practice",
  "is waiting on your porch",
]

const demands: List<Text> = [
  "I should like to know the difference.",
  "Which is it to be? Some of us are trying to live by this.",
  "I have read both to my parrot, and neither of us can see the difference.",
  "Is there one law for one street and another for the next?",
  "Kindly explain the difference, as I have money on it.",
]

pub fn accusation(archive: Archive, complaint: Complaint) -> Text {
  earlier = archive.columns[complaint.cited]
  latest = archive.latest()
  turn = archive.replies.size
  words = "You told {earlier.letter.writer}, in {number(complaint.cited)}, \"{ruling(earlier)}\" "
    + "That reason is every bit as true for {latest.letter.writer}, and yet now you say "
    + "\"{latest.advice.words}.\" {demands[turn % demands.size]}"

  spaced([
    paragraph("{complaint.writer} {manners[turn % manners.size]}:") + indented("    ", words),
    "You are shown the clipping.\n" + clipping(archive, complaint.cited),
  ])
}

// Stands in for the accusation when the player has already said what the reply is.
pub fn same_question(complaint: Complaint) -> Text {
  "{complaint.writer} asks the same about {number(complaint.cited)}."
}

// Says why the difference that was given for all hasn't answered this complaint.
pub fn misfit(archive: Archive, complaint: Complaint, detail: Detail) -> Text {
  fact = archive.columns[complaint.cited].letter.situation.fact(detail)
  "{number(complaint.cited)} says \"{fact.tag}\" too, so difference {detail_key(detail)} won't do "
    + "for {complaint.writer}. It still goes for anyone behind."
}

pub fn reception(archive: Archive, complaint: Complaint, reply: Reply) -> Text {
  earlier = archive.columns[reply.cited]
  match reply.defense {
    :distinction(fact) => {
      then = earlier.letter.situation.fact(fact.detail)
      "{complaint.writer} compares the two: \"{then.tag}\" then, \"{fact.tag}\" now. "
        + "\"Well, that is a difference.\" It goes into the code: where {reply.rule.fact.clause}, "
        + "{reply.rule.advice.words}, except where {fact.clause}."
    }
    :withdrawal => {
      "You withdraw {number(reply.cited)}, and any other column that said \"{ruling(earlier)}\" "
        + "{complaint.writer} is gracious about it, at length. {earlier.letter.writer} is not."
    }
    :silence => "You say nothing. {complaint.writer} repeats your silence all over town."
    :changed_times => {
      "{complaint.writer} sighs. \"Well, times have changed.\" "
        + "{number(reply.cited)} is marked outdated."
    }
  }
}

pub fn rejection(archive: Archive, complaint: Complaint, detail: Detail) -> Text {
  earlier = archive.columns[complaint.cited].letter
  "{complaint.writer} taps the clipping. \"That is no difference at all. It says "
    + "'{earlier.situation.fact(detail).tag}' for {earlier.writer} too.\""
}

pub fn rebuff(complaint: Complaint) -> Text {
  "{complaint.writer} is not having it. "
    + "\"Times have nothing to do with {number(complaint.cited)}.\""
}
