// How a person would understand the game's sentences: the telling words of each one, filed by hand
// under what they mean. Never build this from the game's own tables, or it would share their slips.
// A new sentence fails the tests until its words are filed here.

// A meaning, and the phrases that give it away, in lower case.
data Entry { meaning: Text, phrases: List<Text> }

// Reads paragraphs of the form "meaning: phrase, phrase".
fn entries(page: Str) -> List<Entry> {
  page.split_text("\n\n").map(paragraph => {
    line = paragraph.replace("\n", " ")
    (meaning, some(phrases)) = line.cut_text(": ") else panic("no colon in {line}")
    Entry { meaning, phrases: phrases.split_text(", ").map(it => "{it}") }
  })
}

fn meanings(book: [Entry], text: Str) -> List<Text> {
  lower = text.lower_ascii()
  book.filter(it => it.phrases.any(phrase => lower.contains(phrase))).map(it => it.meaning)
}

// The tags of the facts that a letter states, in the order that a column lists them.
pub fn facts_told(text: Str) -> List<Text> { meanings(letters, text) }

const letters = entries(letter_phrases)

const letter_phrases = """
  borrowing: borrowed my, i lent, has my lawn mower, took my rowboat

  taking turns: all the driving, i share, his turn, 's turn

  in-laws: -in-law

  first time: never kept, until now, prompt with everything else, never held on, never left
  anything, always done his share, never helped herself, never dodged, never missed, usually off,
  never shirked, never so much as, never stayed, always sat quietly, never taken credit, never put
  up

  a habit: did the same, the third, last summer too, just the same, four others, same last month,
  the very same, since new year's, does it every, like this every, last year too, did it with my,
  follows the bugle, already one

  no promise: never settled, nothing was said, no day was named, did not discuss, set no term,
  never actually said, never did agree, no rota, no agreement, never formally agreed, never made
  any rule, nobody ever undertook, never said she, no date, never been spoken of, no conditions,
  never asked him, no understanding

  a promise: he promised, had promised, his word, solemn word, swore, vowed, shook hands, this one
  was on him

  hard times: out of work, a bad year, things are hard, dog died, wretched time

  good times: very nicely, rude health, won a ham, wants for nothing, never been better off,
  thriving, fortune smiles

  favor owed: i do owe, i am in his debt, i am in her debt, something for keeping quiet, a good
  turn

  nothing owed: owe him nothing, owe her nothing, never done me a favor, not beholden, owe him
  none, owe her none, not in his debt, not in her debt

  private: nobody else knows, no further than, not told a soul, not got wind, no one else has
  noticed, not generally known

  town talk: the whole town, everyone has heard, talk of the town, all over town
  """

// Each fact's tag, and how it's worded as a reason.
const reasons: List<(Text, Text)> = [
  ("borrowing", "it is a matter of borrowing"),
  ("taking turns", "it is a matter of taking turns"),
  ("in-laws", "it is a matter of in-laws"),
  ("first time", "it is the first time"),
  ("a habit", "it has happened before"),
  ("no promise", "nothing was promised"),
  ("a promise", "a promise was made"),
  ("hard times", "they are having a hard time"),
  ("good times", "they are doing nicely"),
  ("favor owed", "you owe them a favor"),
  ("nothing owed", "you owe them nothing"),
  ("private", "nobody else knows"),
  ("town talk", "the whole town knows"),
]

pub fn clause_of(tag: Str) -> Text {
  (reasons.first_where(it => it.0 == tag) else panic("what is {tag}?")).1
}

pub fn tag_of(clause: Str) -> Text {
  (reasons.first_where(it => it.1 == clause) else panic("what is {clause}?")).0
}

// From the gentlest to the firmest.
pub const advice_words: List<Text> = ["let it go", "have a quiet word", "put your foot down"]
