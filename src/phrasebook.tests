// How a person would understand the game's sentences: the telling words of each one, filed by hand
// under what they mean. Never build this from the game's own tables, or it would share their slips.
// A new sentence fails the tests until its words are filed here.

// A meaning, and the phrases that give it away, in lower case.
data Entry { meaning: Text, phrases: List<Text> }

// Reads paragraphs of the form "meaning: phrase, phrase".
fn entries(page: Str) -> List<Entry> {
  page.split_text("\n\n").map(paragraph => {
    line = paragraph.replace("\n", " ")
    (meaning, some(phrases)) = line.cut_text(": ") else panic("no colon in {line}")
    Entry { meaning, phrases: phrases.split_text(", ").map(it => "{it}") }
  })
}

fn meanings(book: [Entry], text: Str) -> List<Text> {
  lower = text.lower_ascii()
  book.filter(it => it.phrases.any(phrase => lower.contains(phrase))).map(it => it.meaning)
}

// The tags of the facts that a letter states, in the order that a column lists them.
pub fn facts_told(text: Str) -> List<Text> { meanings(letters, text) }

const letters = entries(letter_phrases)

const letter_phrases = """
  borrowing: borrowed my, i lent, has my lawn mower, took my rowboat

  taking turns: all the driving, i share, his turn, 's turn

  in-laws: -in-law

  first time: never kept, until now, prompt with everything else, never held on, never left
  anything, always done his share, never helped herself, never dodged, never missed, usually off,
  never shirked, never so much as, never stayed, always sat quietly, never taken credit, never put
  up

  a habit: did the same, the third, last summer too, just the same, four others, same last month,
  the very same, since new year's, does it every, like this every, last year too, did it with my,
  follows the bugle, already one

  no promise: never settled, nothing was said, no day was named, did not discuss, set no term,
  never actually said, never did agree, no rota, no agreement, never formally agreed, never made
  any rule, nobody ever undertook, never said she, no date, never been spoken of, no conditions,
  never asked him, no understanding

  a promise: he promised, had promised, his word, solemn word, swore, vowed, shook hands, this one
  was on him

  hard times: short of money, a bad year, things are hard, dog died, wretched time

  good times: very nicely, rude health, won a ham, wants for nothing, never been better off,
  thriving, fortune smiles

  favor owed: i do owe, i am in his debt, i am in her debt, something for keeping quiet, a good
  turn

  nothing owed: owe him nothing, owe her nothing, never done me a favor, not beholden, owe him
  none, owe her none, not in his debt, not in her debt

  private: nobody else knows, no further than, not told a soul, not got wind, no one else has
  noticed, not generally known

  town talk: the whole town, everyone has heard, talk of the town, all over town
  """

// What a letter is about, in the words that a column's heading would use.
pub fn subject_told(text: Str) -> Text {
  [subject] = meanings(subjects, text) else panic("what is this about? {text}")
  subject
}

const subjects = entries(subject_phrases)

const subject_phrases = """
  the ladder: my ladder

  the casserole dish: casserole

  the lawn mower: my lawn mower

  the funeral hat: black hat

  the mystery novel: a mystery novel

  the rowboat: my rowboat

  the driving: all the driving

  the altar flowers: altar flowers

  the lunch check: lunch together

  the shared path: a front path

  the party line: a telephone line

  the bridge night: bridge four

  the kitchen: my kitchen

  the sofa: on the sofa

  the roast: carving knife

  the pickle recipe: my pickle recipe

  the drum: marching drum

  the portrait: portrait of herself
  """

// The circumstances on which a text takes both sides. It's empty if all of the text can be so.
pub fn contradictions(text: Str) -> List<Text> {
  assumed = meanings(circumstances, text)
  assumed.filter(it => assumed.has("not {it}"))
}

const circumstances = entries(circumstance_phrases)

// What sentences take for granted, apart from their own facts.
const circumstance_phrases = """
  in work: the cannery

  not in work: out of work, laid off, lost his job, lost her job

  at home all along: still on the sofa, since monday

  not at home all along: just back from, been away

  in company: bridge four, our five-year-old, our bedroom, my own table, passing off

  not in company: the two of us

  winter: snow

  not winter: tomatoes, with a tan

  married: mother-in-law, father-in-law

  not married: -- miss

  spoke up: over the fence, remarked to, suggested to, as a friend, in the pantry, privately

  not spoke up: hold my tongue, held my tongue
  """

// What a writer says that they did, and what came of it.
pub data Story {
  deeds: List<Text>,         // The advice that they acted on.
  joys: List<Text> = [],     // The advice that they say worked.
  regrets: List<Text> = [],  // The tags of the facts that they were blamed for overlooking.
  is_disaster: Bool = false,
}

// Reads a letter with a result, once its wrapping has been undone.
pub fn story_told(letter: Str) -> Story {
  lead = if letter.contains(" without asking.") { ", so I " } else { "] I " }
  (_, some(story)) = letter.cut_text(lead) else panic("nothing is done in {letter}")
  Story {
    deeds: meanings(deeds, story),
    joys: meanings(joys, story),
    regrets: meanings(regrets, story),
    is_disaster: disasters.any(phrase => story.contains(phrase)),
  }
}

const deeds = entries(deed_phrases)
const joys = entries(joy_phrases)
const regrets = entries(regret_phrases)

const disasters: List<Text> = [
  "Cancel my", "next county", "hen house", "my nephew", "change churches",
]

const deed_phrases = """
  let it go: said nothing, admired the fern, was a meadow, nobody i know shall die, decided for
  myself, fishing from the bank, went on driving, with a good grace, how the weather was, shoveled
  the lot, sending postcards, the good chairs, learned to look, a second sofa, the fork as well,
  best pickles, cotton in my ears, dressing in the closet

  have a quiet word: over the fence, a meaning look, if i might borrow, might need the hat, had
  found out yet, look at my boat, remarked to, suggested to, and coughed, with a bow on it, might
  be pausing, longing to see, mentioned whose, as a friend, in the pantry, privately, might live
  at, more justice

  put your foot down: carried the ladder home, tipped the fern out, took the mower, lifted the hat
  off, a bill at, left him there, drove past, locked the vestry, ordered the lobster, the whole of
  the snow, played the accordion, put out the lights, stood there until, moved to the lawn, until
  further notice, lawyer's letter, sent the child, returned the portrait
  """

const joy_phrases = """
  let it go: right unasked, slept so well, blew over, minded less, my kindness, peace reigns,
  right by itself

  have a quiet word: turned pink, took the hint, meaning to bring it up, over coffee, then sherry,
  own idea, to murmur at

  put your foot down: been a lamb, never respected me, apology in writing, an inch taller, high
  time, sulked for a day, did the trick
  """

const regret_phrases = """
  first time: first offense, did it once, first slip, clean record, only the once

  a habit: a habit wants, with his record, with her record, repeat offender, done it before, old
  hand

  no promise: what exactly, word never given, nothing had been promised, show me where i promised,
  no promise

  a promise: a promise made to me, two more promises, broken word, store by a promise, away with
  one promise

  hard times: when they are down, what with the year, hard luck, is going through, enough to bear

  good times: so well off, so comfortable, doing that nicely, is not one, prospering

  favor owed: the ingrate, has done for me, i am in his debt, i am in her debt, accounts of
  favors, next time i need help

  nothing owed: owe him nothing, owe her nothing, was never in, never done a thing for me, assume
  i must owe, no debt

  private: nobody knew, private matter, our secret, nobody had heard

  town talk: whole town, everyone was waiting, public wrong, everybody looking
  """

// The facts that a maxim is about, and the advice that it supports.
pub fn moral_told(maxim: Str) -> (List<Text>, List<Text>) {
  (meanings(maxim_topics, maxim), meanings(maxim_morals, maxim))
}

const maxim_topics = entries(topic_phrases)
const maxim_morals = entries(moral_phrases)

const topic_phrases = """
  borrowing: a loan, find their way home, what is lent

  taking turns: comes out even, count to two, a turn

  in-laws: you married, family, the vows

  first time: gets one, stitch in time, first time

  a habit: argue with the weather, a habit, twice

  no promise: never made, read minds, a contract

  a promise: they meant it, a promise

  hard times: shipwreck, bring a pie, misfortune

  good times: happy person, the comfortable, can afford

  favor owed: interest, creditor, gratitude

  nothing owed: who is owed, clean books, owes nothing

  private: nobody knows, a whisper, no witnesses

  town talk: an audience, the town, in public
  """

const moral_phrases = """
  let it go: is a gift, comes out even, the whole set, everybody gets one, does not argue, nobody
  can break, which is something, do not present a bill, sin to spoil, call it interest, it is
  pleasant, hardly happened, forgiveness

  have a quiet word: when they are called, without help, in the pantry, not be a harpoon,
  introduced, cannot read minds, occasional poke, gently, a hint, coughed at, easy talk, can end in
  one, murmur

  put your foot down: not left in a will, comes around, one person only, time to stop, a policy,
  decency, not a weather forecast, not a license, should have some, not a life sentence, swallow
  nothing, strike, doormat
  """

// Each fact's tag, and how it's worded as a reason.
const reasons: List<(Text, Text)> = [
  ("borrowing", "it is a matter of borrowing"),
  ("taking turns", "it is a matter of taking turns"),
  ("in-laws", "it is a matter of in-laws"),
  ("first time", "it is the first time"),
  ("a habit", "it has happened before"),
  ("no promise", "nothing was promised"),
  ("a promise", "a promise was made"),
  ("hard times", "they are having a hard time"),
  ("good times", "they are doing nicely"),
  ("favor owed", "you owe them a favor"),
  ("nothing owed", "you owe them nothing"),
  ("private", "nobody else knows"),
  ("town talk", "the whole town knows"),
]

pub fn clause_of(tag: Str) -> Text {
  (reasons.first_where(it => it.0 == tag) else panic("what is {tag}?")).1
}

pub fn tag_of(clause: Str) -> Text {
  (reasons.first_where(it => it.1 == clause) else panic("what is {clause}?")).0
}

// From the gentlest to the firmest.
pub const advice_words: List<Text> = ["let it go", "have a quiet word", "put your foot down"]

// For each detail, in order, its tags from the gentler to the firmer. The kind of trouble is
// neither.
pub const detail_tags: List<List<Text>> = [
  ["borrowing", "taking turns", "in-laws"],
  ["first time", "a habit"],
  ["no promise", "a promise"],
  ["hard times", "good times"],
  ["favor owed", "nothing owed"],
  ["private", "town talk"],
]

// The position of the detail that Mrs. Abbott means by "whether...".
pub table detail_meant(question: Str) -> Int {
  "it had happened before"       => 1
  "a promise was made"           => 2
  "they were having a hard time" => 3
  "a favor was owed"             => 4
  "everybody knew"               => 5
  else                           => panic("what is {question}?")
}
