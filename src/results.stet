// The letters that say how a piece of advice turned out.
import ./archive { Advice, Archive, Column }
import ./clippings { number, tags }
import ./letter { Letter }
import ./news { Report }
import ./page { indented, paragraph }
import ./situation { Fact }
import ./town { Outcome }

fn happy_endings(advice: Advice) -> List<Text> {
  match advice {
    :let_go => [
      "Two days later <he> put it all right unasked, and there was a pie.",
      "I have not slept so well in years, and <he> has been almost thoughtful.",
      "It blew over, and I am told I have a very Christian face.",
      "It turns out I minded less than I thought. We are going to the fair together.",
      "<He> was so unnerved by my kindness that <he> apologized for something else.",
      "Peace reigns, and I have taken up watercolors with the time saved.",
      "It came right by itself, and I have enjoyed being the bigger person enormously.",
    ]
    :quiet_word => [
      "<He> turned pink, and it was all put right by supper.",
      "<He> took the hint, and we are both pretending there was no hint.",
      "<He> said <he> had been meaning to bring it up, and I let <him> think so.",
      "It was settled over coffee, and not one voice was raised.",
      "There was a long pause, then an apology, then sherry.",
      "<He> has mended <his> ways and believes it was <his> own idea.",
      "It worked so well that I am looking around for someone else to murmur at.",
    ]
    :foot_down => [
      "<He> has been a lamb ever since, and a stranger has shaken my hand.",
      "<He> says <he> never respected me until now.",
      "I had an apology in writing by the second post.",
      "It has not happened again, and I find I am an inch taller.",
      "The feeling on our street is that it was high time.",
      "<He> sulked for a day and has been charming since.",
      "It did the trick, and I have been asked to run for the school board.",
    ]
  }
}

// Each of these is the player's clue that the town cares about this fact.
fn regrets(fact: Fact) -> List<Text> {
  match fact {
    :first_time => [
      "People ask how I could do that over a first offense, and I have no answer.",
      "\"Once,\" <he> keeps saying. \"I did it once.\" The street agrees with <him>.",
      "For a first slip it was thought savage, and I am off the picnic committee.",
      "<He> had a clean record, and the ladies of the Auxiliary have signed something.",
      "It was only the once, as I am reminded daily, by children.",
    ]
    :habit => [
      "<He> has done it again already. A habit wants more than that, everyone says.",
      "With <his> record, <he> took it as encouragement.",
      "I am told that with a repeat offender I might as well have sung to <him>.",
      "Someone who has done it before does it again, it seems, and by Thursday.",
      "<He> is an old hand at this, and has outlasted better people than me.",
    ]
    :no_promise => [
      "<He> asked what exactly <he> had promised, and I had to look at my shoes.",
      "The general view is that you cannot hold someone to a word never given.",
      "As nothing had been promised, it is I who am thought to owe the apology.",
      "\"Show me where I promised,\" <he> said, and I could not.",
      "There having been no promise, I am said to make up rules and then enforce them.",
    ]
    :promise => [
      "Now it is understood that a promise made to me does not count.",
      "<He> has since broken two more promises, seeing how cheap they come.",
      "My own mother says that a broken word deserved more than that.",
      "They set store by a promise here, and I am thought to have let the side down.",
      "Having got away with one promise, <he> is now making them freely.",
    ]
    :hard_times => [
      "With all <his> troubles, I am now known as the one who kicks people when they are down.",
      "<He> wept, what with the year <he> has had, and the butcher no longer greets me.",
      "Given <his> hard luck, a collection has been taken up for <him>, against me.",
      "The minister has called, to ask if I had heard what <he> is going through.",
      "It is felt that <he> had enough to bear without me.",
    ]
    :good_times => [
      "Nothing has changed, and people wonder why I coddle someone so well off.",
      "<He> is so comfortable that <he> did not even notice.",
      "The feeling is that someone doing that nicely could have stood a good deal more.",
      "One makes allowances for the unfortunate, I am told, and <he> is not one.",
      "<He> goes on prospering, now partly at my expense.",
    ]
    :favor_owed => [
      "<He> reminded me what I owe <him>, with dates, and I am now \"the ingrate.\"",
      "After all <he> has done for me, people say. They say it to my face.",
      "It was remembered that I am in <his> debt, and the favor has been called in.",
      "They keep accounts of favors here, and mine has been read aloud.",
      "<He> says that next time I need help I can write to the newspaper.",
    ]
    :nothing_owed => [
      "Since I owe <him> nothing, people conclude that I am simply afraid of <him>.",
      "I was never in <his> debt, but <he> now behaves as though I were.",
      "My friends ask why I tiptoe around someone who has never done a thing for me.",
      "People assume I must owe <him> something, and are guessing what.",
      "With no debt to tie my hands, they say, I had no excuse for going so easy.",
    ]
    :private => [
      "Nobody knew a thing until I made a fuss, and it is the fuss they object to.",
      "It had been a private matter. It is now a skit at the Grange, and I am the villain.",
      "<He> says that a thing nobody knew about might have been left to lie, and others agree.",
      "Until then it was our secret. Now it has a nickname.",
      "It is thought poor form to have stirred up what nobody had heard of.",
    ]
    :public => [
      "With the whole town watching, that made me the town doormat.",
      "Everyone was waiting to see what I would do, and they want their money back.",
      "The whole town saw me take it, and now others are trying the same thing.",
      "A public wrong wants a public answer, says the barber, and he says it to everyone.",
      "With everybody looking on, it was taken for a surrender.",
    ]
    :borrowing | :turns | :in_laws => panic("no town cares which kind of trouble it is")
  }
}

const disasters: List<Text> = [
  "Cancel my subscription, and my sister's.",
  "I now do my shopping in the next county.",
  "I have lined the hen house with your column.",
  "You will be hearing from my nephew, who is nearly a lawyer.",
  "We have had to change churches.",
]

fn pick(sentences: [Text], turn: Size) -> Text { sentences[turn % sentences.size] }

fn blame(outcome: Outcome) -> Fact? {
  if outcome is :badly(fact) | :terribly(fact) { fact } else { none }
}

fn ending(outcome: Outcome, advice: Advice, earlier: [Outcome]) -> Text {
  turn = earlier.count(it => blame(it) == blame(outcome))
  match outcome {
    :well => pick(happy_endings(advice), turn)
    :badly(fact) => pick(regrets(fact), turn)
    :terribly(fact) => {
      "{pick(regrets(fact), turn)} {pick(disasters, earlier.count(it => it is :terribly(_)))}"
    }
  }
}

fn action(letter: Letter, advice: Advice) -> Str {
  match advice {
    :let_go => letter.scene.let_go
    :quiet_word => letter.scene.quiet_word
    :foot_down => letter.scene.foot_down
  }
}

// Why a reader thought that this column was meant for them.
fn analogy(reader: Letter, column: Column) -> Text {
  fact = column.rule().fact
  told = "You told {column.letter.writer} \"{column.advice.words}"
  if not reader.situation.has(fact) {
    "{told}.\" Your reason doesn't fit me, but the rest seemed near enough"
  } else if reader.scene == column.letter.scene {
    "{told}, because {fact.clause},\" and it might have been my own letter"
  } else {
    "{told}, because {fact.clause}.\" What goes for {column.letter.scene.subject} goes for "
      + reader.scene.subject
  }
}

table verdict(outcome: Outcome) -> Str {
  :well        => "It went well"
  :badly(_)    => "It went badly"
  :terribly(_) => "It was a disaster"
}

// `earlier` has the outcomes reported so far, so that the same one can be worded differently.
pub fn result_letter(archive: Archive, report: Report, earlier: [Outcome]) -> Text {
  letter = report.letter
  column = archive.columns[report.followed]
  story = "{action(letter, column.advice)}. {ending(report.outcome, column.advice, earlier)}"
  (who, words) = if report.did_ask {
    ("took your advice", "I {story}")
  } else {
    (
      "followed {number(report.followed)} without asking",
      "{letter.scene.opening} {analogy(letter, column)}, so I {story}",
    )
  }

  paragraph("{letter.writer} {who}. {verdict(report.outcome)}.")
    + indented("    ", "{tags(letter.situation)}\n{letter.fill(words)}")
}
