// A letter to the column, and how its situation is put into words.
import ./page { capitalized }
import ./scenes { Scene }
import ./situation { Detail, Fact, Situation }

pub data Letter {
  writer: Text,
  offender: Text,
  scene: Scene,
  situation: Situation,
  // Chooses among the sentences that say the same thing.
  wording: Size = 0,
} where situation.trouble == scene.trouble

// The least common multiple of the sizes of the lists below. The wordings repeat after this many,
// so one that's drawn from below it favors no sentence.
pub const wording_cycle = 420

// These sentences go into every story, so they mustn't say where anyone is or what season it is.
const hard_times: List<Text> = [
  "I should say that <he> has been short of money since the spring.",
  "It has been a bad year for <him>, what with the hip.",
  "Things are hard for <him> just now. The bank has been writing.",
  "<He> has not been the same since <his> old dog died.",
  "<He> has had a wretched time lately, with shingles of both kinds.",
]

const good_times: List<Text> = [
  "<He> is doing very nicely, and has a new Buick.",
  "<He> is in rude health and has not a care in the world.",
  "Life is treating <him> well. <He> has just won a ham.",
  "<He> wants for nothing, having come into an aunt's money.",
  "<He> has never been better off, and has taken to whistling.",
  "<He> is thriving, and has ordered a second television.",
  "Fortune smiles on <him>. Even <his> toast lands butter side up.",
]

const favor_owed: List<Text> = [
  "I do owe <him> a favor, as <he> once pulled my car out of the millpond.",
  "I am in <his> debt, for <he> sat up with me through the pleurisy.",
  "I owe <him> something for keeping quiet about my part in the bandstand fire.",
  "I owe <him> a good turn, since <he> fed my hens for a whole winter.",
]

const nothing_owed: List<Text> = [
  "I owe <him> nothing. I have checked.",
  "<He> has never done me a favor in <his> life.",
  "I am not beholden to <him> for so much as an egg.",
  "As to favors, I owe <him> none.",
  "I have been through my diary and find I am not in <his> debt.",
]

const private: List<Text> = [
  "Nobody else knows, so please be discreet in your newspaper.",
  "So far it has gone no further than those concerned.",
  "I have not told a soul, unless you count the cat.",
  "The town has not got wind of it yet.",
  "No one else has noticed, which I almost resent.",
  "It is not generally known, even at the post office.",
]

const public: List<Text> = [
  "The whole town knows. It has been discussed at the barber's.",
  "Everyone has heard, and on Sunday it was all but in the sermon.",
  "It is the talk of the town, and people go quiet when I enter the bakery.",
  "It is all over town. I understand the firemen have a pool going.",
  "The whole town is following it, and the mailman asks for news.",
]

// Puts the offender's name and pronouns into a sentence.
pub fn Letter.fill(self, template: Str) -> Text {
  gender = @scene.offender
  template
    .replace("<name>", @offender)
    .replace("<He>", capitalized(gender.he))
    .replace("<he>", gender.he)
    .replace("<him>", gender.him)
    .replace("<his>", gender.his)
}

fn Letter.choose(self, sentences: [Text]) -> Text {
  require not sentences.is_empty()

  @fill(sentences[@wording % sentences.size])
}

fn Letter.sentence(self, fact: Fact) -> Text {
  match fact {
    :borrowing | :turns | :in_laws => @fill(@scene.opening)
    :first_time => @fill(@scene.first_time)
    :habit => @fill(@scene.habit)
    :no_promise => @fill(@scene.no_promise)
    :promise => @fill(@scene.promise)
    :hard_times => @choose(hard_times)
    :good_times => @choose(good_times)
    :favor_owed => @choose(favor_owed)
    :nothing_owed => @choose(nothing_owed)
    :private => @choose(private)
    :public => @choose(public)
  }
}

// Has one sentence for each detail.
pub fn Letter.body(self) -> Text {
  Detail.all.map(detail => @sentence(@situation.fact(detail))).join(" ")
}
