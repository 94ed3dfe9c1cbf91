// The stories that letters are made from. Each sentence has to stay true whatever the other details
// turn out to be. `<name>` stands for the person who is complained of.
import ./situation { Trouble }

pub table Gender | he: Str | him: Str | his: Str {
  man            | "he"    | "him"    | "his"
  woman          | "she"   | "her"    | "her"
}

pub data Scene {
  trouble: Trouble,
  subject: Text,  // This follows "about".
  offender: Gender,
  opening: Text,
  first_time: Text,
  habit: Text,
  no_promise: Text,
  promise: Text,
  // What the writer does on each piece of advice. These follow "I".
  let_go: Text,
  quiet_word: Text,
  foot_down: Text,
}

pub const ladder = Scene {
  trouble: :borrowing,
  subject: "the ladder",
  offender: :man,
  opening: "My neighbor <name> borrowed my ladder in April, and a young tree now grows in my gutter.",
  first_time: "He has never kept anything of mine before.",
  habit: "He did the same with the wheelbarrow, and before that the saw.",
  no_promise: "We never settled when it was to come back.",
  promise: "He gave me his word I would have it by Sunday.",
  let_go: "said nothing about the ladder, and did the gutters from an upstairs window",
  quiet_word: "asked <name> over the fence how the ladder was keeping",
  foot_down: "carried the ladder home while <name> was still on the roof",
}

const borrowing: List<Scene> = [
  ladder,
  Scene {
    trouble: :borrowing,
    subject: "the casserole dish",
    offender: :woman,
    opening: "I lent <name> my good casserole dish, and I have just seen a fern in it.",
    first_time: "Until now she has always sent things home washed.",
    habit: "It is the third dish of mine to go into that house and not come out.",
    no_promise: "Nothing was said about returning it. I did not think it needed saying.",
    promise: "She swore she would have it back by Tuesday.",
    let_go: "admired the fern",
    quiet_word: "brought <name> a flowerpot, with a meaning look",
    foot_down: "tipped the fern out on <name>'s carpet and left with my dish",
  },
]

const turns: List<Scene> = [
  Scene {
    trouble: :turns,
    subject: "the driving",
    offender: :man,
    opening: "<name> and I ride to the cannery together, and this month I have done all the driving.",
    first_time: "In other months he has always done his share.",
    habit: "It was the same last month, and the month before.",
    no_promise: "We never did agree on whose turn is when.",
    promise: "We shook hands on alternate weeks.",
    let_go: "went on driving, and let <name> choose the station",
    quiet_word: "remarked to <name> that his car must be wonderfully rested",
    foot_down: "drove past <name> at the curb, waving",
  },
  Scene {
    trouble: :turns,
    subject: "the altar flowers",
    offender: :woman,
    opening: "<name> and I share the altar flowers, and she has left me all of Lent and taken Easter.",
    first_time: "She has never helped herself to a feast day before.",
    habit: "She did the very same with Christmas.",
    no_promise: "There is no rota. We have always gone by feel.",
    promise: "She had promised me Easter, in the vestry, under a cross.",
    let_go: "did six weeks of bare twigs with a good grace",
    quiet_word: "suggested to <name> that the altar has two ends",
    foot_down: "got there at dawn with forty lilies and locked the vestry",
  },
]

const in_laws: List<Scene> = [
  Scene {
    trouble: :in_laws,
    subject: "the kitchen",
    offender: :woman,
    opening: "My mother-in-law, <name>, rearranged my kitchen while I was at the dentist.",
    first_time: "She has never so much as moved a spoon before.",
    habit: "She does it every visit. I last saw the colander two years ago.",
    no_promise: "I admit she never said she wouldn't.",
    promise: "She had promised faithfully to touch nothing.",
    let_go: "learned to look for the salt under S",
    quiet_word: "asked <name> to show me around my kitchen, and mentioned whose it was",
    foot_down: "asked <name> for the spare key, and stood there until I got it",
  },
  Scene {
    trouble: :in_laws,
    subject: "the sofa",
    offender: :man,
    opening: "My brother-in-law, <name>, came to supper five weeks ago and is still on the sofa.",
    first_time: "He has never stayed past the pie before.",
    habit: "He wintered there last year too.",
    no_promise: "No date of departure was ever mentioned.",
    promise: "He gave his solemn word it would be two nights.",
    let_go: "bought a second sofa",
    quiet_word: "went through the train timetable with <name>, as a friend",
    foot_down: "had the sofa moved to the lawn with <name> on it",
  },
]

pub const all_scenes: List<Scene> = borrowing + turns + in_laws
