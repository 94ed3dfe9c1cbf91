// The stories that letters are made from. Each sentence has to stay true whatever the other details
// turn out to be. `<name>` stands for the person who is complained of.
import ./situation { Trouble }

pub table Gender | he: Str | him: Str | his: Str {
  man            | "he"    | "him"    | "his"
  woman          | "she"   | "her"    | "her"
}

// The relations that a person has just one of.
pub type Parent = mother_in_law | father_in_law

pub data Scene {
  trouble: Trouble,
  subject: Text,  // This follows "about".
  offender: Gender,
  parent: Parent? = none,  // Who the offender is, if they're one of those.
  opening: Text,
  first_time: Text,
  habit: Text,
  no_promise: Text,
  promise: Text,
  // What the writer does on each piece of advice. These follow "I".
  let_go: Text,
  quiet_word: Text,
  foot_down: Text,
}

pub const ladder = Scene {
  trouble: :borrowing,
  subject: "the ladder",
  offender: :man,
  opening: "My neighbor <name> borrowed my ladder in April, and a young tree now grows in my gutter.",
  first_time: "He has never kept anything of mine before.",
  habit: "He did the same with the wheelbarrow, and before that the saw.",
  no_promise: "We never settled when it was to come back.",
  promise: "He gave me his word I would have it by Sunday.",
  let_go: "said nothing about the ladder, and did the gutters from an upstairs window",
  quiet_word: "asked <name> over the fence how the ladder was keeping",
  foot_down: "carried the ladder home while <name> was still on the roof",
}

const borrowing: List<Scene> = [
  ladder,
  Scene {
    trouble: :borrowing,
    subject: "the casserole dish",
    offender: :woman,
    opening: "I lent <name> my good casserole dish, and I have just seen a fern in it.",
    first_time: "Until now she has always sent things home washed.",
    habit: "It is the third dish of mine to go into that house and not come out.",
    no_promise: "Nothing was said about returning it. I did not think it needed saying.",
    promise: "She swore she would have it back by Tuesday.",
    let_go: "admired the fern",
    quiet_word: "brought <name> a flowerpot, with a meaning look",
    foot_down: "tipped the fern out on <name>'s carpet and left with my dish",
  },
  Scene {
    trouble: :borrowing,
    subject: "the lawn mower",
    offender: :man,
    opening: "<name> has my lawn mower, and I can hear him using it from my long grass.",
    first_time: "He has been prompt with everything else he ever borrowed.",
    habit: "He did this last summer too. I lost a croquet set in there.",
    no_promise: "No day was named for its return.",
    promise: "He promised to have it back within the hour, in June.",
    let_go: "told callers that it was a meadow",
    quiet_word: "called on <name> to ask if I might borrow a lawn mower",
    foot_down: "took the mower out of <name>'s hands halfway through a stripe",
  },
  Scene {
    trouble: :borrowing,
    subject: "the funeral hat",
    offender: :woman,
    opening: "<name> borrowed my black hat for a funeral and has since been wearing it to be happy in.",
    first_time: "She has never held on to my things before.",
    habit: "It was just the same with my gloves, which now have her shape.",
    no_promise: "We did not discuss when I would get it back.",
    promise: "She promised I would have it as soon as the man was buried.",
    let_go: "resolved that nobody I know shall die",
    quiet_word: "told <name> that my uncle was looking poorly and I might need the hat",
    foot_down: "lifted the hat off <name>'s head and walked on",
  },
  Scene {
    trouble: :borrowing,
    subject: "the mystery novel",
    offender: :woman,
    opening: "I lent <name> a mystery novel with one chapter left to read, and that was in February.",
    first_time: "She has always been good about books until now.",
    habit: "She has four others of mine, and has had a shelf put up.",
    no_promise: "I set no term on the loan.",
    promise: "She vowed to return it in a week.",
    let_go: "decided for myself that it was the vicar",
    quiet_word: "asked <name> whether she had found out yet who did it",
    foot_down: "sent <name> a bill at the library's rate of fines",
  },
  Scene {
    trouble: :borrowing,
    subject: "the rowboat",
    offender: :man,
    opening: "<name> took my rowboat across the lake and came home by the road.",
    first_time: "He has never left anything of mine on a far shore before.",
    habit: "This is the third time. I have a canoe over there as well.",
    no_promise: "He never actually said he would row it back.",
    promise: "He had promised to tie it up where he found it.",
    let_go: "took up fishing from the bank",
    quiet_word: "invited <name> to look at my boat through the binoculars",
    foot_down: "drove <name> around the lake and left him there with the oars",
  },
]

const turns: List<Scene> = [
  Scene {
    trouble: :turns,
    subject: "the driving",
    offender: :man,
    opening: "<name> and I ride to the cannery together, and this month I have done all the driving.",
    first_time: "In other months he has always done his share.",
    habit: "It was the same last month, and the month before.",
    no_promise: "We never did agree on whose turn is when.",
    promise: "We shook hands on alternate weeks.",
    let_go: "went on driving, and let <name> choose the station",
    quiet_word: "remarked to <name> that his car must be wonderfully rested",
    foot_down: "drove past <name> at the curb, waving",
  },
  Scene {
    trouble: :turns,
    subject: "the altar flowers",
    offender: :woman,
    opening: "<name> and I share the altar flowers, and she has left me all of Lent and taken Easter.",
    first_time: "She has never helped herself to a feast day before.",
    habit: "She did the very same with Christmas.",
    no_promise: "There is no rota. We have always gone by feel.",
    promise: "She had promised me Easter, in the vestry, under a cross.",
    let_go: "did six weeks of bare twigs with a good grace",
    quiet_word: "suggested to <name> that the altar has two ends",
    foot_down: "got there at dawn with forty lilies and locked the vestry",
  },
  Scene {
    trouble: :turns,
    subject: "the lunch check",
    offender: :man,
    opening: "<name> and I lunch together on Fridays, and when his turn came to pay he went to look at the weather.",
    first_time: "He has never dodged a check before.",
    habit: "He has been looking at the weather since New Year's.",
    no_promise: "We have no agreement about it, only a custom.",
    promise: "He had said, before the soup, that this one was on him.",
    let_go: "paid, and asked <name> how the weather was",
    quiet_word: "slid the check an inch toward <name> and coughed",
    foot_down: "ordered the lobster, gave the waiter <name>'s address and left",
  },
  Scene {
    trouble: :turns,
    subject: "the shared path",
    offender: :man,
    opening: "<name> and I share a front path, and it snowed on his day, and he watched me shovel it.",
    first_time: "He has never missed his day before.",
    habit: "He does it every snowfall, and has moved his armchair for the view.",
    no_promise: "The days were never formally agreed.",
    promise: "He promised in the fall to take the odd days.",
    let_go: "shoveled the lot, and waved to <name> at his window",
    quiet_word: "left the shovel on <name>'s step with a bow on it",
    foot_down: "put the whole of the snow against <name>'s door",
  },
  Scene {
    trouble: :turns,
    subject: "the party line",
    offender: :woman,
    opening: "I share a telephone line with <name>, who has been on it to her sister since Monday.",
    first_time: "She is usually off in five minutes.",
    habit: "It is like this every week. I know the sister better than my own.",
    no_promise: "We have never made any rule about it.",
    promise: "She had promised to leave me the evenings.",
    let_go: "took to sending postcards",
    quiet_word: "joined the call and asked <name> when she might be pausing",
    foot_down: "played the accordion into the receiver until <name> rang off",
  },
  Scene {
    trouble: :turns,
    subject: "the bridge night",
    offender: :woman,
    opening: "It was <name>'s turn to have the bridge four, and she arrived at my door with the cards.",
    first_time: "She has never shirked her night before.",
    habit: "She does it every time. I have begun to doubt she has a house.",
    no_promise: "Nobody ever undertook to host, exactly.",
    promise: "She had promised to have us, and had even named a dip.",
    let_go: "got out the good chairs again",
    quiet_word: "told <name> how much I was longing to see her wallpaper",
    foot_down: "put out the lights and lay on the floor until <name> went home",
  },
]

const in_laws: List<Scene> = [
  Scene {
    trouble: :in_laws,
    subject: "the kitchen",
    offender: :woman,
    parent: :mother_in_law,
    opening: "My mother-in-law, <name>, rearranged my kitchen while I was at the dentist.",
    first_time: "She has never so much as moved a spoon before.",
    habit: "She does it every visit. I last saw the colander two years ago.",
    no_promise: "I admit she never said she wouldn't.",
    promise: "She had promised faithfully to touch nothing.",
    let_go: "learned to look for the salt under S",
    quiet_word: "asked <name> to show me around my kitchen, and mentioned whose it was",
    foot_down: "asked <name> for the spare key, and stood there until I got it",
  },
  Scene {
    trouble: :in_laws,
    subject: "the sofa",
    offender: :man,
    opening: "My brother-in-law, <name>, came to supper five weeks ago and is still on the sofa.",
    first_time: "He has never stayed past the pie before.",
    habit: "He wintered there last year too.",
    no_promise: "No date of departure was ever mentioned.",
    promise: "He gave his solemn word it would be two nights.",
    let_go: "bought a second sofa",
    quiet_word: "went through the train timetable with <name>, as a friend",
    foot_down: "had the sofa moved to the lawn with <name> on it",
  },
  Scene {
    trouble: :in_laws,
    subject: "the roast",
    offender: :man,
    parent: :father_in_law,
    opening: "My father-in-law, <name>, took the carving knife out of my hand at my own table.",
    first_time: "He has always sat quietly before.",
    habit: "He does it every Sunday, and has started bringing an apron.",
    no_promise: "Who carves has never been spoken of.",
    promise: "He had given his word that in my house I would carve.",
    let_go: "passed <name> the fork as well",
    quiet_word: "asked <name> in the pantry whether I might attempt a leg",
    foot_down: "served <name> soup until further notice",
  },
  Scene {
    trouble: :in_laws,
    subject: "the pickle recipe",
    offender: :woman,
    opening: "My sister-in-law, <name>, has been passing off my pickle recipe as her own.",
    first_time: "She has never taken credit for anything of mine before.",
    habit: "She did it with my pie crust, and with an anecdote.",
    no_promise: "I gave it to her with no conditions.",
    promise: "She had promised to say where she got it.",
    let_go: "told <name> they were the best pickles I ever ate",
    quiet_word: "asked <name> privately how she had ever thought of the cloves",
    foot_down: "sent <name> a lawyer's letter about the pickles",
  },
  Scene {
    trouble: :in_laws,
    subject: "the drum",
    offender: :man,
    parent: :father_in_law,
    opening: "My father-in-law, <name>, has given our five-year-old a marching drum.",
    first_time: "His presents have always been silent until now.",
    habit: "It follows the bugle and the goose.",
    no_promise: "We had never asked him not to.",
    promise: "He had promised us it would be socks.",
    let_go: "put cotton in my ears and had the child write to thank <name>",
    quiet_word: "asked <name> if the drum might live at his house",
    foot_down: "sent the child to <name> for a week, with the drum",
  },
  Scene {
    trouble: :in_laws,
    subject: "the portrait",
    offender: :woman,
    parent: :mother_in_law,
    opening: "My mother-in-law, <name>, has hung a large portrait of herself in our bedroom.",
    first_time: "She has never put up anything in our house before.",
    habit: "There is already one in the hall and a small one over the bath.",
    no_promise: "There was no understanding about the walls.",
    promise: "She had promised to keep to the downstairs.",
    let_go: "began dressing in the closet",
    quiet_word: "told <name> that the light on the landing would do her more justice",
    foot_down: "returned the portrait to <name> by freight, collect",
  },
]

pub const all_scenes: List<Scene> = borrowing + turns + in_laws

// No story is listed twice.
claim every scene in all_scenes { all_scenes.count(it => it.subject == scene.subject) == 1 }
