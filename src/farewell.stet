// The last page: the code of manners, how well it serves the town, and what the town really
// thought.
import ./code { code_of_manners }
import ./game { Ending, Paper }
import ./page { heading, paragraph, spaced }
import ./requests { is_well_served }
import ./situation { Detail, all_situations }
import ./town { Town }

// `ending` is none if the player resigned.
pub fn farewell(paper: Paper, ending: Ending?) -> Text {
  situations = all_situations()
  served = situations.count(it => is_well_served(it, paper.archive, paper.town))
  var blocks: List<Text> = [
    code_of_manners(paper.archive),
    heading("THE LAST WORD"),
    paragraph(
      "You leave the Bugle with {paper.subscribers} subscribers. Of the {situations.size} troubles "
        + "that a person can have in Tuttle Falls, your columns give the right advice for {served}."
    ),
  ]

  // Someone who resigns may want to come back to this town without knowing its secret.
  if ending is some(how) {
    blocks.push(paragraph(confession(paper.town, paper.former_town)))
    blocks.push(paragraph(send_off(how, paper.subscribers)))
  }

  spaced(blocks)
}

table question(detail: Detail) -> Str {
  :trouble  => "what kind of trouble it was"
  :habit    => "whether it had happened before"
  :promise  => "whether a promise was made"
  :hardship => "whether they were having a hard time"
  :favor    => "whether a favor was owed"
  :gossip   => "whether everybody knew"
}

fn concerns(town: Town) -> Text {
  "{question(town.chief)}. After that, {question(town.second)} and {question(town.third)}."
}

fn confession(town: Town, former_town: Town?) -> Text {
  secret = if former_town is some(former) {
    "What mattered here was {concerns(former)} Since the new minister, it is {concerns(town)}"
  } else {
    "What matters here is {concerns(town)}"
  }

  "Mrs. Abbott catches you on the steps. \"I could have told you, dear. {secret} "
    + "Nobody cares about the rest. But you never asked.\""
}

fn send_off(ending: Ending, subscribers: Int) -> Str {
  if ending == :dropped {
    "Mr. Grimsby has given your space to the tide tables. The town is four hundred miles inland."
  } else if subscribers >= 520 {
    "The code is bound in calfskin, and witnesses at the county court are now sworn on it."
  } else if subscribers >= 420 {
    "The code is printed on a tea towel, and hangs in every kitchen in town."
  } else if subscribers >= 300 {
    "The code is pinned up at the feed store, where it is consulted and occasionally obeyed."
  } else {
    "The code is printed on soft paper, and the town finds a use for it."
  }
}
