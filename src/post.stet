// Makes up the people who write in, and their troubles.
import random
import ./letter { Letter, wording_cycle }
import ./scenes { Scene, all_scenes, ladder }
import ./situation { Situation, all_situations }

// Any of them may be dealt a mother-in-law, so there's no Miss.
const townspeople: List<Text> = [
  "Mr. Pruitt", "Captain Lovejoy", "Mrs. Gantry", "Dr. Oakes", "Mr. Tibbs", "Mrs. Okafor",
  "Professor Crane", "Mr. Lindqvist", "Mrs. Bellweather", "Deacon Marsh", "Mrs. Kowalski",
  "Mr. Fenn", "Mrs. Ames", "Mrs. Delgado", "Mr. Huckaby", "Nurse Whitlock", "Mrs. Yoder",
  "Mr. Sato", "Mrs. Purdy", "Judge Bascombe", "Mrs. Quill", "Mr. Novak", "Mrs. Treadway",
  "Coach Dill", "Mrs. Haverty", "Mr. Ostrander", "Mrs. Lum", "Major Peavey", "Mrs. Finch",
  "Mr. Baptiste",
]

// This many of them are set aside to ask for advice, one for each week, so that nobody asks twice.
// Mrs. Abbott takes the first week and leaves one spare, but another number would rename everyone.
const asker_count = 12

const mens_names: List<Text> = [
  "Walt", "Earl", "Vernon", "Chester", "Homer", "Lyle", "Otis", "Floyd", "Gus", "Norman", "Clyde",
]

const womens_names: List<Text> = [
  "Doris", "Edna", "Mavis", "Lorna", "Hazel", "Velma", "Irene", "Opal", "Bernice", "Maxine", "Fay",
]

// Deals its cards in a shuffled order, and repeats none until all have been dealt.
type Deck<T: Copy> { cards: List<T>, dealt: Size = 0 } where not cards.is_empty()

fn shuffled<T: Copy>(take cards: List<T>, edit rng: random.Rng) -> Deck<T> {
  rng.shuffle(edit cards)
  Deck { cards }
}

fn Deck.deal(edit self) -> T {
  card = @cards[@dealt % @cards.size]
  @dealt += 1
  card
}

pub type Post {
  rng: random.Rng,
  // Those who ask for advice are never among those who take it without asking.
  askers: Deck<Text>,
  readers: Deck<Text>,
  pub readonly untold: List<Scene>,  // The stories that nobody has asked about yet.
  readers_scenes: Deck<Scene>,
  men: Deck<Text>,
  women: Deck<Text>,
  // Wordings are used in rotation from here, so that letters in a row don't sound alike.
  first_wording: Size,
  pub readonly sent: List<Letter> = [],  // What the readers who don't ask have sent in.
}
  claim every at, later in @sent {
    every earlier in @sent[..at] {
      if earlier.writer == later.writer { is_another_matter(earlier.scene, later.scene) }
    }
  }

// The claim above holds `repeats` to this, so keep the two apart.
spec fn is_another_matter(a: Scene, b: Scene) -> Bool {
  a != b
    and not (a.parent == :mother_in_law and b.parent == :mother_in_law)
    and not (a.parent == :father_in_law and b.parent == :father_in_law)
}

pub fn Post.new(take rng: random.Rng) -> Post {
  claim every scene: Scene {
    result.untold.count_of(scene) + (if scene == ladder { 1 } else { 0 })
      == all_scenes.count_of(scene)
  }

  people = rng.sample(townspeople, townspeople.size)
  askers = shuffled(copy people[..asker_count], edit rng)
  readers = shuffled(copy people[asker_count..], edit rng)
  var untold = all_scenes.filter(scene => scene != ladder)
  rng.shuffle(edit untold)
  readers_scenes = shuffled(all_scenes, edit rng)
  men = shuffled(mens_names, edit rng)
  women = shuffled(womens_names, edit rng)
  first_wording = rng.below(wording_cycle)
  Post { rng, askers, readers, untold, readers_scenes, men, women, first_wording }
}

pub fn Post.first_letter(edit self) -> Letter {
  claim result.scene == ladder and @untold == old @untold

  @letter("Mrs. Abbott", ladder, 0, situations_for(ladder, all_situations()))
}

// Returns a request for advice in one of the `wanted` situations, with the next story that suits
// any of them. Returns none if no such story is left.
pub fn Post.request(edit self, wanted: [Situation]) -> Letter? {
  claim (result is not none) == any case in wanted { can_tell(old self, case) }
  claim every scene in @untold { (old @untold).has(scene) }
  claim every scene: Scene {
    told = if result is some(letter) and letter.scene == scene { 1 } else { 0 }
    @untold.count_of(scene) + told == (old @untold).count_of(scene)
  }

  claim if result is some(letter) { wanted.has(letter.situation) }

  at = try @untold.find_where(scene => wanted.any(it => it.trouble == scene.trouble))
  scene = @untold.remove(at)
  writer = @askers.deal()
  @letter(writer, scene, @askers.dealt, situations_for(scene, wanted))
}

pub spec fn can_tell(post: Post, case: Situation) -> Bool {
  any scene in post.untold { scene.trouble == case.trouble }
}

// Returns the trouble of a reader who doesn't ask, in a situation that's `wanted` if its scene has
// any such. It uses up that reader's turn, whether or not they go on to `send` it.
pub fn Post.reader(edit self, wanted: fn(Scene, Situation) -> Bool) -> Letter {
  scene = @readers_scenes.deal()
  possible = situations_for(scene, all_situations())
  likely = possible.filter(situation => wanted(scene, situation))
  writer = @readers.deal()
  @letter(writer, scene, @readers_scenes.dealt, if likely.is_empty() { possible } else { likely })
}

// Sends in the letter that `reader` has just returned. If its writer would repeat themselves, the
// next in turn who wouldn't signs it instead.
pub fn Post.send(edit self, take letter: Letter) -> Letter {
  claim @sent == old @sent + [result]

  // Only the name can change, and only if its owner has written on that matter.
  claim result == Letter { ..old letter, writer: result.writer }
  claim (result.writer == (old letter).writer) == every earlier in old @sent {
    if earlier.writer == (old letter).writer { is_another_matter(earlier.scene, result.scene) }
  }

  for _ in 0..@readers.cards.size {
    if not @sent.any(earlier => repeats(earlier, letter)) {
      @sent.push(letter)
      return letter
    }

    letter.writer = @readers.deal()
  }

  panic("a season is too short for every reader to have told a story")
}

fn repeats(earlier: Letter, letter: Letter) -> Bool {
  is_same_parent = letter.scene.parent is not none and letter.scene.parent == earlier.scene.parent
  letter.writer == earlier.writer and (letter.scene == earlier.scene or is_same_parent)
}

// Returns the name of the next to complain, and uses up their turn.
pub fn Post.complainer(edit self) -> Text { @readers.deal() }

// Passes over whoever would have been the next to write in or to complain.
pub fn Post.skip_turn(edit self) { _ = @readers.deal() }

fn situations_for(scene: Scene, situations: [Situation]) -> List<Situation> {
  situations.filter(it => it.trouble == scene.trouble)
}

fn Post.letter(
  edit self,
  writer: Str,
  scene: Scene,
  turn: Size,
  situations: [Situation],
) -> Letter {
  require not situations.is_empty()

  situation = situations[@rng.below(situations.size)]
  offender = if scene.offender == :man { @men.deal() } else { @women.deal() }
  Letter { writer, offender, scene, situation, wording: @first_wording + turn }
}
