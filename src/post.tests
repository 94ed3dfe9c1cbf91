import ./phrasebook { contradictions }

fn Post.any_request(edit self) -> Letter {
  @request(all_situations()) else panic("no story is left")
}

test "Mrs. Abbott writes first, and a season's writers and scenes are all different" (seed: u64) {
  var post = Post.new(random.new(seed))
  var letters: List<Letter> = [post.first_letter()]
  expect letters[0].writer == "Mrs. Abbott" and letters[0].scene.subject == "the ladder"

  for _ in 1..12 { letters.push(post.any_request()) }
  writers = Set.of(letters.map(it => it.writer))
  expect writers.size == 12 and Set.of(letters.map(it => it.scene.subject)).size == 12
  for _ in 0..20 { expect not writers.has(post.complainer()) }
}

test "a wanted situation is chosen whenever there is one" (seed: u64) {
  var post = Post.new(random.new(seed))
  expect post.request(all_situations().filter(it => it.is_habit))?.situation.is_habit == true
  expect not post.reader((_, it) => not it.is_public).situation.is_public
  expect not post.reader((_, _) => false).body().is_empty()
  expect post.request([]) is none
}

test "stories are passed over to find one that suits, and none is told twice" (seed: u64) {
  var post = Post.new(random.new(seed))
  wanted = Situation { trouble: :in_laws }
  for _ in 0..6 { expect post.request([wanted])?.situation == wanted }
  expect post.request([wanted]) is none
  expect post.any_request().situation.trouble != :in_laws
}

test "letters in a row complain of different people" (seed: u64) {
  var post = Post.new(random.new(seed))
  expect Set.of(List.filled_by(11, _ => post.any_request().offender)).size == 11
}

test "anyone in town can sign any story" {
  for scene in all_scenes {
    for writer in townspeople {
      signed = "{scene.opening} -- {writer}"
      expect (signed, contradictions(signed)) == (signed, [])
    }
  }
}

fn story(subject: Str) -> Scene {
  all_scenes.first_where(it => it.subject == subject) else panic("no story of {subject}")
}

// Has the next reader send in a story, and returns who signs it.
fn Post.signer(edit self, subject: Str) -> Text {
  scene = story(subject)
  @send(@letter(@readers.deal(), scene, 0, situations_for(scene, all_situations()))).writer
}

test "a reader is passed over for the same story or the same parent, and for nothing else" {
  (first, second, is_repeat) = each(
    ("the ladder", "the ladder", true),
    ("the kitchen", "the portrait", true),
    ("the roast", "the drum", true),
    ("the ladder", "the rowboat", false),
    ("the kitchen", "the roast", false),
    ("the sofa", "the roast", false),
    ("the portrait", "the pickle recipe", false),
  )

  var post = Post.new(random.new(1))
  names = copy post.readers.cards
  expect post.signer(first) == names[0]
  for _ in 1..names.size { _ = post.complainer() }

  turn = if is_repeat { 1 } else { 0 }
  expect post.signer(second) == names[turn] and post.complainer() == names[turn + 1]
}

test "several readers in a row can be passed over" {
  var post = Post.new(random.new(1))
  names = copy post.readers.cards
  for subject in ["the kitchen", "the portrait", "the kitchen"] { _ = post.signer(subject) }
  for _ in 3..names.size { _ = post.complainer() }
  expect post.signer("the portrait") == names[3] and post.complainer() == names[4]
}

test "a story is marked as being about a parent just when it says so" {
  scene = each(all_scenes)
  expect (scene.parent == :mother_in_law) == scene.opening.contains("mother-in-law")
  expect (scene.parent == :father_in_law) == scene.opening.contains("father-in-law")
}
