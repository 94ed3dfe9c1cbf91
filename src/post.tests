test "Mrs. Abbott writes first, and a season's writers and scenes are all different" (seed: u64) {
  var post = Post.new(random.new(seed))
  var letters: List<Letter> = [post.first_letter()]
  expect letters[0].writer == "Mrs. Abbott" and letters[0].scene.subject == "the ladder"

  for _ in 1..12 { letters.push(post.request(_ => true)) }
  writers = Set.of(letters.map(it => it.writer))
  expect writers.size == 12 and Set.of(letters.map(it => it.scene.subject)).size == 12
  for _ in 0..20 { expect not writers.has(post.stickler()) }
}

test "a wanted situation is chosen whenever there is one" (seed: u64) {
  var post = Post.new(random.new(seed))
  expect post.request(it => it.is_habit).situation.is_habit
  expect not post.reader((_, it) => not it.is_public).situation.is_public
  expect not post.request(_ => false).body().is_empty()
}

test "letters in a row complain of different people" (seed: u64) {
  var post = Post.new(random.new(seed))
  expect Set.of(List.filled_by(11, _ => post.request(_ => true).offender)).size == 11
}
