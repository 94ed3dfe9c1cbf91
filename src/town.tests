import ./situation { all_situations }

const town = Town { chief: :promise, second: :habit, third: :gossip }

test "the chief detail counts as much as the other two" {
  plain = Situation { trouble: each(situation.Trouble.all), has_hard_times: each(true, false) }
  expect town.best_advice(plain) == :let_go
  expect town.best_advice(Situation { ..plain, is_habit: true }) == :let_go
  expect town.best_advice(Situation { ..plain, is_habit: true, is_public: true }) == :quiet_word
  expect town.best_advice(Situation { ..plain, was_promised: true }) == :quiet_word
  expect town.best_advice(Situation { ..plain, was_promised: true, is_public: true }) == :foot_down
}

test "the further off the advice, the worse it goes" {
  flagrant = Situation { trouble: :turns, was_promised: true, is_habit: true }
  expect town.outcome(flagrant, :foot_down) == :well
  expect town.outcome(flagrant, :quiet_word) == :badly(:promise)
  expect town.outcome(flagrant, :let_go) == :terribly(:promise)
  expect town.outcome(Situation { ..flagrant, is_habit: false }, :foot_down) == :badly(:first_time)
}

test "in no town is one piece of advice right even half the time" (seed: u64, advice: Advice) {
  var rng = random.new(seed)
  drawn = Town.new(edit rng)
  expect 24 <= all_situations().count(it => drawn.best_advice(it) == advice) <= 36
}

test "a detail that was ignored becomes the chief one, and the town's number says which" {
  expect town.changed(each(0, 26)) == Town { chief: :hardship, second: :promise, third: :habit }
  expect town.changed(each(7, u64.max_value()))
    == Town { chief: :favor, second: :promise, third: :habit }
}

test "a change of mind overtakes some advice, and leaves some right" (was: Town, number: u64) {
  now = was.changed(number)
  expect 0 < all_situations().count(it => was.best_advice(it) != now.best_advice(it)) < 96
}
