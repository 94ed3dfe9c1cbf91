test "a situation has one fact for each detail" {
  ladder = Situation { trouble: :borrowing, was_promised: true, is_public: true }
  expect ladder.facts() == [:borrowing, :first_time, :promise, :good_times, :nothing_owed, :public]
  expect ladder.has(:promise) and not ladder.has(:no_promise) and not ladder.has(:in_laws)
}

test "likeness counts the shared details" {
  ladder = Situation { trouble: :borrowing, is_habit: true }
  expect ladder.likeness(ladder) == 6
  expect ladder.likeness(Situation { trouble: :turns, is_habit: true }) == 5
  expect ladder.likeness(Situation { trouble: :turns, is_favor_owed: true }) == 3
}

test "every situation is listed once" (situation: Situation) {
  expect all_situations().count(listed => listed == situation) == 1
}
