import ./samples { abbott, archive_of, column, hard_up, promised }

test "with nothing printed, there's nothing to follow" (reader: Situation) {
  expect closest(Archive.new(), reader) is none
}

test "a column is followed if its reason applies, or four other details do" {
  archive = archive_of([abbott()])
  only_the_reason = Situation {
    trouble: :in_laws,
    is_habit: true,
    was_promised: true,
    has_hard_times: true,
    is_favor_owed: true,
    is_public: true,
  }

  expect closest(archive, only_the_reason) == 0
  expect closest(archive, Situation { trouble: :turns }) == 0
  expect closest(archive, Situation { trouble: :turns, is_habit: true }) is none
}

test "the stated reason outweighs a closer likeness" {
  alike = column(Situation { ..promised, trouble: :turns, is_habit: true }, :let_go, :habit)
  reader = Situation { ..promised, trouble: :turns }
  expect closest(archive_of([alike]), reader) == 0
  expect closest(archive_of([abbott(), alike]), reader) == 0
  expect closest(archive_of([alike, abbott()]), reader) == 1
}

test "the newest of equally close columns is followed" {
  expect closest(archive_of([abbott(), abbott()]), promised) == 1
}

test "readers respect exceptions and withdrawals" {
  talked_about = Situation { ..hard_up, trouble: :turns, is_public: true }
  var archive = archive_of([abbott(), column(talked_about, :let_go, :gossip)])
  expect closest(archive, hard_up) == 0

  if each(true, false) { expect archive.distinguish(0, :hardship) } else { archive.withdraw(0) }
  expect closest(archive, hard_up) == 1
}

test "readers pass over an outdated column, even in its very case, and follow others like it" {
  var archive = archive_of([abbott(), abbott()])
  archive.outdate(1)
  expect closest(archive, promised) == 0
  archive.outdate(0)
  expect closest(archive, promised) is none
}
