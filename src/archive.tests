import ./samples { archive_of, column }

const promised = Situation { trouble: :borrowing, was_promised: true }
const hard_up = Situation { trouble: :borrowing, was_promised: true, has_hard_times: true }

// Mrs. Abbott was told to put her foot down, because a promise was made.
fn abbott() -> Column { column(promised, :foot_down, :promise) }

test "nobody complains of an empty archive or a first column" {
  expect Archive.new().complaint() is none
  expect archive_of([abbott()]).complaint() is none
}

test "different advice is challenged when the old reason applies, whatever the trouble" {
  in_law = Situation { trouble: :in_laws, was_promised: true }
  expect archive_of([abbott(), column(each(hard_up, in_law), :let_go, :hardship)]).complaint() == 0
}

test "the same advice isn't challenged, even for another reason" {
  expect archive_of([abbott(), column(hard_up, :foot_down, :gossip)]).complaint() is none
}

test "it's the old column's reason that has to apply, and not the new one's" {
  no_promise = Situation { trouble: :borrowing }
  expect archive_of([abbott(), column(no_promise, :let_go, :habit)]).complaint() is none
}

test "the most similar case is quoted first" {
  far = column(Situation { trouble: :turns, was_promised: true }, :quiet_word, :promise)
  expect archive_of([far, abbott(), far, column(hard_up, :let_go, :hardship)]).complaint() == 1
}
