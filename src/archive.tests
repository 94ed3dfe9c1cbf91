import ./samples { abbott, archive_of, challenged, column, hard_up, promised }

test "nobody complains of an empty archive or a first column" {
  expect Archive.new().complaint() is none
  expect archive_of([abbott()]).complaint() is none
}

test "different advice is challenged when the old reason applies, whatever the trouble" {
  in_law = Situation { trouble: :in_laws, was_promised: true }
  expect archive_of([abbott(), column(each(hard_up, in_law), :let_go, :hardship)]).complaint() == 0
}

test "the same advice isn't challenged, even for another reason" {
  expect archive_of([abbott(), column(hard_up, :foot_down, :gossip)]).complaint() is none
}

test "it's the old column's reason that has to apply, and not the new one's" {
  no_promise = Situation { trouble: :borrowing }
  expect archive_of([abbott(), column(no_promise, :let_go, :habit)]).complaint() is none
}

test "the most similar case is quoted first" {
  far = column(Situation { trouble: :turns, was_promised: true }, :quiet_word, :promise)
  expect archive_of([far, abbott(), far, column(hard_up, :let_go, :hardship)]).complaint() == 1
}

test "of equally similar cases, the oldest is quoted first" {
  expect archive_of([abbott(), abbott(), column(hard_up, :let_go, :hardship)]).complaint() == 0
}

test "only the detail on which the cases differ is accepted" {
  detail = each(Detail.all)
  var archive = challenged()
  expect archive.distinguish(0, detail) == (detail == :hardship)
  expect (archive.complaint() is none) == (detail == :hardship)
}

test "identical cases can't be distinguished" {
  var archive = archive_of([abbott(), column(promised, :let_go, :habit)])
  expect not archive.distinguish(0, each(Detail.all))
  expect archive.complaint() == 0 and archive.replies.is_empty()
}

test "an exception holds for later letters, and the rest of the rule still binds" {
  var archive = challenged()
  expect archive.distinguish(0, :hardship)
  archive.publish(column(Situation { ..hard_up, is_public: true }, :let_go, :hardship))
  expect archive.complaint() is none
  archive.publish(column(Situation { ..promised, is_public: true }, :let_go, :gossip))
  expect archive.complaint() == 0
}

test "one distinction serves for every column with that rule whose case differs in that way" {
  also_hard_up =
    column(Situation { ..hard_up, trouble: :turns, is_habit: true }, :foot_down, :promise)
  var archive = archive_of([abbott(), also_hard_up, abbott(), column(hard_up, :let_go, :hardship)])
  expect archive.distinguish(0, :hardship)
  expect archive.complaint() == 1
  expect not archive.distinguish(1, :hardship)
  expect archive.distinguish(1, :habit)
  expect archive.complaint() is none
}

test "a withdrawn column is never quoted again, though its rule can be stated afresh" {
  var archive = challenged()
  archive.withdraw(0)
  archive.publish(column(promised, :quiet_word, :trouble))
  expect archive.complaint() is none
  archive.publish(abbott())
  expect archive.is_withdrawn(0) and not archive.is_withdrawn(3)
}

test "silence ends one complaint, and the old column can be quoted again" {
  var archive = challenged()
  archive.keep_silent(0)
  expect archive.complaint() is none
  archive.publish(column(hard_up, :let_go, :hardship))
  expect archive.complaint() == 0
}

test "an exception outlives the column that prompted it" {
  var archive = challenged()
  expect archive.distinguish(0, :hardship)
  archive.publish(column(hard_up, :quiet_word, :gossip))
  expect archive.complaint() == 1
  archive.withdraw(1)
  expect archive.complaint() is none and not archive.stands(0, hard_up)
}

test "a rule that's withdrawn and stated afresh can be quoted afresh" {
  var archive = challenged()
  archive.withdraw(0)
  archive.publish(abbott())
  archive.publish(column(promised, :quiet_word, :gossip))
  expect archive.complaint() == 2
}

test "an outdated column is never quoted again, though another with its rule is" {
  var archive = archive_of([abbott(), abbott(), column(hard_up, :let_go, :hardship)])
  archive.outdate(0)
  expect archive.complaint() == 1 and not archive.is_retired(1)
  archive.outdate(1)
  expect archive.complaint() is none
  archive.publish(column(promised, :quiet_word, :trouble))
  expect archive.complaint() is none
}

test "an exception outlives the outdating of either column" {
  var archive = archive_of([abbott(), abbott(), column(hard_up, :let_go, :hardship)])
  expect archive.distinguish(0, :hardship)
  archive.outdate(each(0, 2))
  expect archive.stands(1, promised) and not archive.stands(1, hard_up)
}
