import ./samples { archive_of, column }

test "once that column is outdated, a reader with its story can follow another" {
  (ladder, turns) = (Situation { trouble: :borrowing }, Situation { trouble: :turns })
  var archive = archive_of([column(ladder, :let_go, :habit), column(turns, :let_go, :habit)])
  archive.outdate(0)
  expect is_likely_reader(archive.columns[0].letter.scene, ladder, archive)
}
