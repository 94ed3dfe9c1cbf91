// Cases, columns and helpers that the tests share.
import ./archive { Advice, Archive, Column }
import ./letter { Letter }
import ./scenes { all_scenes }
import ./situation { Detail, Situation }

pub const promised = Situation { trouble: :borrowing, was_promised: true }

// It differs from `promised` on hardship alone.
pub const hard_up = Situation { ..promised, has_hard_times: true }

pub fn column(situation: Situation, advice: Advice, reason: Detail) -> Column {
  scene = all_scenes.first_where(it => it.trouble == situation.trouble) else panic("no scene")
  letter = Letter { writer: "Mrs. Abbott", offender: "Lee", scene, situation }
  Column { letter, advice, reason }
}

pub fn archive_of(columns: [Column]) -> Archive {
  var archive = Archive.new()
  for printed in columns { archive.publish(printed) }
  archive
}

// Mrs. Abbott was told to put her foot down, because a promise was made.
pub fn abbott() -> Column { column(promised, :foot_down, :promise) }

// After that column, Mr. Fenn was told to let it go, although he had a promise too.
pub fn challenged(case: Situation = hard_up) -> Archive {
  var later = column(case, :let_go, :hardship)
  later.letter.writer = "Mr. Fenn"
  archive_of([abbott(), later])
}

// Puts printed text on one line, so that a test needn't know where it wraps.
pub fn unwrapped(text: Str) -> Text { text.words().list().join(" ") }
