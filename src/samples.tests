// Columns for tests to publish.
import ./archive { Advice, Archive, Column }
import ./letter { Letter }
import ./scenes { all_scenes }
import ./situation { Detail, Situation }

pub fn column(situation: Situation, advice: Advice, reason: Detail) -> Column {
  scene = all_scenes.first_where(it => it.trouble == situation.trouble) else panic("no scene")
  letter = Letter { writer: "Mrs. Abbott", offender: "Lee", scene, situation }
  Column { letter, advice, reason }
}

pub fn archive_of(columns: [Column]) -> Archive {
  var archive = Archive.new()
  for printed in columns { archive.publish(printed) }
  archive
}
