// The week's mail: who reports on the advice in print, which column they followed, and how it went.
import ./archive { Archive, was_outdated }
import ./letter { Letter }
import ./news { Event, Report }
import ./post { Post }
import ./readers { closest }
import ./scenes { Scene }
import ./situation { Situation }
import ./town { Town }

const readers_per_week = 2

pub fn reports(edit post: Post, archive: Archive, town: Town) -> List<Event> {
  proved require not was_outdated(archive, archive.columns.size - 1)
  claim every event in result { is_founded(event, archive, town) }
  claim is_mail(result, archive)
  claim post.sent == (old post).sent + readers_letters(result)

  from_writer = follow(archive.latest().letter, true, archive.columns.size - 1, archive, town)
  var events: List<Event> = [from_writer]
  for _ in 0..readers_per_week {
    letter = post.reader((scene, situation) => is_likely_reader(scene, situation, archive))
    if closest(archive, letter.situation) is some(at) {
      events.push(follow(post.send(letter), false, at, archive, town))
    }
  }

  events
}

// A reader needs a column to follow. If their story has been in the paper, it would look perverse
// to follow any other, so their details have to make that one the closest.
fn is_likely_reader(scene: Scene, situation: Situation, archive: Archive) -> Bool {
  at = closest(archive, situation) else return false
  same_story = archive.columns.find_where(column => column.letter.scene == scene) else return true
  at == same_story or archive.is_retired(same_story)
}

fn follow(letter: Letter, did_ask: Bool, followed: Size, archive: Archive, town: Town) -> Event {
  outcome = town.outcome(letter.situation, archive.columns[followed].advice)
  :reported(Report { letter, did_ask, followed, outcome })
}

// A report is about a column that's in print and not outdated: the writer's own answer, or else the
// closest one. It says what that column's advice comes to in their own case.
pub spec fn is_founded(event: Event, archive: Archive, town: Town) -> Bool {
  if event is :reported(report) {
    report.followed < archive.columns.size
      and not was_outdated(archive, report.followed)
      and report.outcome
        == town.outcome(report.letter.situation, archive.columns[report.followed].advice)
      and if report.did_ask {
        archive.columns[report.followed].letter == report.letter
      } else {
        closest(archive, report.letter.situation) == report.followed
      }
  }
}

// The week's writer reports, and then at most two readers who didn't ask.
pub spec fn is_mail(events: [Event], archive: Archive) -> Bool {
  1 <= events.size <= 3 and every at, event in events {
    event is :reported(report)
      and report.did_ask == (at == 0)
      and if at == 0 { report.followed == archive.columns.size - 1 }
  }
}

// The letters from readers who didn't ask. The post has to remember them all, or its claim that
// nobody repeats themselves would say nothing about the mail.
pub spec fn readers_letters(events: [Event]) -> [Letter] {
  events.filter_map(event => {
    if event is :reported(report) and not report.did_ask { report.letter } else { none }
  })
}
