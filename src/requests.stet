// Chooses the case that each week's letter asks about.
import ./archive { Archive }
import ./letter { Letter }
import ./post { Post, can_tell }
import ./readers { closest }
import ./situation { Situation, all_situations }
import ./town { Town }

// Every letter is a new case, and every other one is a hard case if there's a story left for one.
pub fn next_letter(edit post: Post, archive: Archive, town: Town) -> Letter {
  claim is_fit_to_send(result, post, archive, town)

  if archive.columns.size % 2 == 1 and post.request(hard_cases(archive, town)) is some(letter) {
    return letter
  }

  post.request(unanswered(archive)) else panic("a season is too short to use up the stories")
}

fn unanswered(archive: Archive) -> List<Situation> {
  all_situations().filter(case => not archive.columns.any(it => it.letter.situation == case))
}

// The new cases that the columns so far get wrong, or don't reach.
fn hard_cases(archive: Archive, town: Town) -> List<Situation> {
  claim every case: Situation { result.has(case) == is_hard(case, archive, town) }

  unanswered(archive).filter(case => not is_well_served(case, archive, town))
}

// Whether someone in this situation who looks through the old columns finds the right advice.
pub fn is_well_served(situation: Situation, archive: Archive, town: Town) -> Bool {
  closest(archive, situation) is some(at)
    and archive.columns[at].advice == town.best_advice(situation)
}

// A letter is a new case. Every second one is a hard case, unless no story that's left has one.
pub spec fn is_fit_to_send(letter: Letter, post: Post, archive: Archive, town: Town) -> Bool {
  is_new(letter.situation, archive)
    and if archive.columns.size % 2 == 1 {
      is_hard(letter.situation, archive, town)
        or every case: Situation { not (is_hard(case, archive, town) and can_tell(post, case)) }
    }
}

pub spec fn is_new(case: Situation, archive: Archive) -> Bool {
  every column in archive.columns { column.letter.situation != case }
}

// The claims hold `hard_cases` and `is_well_served` to this, so it mustn't call them.
spec fn is_hard(case: Situation, archive: Archive, town: Town) -> Bool {
  is_new(case, archive)
    and if closest(archive, case) is some(at) {
      town.outcome(case, archive.columns[at].advice) is not :well
    }
}
