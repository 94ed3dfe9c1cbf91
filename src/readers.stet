// How a reader with a trouble of their own picks an old column to follow.
import ./archive { Archive, Column, was_distinguished, was_outdated, was_taken_back }
import ./situation { Detail, Situation, differ }

// Sharing a column's stated reason counts for this much more than sharing any other detail.
const reason_bonus = 3

// A column is similar enough to follow if it shares its reason, or four other details.
const similar = 4

fn closeness(column: Column, situation: Situation) -> Int {
  claim result == points(column, situation)

  bonus = if situation.has(column.rule().fact) { reason_bonus } else { 0 }
  column.letter.situation.likeness(situation) + bonus
}

fn can_follow(archive: Archive, at: Int, situation: Situation) -> Bool {
  archive.stands(at, situation) and closeness(archive.columns[at], situation) >= similar
}

// Returns the position of the closest column that stands, and of equally close ones, the newest.
pub fn closest(archive: Archive, situation: Situation) -> Size? {
  spec count = archive.columns.size
  claim (result is none) == every at in 0..count { not is_usable(archive, at, situation) }
  claim if result is some(chosen) { is_closest(archive, chosen, situation, count) }

  // A reader whose very case has been answered is never sent to some other case. This doesn't rest
  // on the scoring, so it would catch a bad change to that.
  claim every at in 0..count {
    if archive.columns[at].letter.situation == situation and not archive.is_retired(at) {
      result is some(chosen) and archive.columns[chosen].letter.situation == situation
    }
  }

  var found: Size? = none, best = similar
  for at, column in archive.columns {
    invariant if found is some(chosen) {
      is_closest(archive, chosen, situation, at)
        and best == points(archive.columns[chosen], situation)
    } else {
      best == similar and every seen in 0..at { not is_usable(archive, seen, situation) }
    }

    if can_follow(archive, at, situation) and closeness(column, situation) >= best {
      found = at
      best = closeness(column, situation)
    }
  }

  found
}

// The claims take the scores from NOTES.md, and mustn't use the constants or the helpers above.
spec fn points(column: Column, reader: Situation) -> Int {
  Detail.all.sum(detail => {
    if differ(column.letter.situation, reader, detail) {
      0
    } else if detail == column.reason {
      4
    } else {
      1
    }
  })
}

spec fn is_usable(archive: Archive, at: Int, reader: Situation) -> Bool {
  0 <= at < archive.columns.size
    and points(archive.columns[at], reader) >= 4
    and not was_taken_back(archive, at)
    and not was_outdated(archive, at)
    and not was_distinguished(archive, at, reader)
}

// Of the first `count` columns, this one can be followed. No other that can is closer, or is as
// close and newer.
spec fn is_closest(archive: Archive, chosen: Int, situation: Situation, count: Int) -> Bool {
  0 <= chosen < count <= archive.columns.size
    and is_usable(archive, chosen, situation)
    and every at in 0..count {
      if is_usable(archive, at, situation) {
        lead = points(archive.columns[chosen], situation) - points(archive.columns[at], situation)
        lead > 0 or (lead == 0 and at <= chosen)
      }
    }
}
