// How a reader with a trouble of their own picks an old column to follow.
import ./archive { Archive, Column }
import ./situation { Situation }

// Sharing a column's stated reason counts for this much more than sharing any other detail.
const reason_bonus = 3

// A column is similar enough to follow if it shares its reason, or four other details.
const similar = 4

fn closeness(column: Column, situation: Situation) -> Int {
  bonus = if situation.has(column.rule().fact) { reason_bonus } else { 0 }
  column.letter.situation.likeness(situation) + bonus
}

fn can_follow(archive: Archive, at: Int, situation: Situation) -> Bool {
  archive.stands(at, situation) and closeness(archive.columns[at], situation) >= similar
}

// Returns the position of the closest column that stands, and of equally close ones, the newest.
pub fn closest(archive: Archive, situation: Situation) -> Size? {
  spec count = archive.columns.size
  claim (result is none) == every at in 0..count { not can_follow(archive, at, situation) }
  claim if result is some(chosen) { is_closest(archive, chosen, situation, count) }

  // Nobody follows advice that hasn't been printed, or has been taken back.
  claim if result is some(chosen) { chosen < count and not archive.is_withdrawn(chosen) }

  // A reader whose very case has been answered is never sent to some other case.
  claim every at in 0..count {
    if archive.columns[at].letter.situation == situation and not archive.is_withdrawn(at) {
      result is some(chosen) and archive.columns[chosen].letter.situation == situation
    }
  }

  var found: Size? = none, best = similar
  for at, column in archive.columns {
    invariant if found is some(chosen) {
      is_closest(archive, chosen, situation, at)
        and best == closeness(archive.columns[chosen], situation)
    } else {
      best == similar and every seen in 0..at { not can_follow(archive, seen, situation) }
    }

    if can_follow(archive, at, situation) and closeness(column, situation) >= best {
      found = at
      best = closeness(column, situation)
    }
  }

  found
}

// Of the first `count` columns, this one can be followed, and none that can is closer.
spec fn is_closest(archive: Archive, chosen: Int, situation: Situation, count: Int) -> Bool {
  0 <= chosen < count <= archive.columns.size
    and can_follow(archive, chosen, situation)
    and every at in 0..count {
      if can_follow(archive, at, situation) {
        closeness(archive.columns[at], situation) <= closeness(archive.columns[chosen], situation)
      }
    }
}
