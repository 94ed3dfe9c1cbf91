// Everything that has been printed, and what it commits the columnist to. A column is known by its
// position in the archive, which is one less than its printed number.
import ./letter { Letter }
import ./situation { Detail, Fact, Situation }

// From the gentlest to the firmest.
pub table Advice | words: Str {
  let_go         | "let it go"
  quiet_word     | "have a quiet word"
  foot_down      | "put your foot down"
}

pub data Column { letter: Letter, advice: Advice, reason: Detail }

// What a column says in general: wherever this fact holds, take this advice.
pub data Rule { fact: Fact, advice: Advice }

pub fn Column.rule(self) -> Rule {
  Rule { fact: @letter.situation.fact(@reason), advice: @advice }
}

pub type Archive { pub readonly columns: List<Column> = [] }
  // What was printed never changes.
  claim every method { @columns.size >= (old @columns).size }
  claim every method { @columns[..(old @columns).size] == old @columns }

pub fn Archive.new() -> Archive { Archive {} }

pub fn Archive.publish(edit self, take column: Column) {
  claim @columns == old @columns + [old column]

  @columns.push(column)
}

// Whether the latest column departs from the one at `at`.
pub fn Archive.is_departure(self, at: Int) -> Bool {
  latest = @columns.size - 1
  if not (0 <= at < latest) { return false }
  rule = @columns[at].rule()
  rule.advice != @columns[latest].advice and @columns[latest].letter.situation.has(rule.fact)
}

// Returns the earlier column that someone quotes against the latest one. Of several, the town
// begins with the case that's most like the new one.
pub fn Archive.complaint(self) -> Size? {
  claim (result is none) == every at in 0..@columns.size { not @is_departure(at) }
  claim if result is some(at) { @is_departure(at) }
  claim if result is some(at) {
    at < @columns.size - 1 and is_fair_accusation(@columns[at], @columns[@columns.size - 1])
  }

  latest = try @columns.last()
  var cited: Size? = none, best = -1
  for at, column in @columns {
    invariant if cited is none {
      best == -1 and every seen in 0..at { not @is_departure(seen) }
    }

    likeness = column.letter.situation.likeness(latest.letter.situation)
    if @is_departure(at) and likeness > best {
      cited = at
      best = likeness
    }
  }

  cited
}

// The advice has changed, although the two cases agree on the detail that decided the first.
pub spec fn is_fair_accusation(earlier: Column, later: Column) -> Bool {
  earlier.advice != later.advice
    and not situation.differ(earlier.letter.situation, later.letter.situation, earlier.reason)
}
