// Everything that has been printed, and what it commits the columnist to. A column is known by its
// position in the archive, which is one less than its printed number.
import ./letter { Letter }
import ./situation { Detail, Fact, Situation }

// From the gentlest to the firmest.
pub table Advice | words: Str {
  let_go         | "let it go"
  quiet_word     | "have a quiet word"
  foot_down      | "put your foot down"
}

pub data Column { letter: Letter, advice: Advice, reason: Detail }

// What a column says in general: wherever this fact holds, take this advice.
pub data Rule { fact: Fact, advice: Advice }

pub fn Column.rule(self) -> Rule {
  Rule { fact: @letter.situation.fact(@reason), advice: @advice }
}

// A distinction names a fact of the new case that the quoted one lacks.
pub type Defense = distinction(Fact) | withdrawal | silence | changed_times

// The answer to a complaint that quoted the column at `cited` against the one at `challenged`. It's
// about the rule, so it also reaches other columns that state the same one. A plea that times have
// changed is different: it's about `cited` alone, and needs no complaint, so its `challenged` is
// just the latest column at the time.
pub data Reply { rule: Rule, cited: Size, challenged: Size, defense: Defense }

pub type Archive { pub readonly columns: List<Column> = [], pub readonly replies: List<Reply> = [] }
  claim every reply in @replies { is_sound(reply, @columns) }
  claim never_pays_twice(@replies)
  // What was printed never changes.
  claim every method { only_adds(old self, self) }

// Unless it's a plea, the reply answers a fair accusation. Any distinction that it draws is real.
spec fn is_sound(reply: Reply, columns: [Column]) -> Bool {
  if not (reply.cited <= reply.challenged < columns.size) { return false }
  earlier = columns[reply.cited]
  later = columns[reply.challenged]
  reply.rule == earlier.rule()
    and (reply.defense is :changed_times or is_fair_accusation(earlier, later))
    and if reply.defense is :distinction(fact) {
      later.letter.situation.has(fact) and not earlier.letter.situation.has(fact)
    }
}

// Once a rule has been withdrawn or met with silence, that isn't done again in the same week.
spec fn never_pays_twice(replies: [Reply]) -> Bool {
  every at, later in replies {
    every earlier in replies[..at] {
      if earlier.defense is :withdrawal | :silence and later.defense is :withdrawal | :silence {
        earlier.rule != later.rule or earlier.challenged != later.challenged
      }
    }
  }
}

// These say what the replies have done, from the cases themselves. The claims hold the code to
// them, so they mustn't call `Column.rule`, `Reply.withdraws` or `Reply.excepts`.

// The reply answered a complaint that quoted the same advice, for the same reason, as this column.
spec fn is_about(reply: Reply, archive: Archive, at: Int) -> Bool {
  quoted = archive.columns.get(reply.cited) else return false
  column = archive.columns.get(at) else return false
  quoted.advice == column.advice
    and quoted.reason == column.reason
    and not situation.differ(quoted.letter.situation, column.letter.situation, column.reason)
}

pub spec fn was_taken_back(archive: Archive, at: Int) -> Bool {
  any reply in archive.replies {
    reply.defense is :withdrawal and is_about(reply, archive, at) and at < reply.challenged
  }
}

pub spec fn was_outdated(archive: Archive, at: Int) -> Bool {
  any reply in archive.replies { reply.defense is :changed_times and reply.cited == at }
}

// A difference that was once accepted also lies between the column's case and this one.
pub spec fn was_distinguished(archive: Archive, at: Int, case: Situation) -> Bool {
  any reply in archive.replies {
    reply.defense is :distinction(fact)
      and is_about(reply, archive, at)
      and not situation.differ(
        case,
        archive.columns[reply.challenged].letter.situation,
        fact.detail,
      )
      and situation.differ(case, archive.columns[at].letter.situation, fact.detail)
  }
}

spec fn was_ignored_this_week(archive: Archive, at: Int) -> Bool {
  any reply in archive.replies {
    reply.defense is :silence
      and is_about(reply, archive, at)
      and reply.challenged == archive.columns.size - 1
  }
}

// The archive has gained one reply and nothing else. It defends the latest column against `cited`.
pub spec fn has_one_more_reply(was: Archive, now: Archive, cited: Int, defense: Defense) -> Bool {
  now.columns == was.columns
    and now.replies.last() is some(reply)
    and now.replies == was.replies + [reply]
    and reply.cited == cited
    and reply.challenged == now.columns.size - 1
    and reply.defense == defense
}

// All that was in print still is, unchanged and in its place.
pub spec fn only_adds(was: Archive, now: Archive) -> Bool {
  was.columns.is_prefix_of(now.columns) and was.replies.is_prefix_of(now.replies)
}

pub fn Archive.new() -> Archive { Archive {} }

// The column that was printed last. Claims use this too, so it has one of its own.
pub fn Archive.latest(self) -> read Column {
  require not @columns.is_empty()
  claim @columns.last() == result

  @columns[@columns.size - 1]
}

pub fn Archive.publish(edit self, take column: Column) {
  claim @columns == old @columns + [old column]
  claim @replies == old @replies

  // Whatever was said in earlier weeks, nobody gets away with two answers to the very same case.
  claim every at, earlier in old @columns {
    if earlier.letter.situation == (old column).letter.situation
        and earlier.advice != (old column).advice {
      @is_departure(at) or was_taken_back(old self, at) or was_outdated(old self, at)
    }
  }

  @columns.push(column)
}

// Whether this reply takes back the column, which is at `at`.
fn Reply.withdraws(self, column: Column, at: Int) -> Bool {
  @defense is :withdrawal and @rule == column.rule() and at < @challenged
}

// Whether this reply keeps the column from applying to a situation. A distinction only limits the
// columns whose own cases differ in that way.
fn Reply.excepts(self, column: Column, situation: Situation) -> Bool {
  @defense is :distinction(fact)
    and @rule == column.rule()
    and situation.has(fact)
    and not column.letter.situation.has(fact)
}

pub fn Archive.is_withdrawn(self, at: Int) -> Bool {
  require 0 <= at < @columns.size
  claim result == was_taken_back(self, at)

  @replies.any(reply => reply.withdraws(@columns[at], at))
}

pub fn Archive.is_outdated(self, at: Int) -> Bool {
  claim result == was_outdated(self, at)

  @replies.any(reply => reply.defense is :changed_times and reply.cited == at)
}

// Whether the column has been withdrawn or outdated. The town treats the two alike.
pub fn Archive.is_retired(self, at: Int) -> Bool {
  require 0 <= at < @columns.size
  claim result == (was_taken_back(self, at) or was_outdated(self, at))

  @is_withdrawn(at) or @is_outdated(at)
}

// Whether the column at `at` is neither retired nor distinguished from this situation.
pub fn Archive.stands(self, at: Int, situation: Situation) -> Bool {
  require 0 <= at < @columns.size
  claim result
    == not (was_taken_back(self, at)
      or was_outdated(self, at)
      or was_distinguished(self, at, situation))

  // No explanation takes away the advice from the very case that it was given for.
  claim if situation == @columns[at].letter.situation { result == not @is_retired(at) }

  not @is_retired(at) and not @replies.any(reply => reply.excepts(@columns[at], situation))
}

// Whether the latest column departs from the one at `at`, and no reply has dealt with that.
pub fn Archive.is_departure(self, at: Int) -> Bool {
  // There are just four excuses for a change of tune.
  claim result
    == (0 <= at < @columns.size - 1
      and is_fair_accusation(@columns[at], @latest())
      and not was_taken_back(self, at)
      and not was_outdated(self, at)
      and not was_distinguished(self, at, @latest().letter.situation)
      and not was_ignored_this_week(self, at))

  // A fair accusation can only be escaped by a reply about that very rule. This doesn't rest on how
  // the excuses are defined, so it would catch one that reached too far.
  claim if 0 <= at < @columns.size - 1 and @replies.all(it => it.rule != @columns[at].rule()) {
    result == is_fair_accusation(@columns[at], @latest())
  }

  challenged = @columns.size - 1
  if not (0 <= at < challenged) { return false }
  rule = @columns[at].rule()
  situation = @latest().letter.situation
  rule.advice != @latest().advice
    and situation.has(rule.fact)
    and @stands(at, situation)
    and not @replies.any(reply => {
      reply.defense is :silence and reply.rule == rule and reply.challenged == challenged
    })
}

// Returns the earlier column that someone quotes against the latest one. Of several, the town
// begins with the case that's most like the new one, and with the oldest in a tie.
pub fn Archive.complaint(self) -> Size? {
  claim (result is none) == every at in 0..@columns.size { not @is_departure(at) }
  claim if result is some(at) { @is_departure(at) }
  claim if result is some(at) { is_most_alike(self, at, @columns.size) }

  latest = try @columns.last()
  var cited: Size? = none, best = -1
  for at, column in @columns {
    invariant if cited is none {
      best == -1 and every seen in 0..at { not @is_departure(seen) }
    }

    invariant if cited is some(chosen) {
      chosen < at and best == likeness_to_latest(self, chosen) and is_most_alike(self, chosen, at)
    }

    likeness = column.letter.situation.likeness(latest.letter.situation)
    if @is_departure(at) and likeness > best {
      cited = at
      best = likeness
    }
  }

  cited
}

// Of the first `count` columns, none that can be quoted is more like the latest than this one is,
// or is as like it and older.
pub spec fn is_most_alike(archive: Archive, chosen: Int, count: Int) -> Bool {
  every at in 0..count {
    if archive.is_departure(at) {
      lead = likeness_to_latest(archive, chosen) - likeness_to_latest(archive, at)
      lead > 0 or (lead == 0 and chosen <= at)
    }
  }
}

spec fn likeness_to_latest(archive: Archive, at: Int) -> Int {
  earlier = archive.columns.get(at) else return 0
  latest = archive.columns.last() else return 0
  situation.shared_details(earlier.letter.situation, latest.letter.situation)
}

// The advice has changed, although the two cases agree on the detail that decided the first.
pub spec fn is_fair_accusation(earlier: Column, later: Column) -> Bool {
  earlier.advice != later.advice
    and not situation.differ(earlier.letter.situation, later.letter.situation, earlier.reason)
}

// Whether the case at `at` differs from the latest one in this detail.
pub fn Archive.differs_from_latest(self, at: Size, detail: Detail) -> Bool {
  require at < @columns.size

  not @columns[at].letter.situation.has(@latest().letter.situation.fact(detail))
}

// Answers a complaint by naming a difference between the two cases. Returns whether it's accepted.
pub fn Archive.distinguish(edit self, cited: Size, detail: Detail) -> Bool {
  proved require @is_departure(cited)
  claim @columns == old @columns
  claim result
    == situation.differ(@columns[cited].letter.situation, @latest().letter.situation, detail)
  claim if result { not @is_departure(cited) } else { @replies == old @replies }
  claim if result {
    @replies.last() is some(reply)
      and reply.cited == cited
      and reply.defense is :distinction(drawn)
      and drawn.detail == detail
      and has_one_more_reply(old self, self, cited, :distinction(drawn))
  }

  if not @differs_from_latest(cited, detail) { return false }
  fact = @latest().letter.situation.fact(detail)
  @replies.push(@reply(cited, :distinction(fact)))
  true
}

// Answers a complaint by taking back the quoted column.
pub fn Archive.withdraw(edit self, cited: Size) {
  proved require @is_departure(cited)
  claim has_one_more_reply(old self, self, cited, :withdrawal)
  claim @is_withdrawn(cited) and not @is_departure(cited)

  @replies.push(@reply(cited, :withdrawal))
}

// Leaves a complaint unanswered, so that both columns stand.
pub fn Archive.keep_silent(edit self, cited: Size) {
  proved require @is_departure(cited)
  claim has_one_more_reply(old self, self, cited, :silence)
  claim not @is_retired(cited) and not @is_departure(cited)

  @replies.push(@reply(cited, :silence))
}

// Records that times have changed since this column. That settles any complaint about it.
pub fn Archive.outdate(edit self, cited: Size) {
  require cited < @columns.size
  claim has_one_more_reply(old self, self, cited, :changed_times)

  // Every other column stands as it did, even one that states the same rule.
  claim every at in 0..@columns.size {
    @is_retired(at) == (at == cited or (old self).is_retired(at))
      and @is_departure(at) == (at != cited and (old self).is_departure(at))
  }

  @replies.push(@reply(cited, :changed_times))
}

fn Archive.reply(self, cited: Size, defense: Defense) -> Reply {
  Reply { rule: @columns[cited].rule(), cited, challenged: @columns.size - 1, defense }
}
