// The terms that the claims in game.stet are written in. None of this runs. Keep it apart from the
// code that it judges, even where the two look alike, or one slip would change both.
part of game

// What's true between moves

// Every accusation is one that the archive bears out, the most similar case comes first, and the
// season only goes on once there are none left.
spec fn is_fitting(stage: Stage, archive: Archive) -> Bool {
  match stage {
    :defending(complaint) => archive.is_departure(complaint.cited)
      and is_most_alike(archive, complaint.cited, archive.columns.size)
    :over(:dropped) => true
    else => every at in 0..archive.columns.size { not archive.is_departure(at) }
  }
}

// The column is dropped exactly when it's below 200 subscribers, and otherwise runs for 12 weeks.
spec fn is_on_schedule(stage: Stage, paper: Paper) -> Bool {
  weeks = paper.archive.columns.size
  match stage {
    :advising(_) => paper.subscribers >= 200 and weeks < 12
    :defending(_) => paper.subscribers >= 200 and weeks <= 12
    :over(:finished) => paper.subscribers >= 200 and weeks == 12
    :over(:dropped) => paper.subscribers < 200
  }
}

// The town has changed its mind exactly if the letter for the week of the change has come. A
// season that's dropped after the change may have left that letter unanswered.
spec fn changes_on_time(stage: Stage, paper: Paper) -> Bool {
  week = paper.archive.columns.size + if stage is :advising(_) { 1 } else { 0 }
  if paper.former_town is some(former) {
    left_over = if stage == :over(:dropped) { 1 } else { 0 }
    2 <= paper.change_week <= week + left_over and paper.town == former.changed(paper.town_number)
  } else {
    paper.change_week == 0 or week < paper.change_week
  }
}

// The town began the season with the same mind, and has the same number and week of change.
spec fn is_same_town(was: Paper, now: Paper) -> Bool {
  (now.former_town else now.town) == (was.former_town else was.town)
    and now.town_number == was.town_number
    and now.change_week == was.change_week
}

// Each story has been answered once, or is this week's, or is still to come. Only a season that's
// dropped after the change can leave a letter unanswered.
spec fn tells_each_story_once(stage: Stage, paper: Paper) -> Bool {
  every scene: Scene {
    answered = paper.archive.columns.count(column => column.letter.scene == scene)
    asked = if stage is :advising(letter) and letter.scene == scene { 1 } else { 0 }
    lost = all_scenes.count_of(scene) - answered - asked - paper.post.untold.count_of(scene)
    lost == 0 or (lost == 1 and stage == :over(:dropped) and paper.former_town is not none)
  }
}

// The column came before the change. It went well for its own writer then, and wouldn't now.
spec fn is_overtaken(paper: Paper, at: Int) -> Bool {
  former = paper.former_town else return false
  column = paper.archive.columns.get(at) else return false
  at + 1 < paper.change_week
    and former.outcome(column.letter.situation, column.advice) is :well
    and paper.town.outcome(column.letter.situation, column.advice) is not :well
}

// What comes of a move

// A move is followed by the mail once the week's complaints are settled, and never before. Only
// news of the change can come after that.
spec fn has_mail_when_due(events: [Event], stage: Stage, archive: Archive) -> Bool {
  if events.size <= 1 { return stage is :defending(_) | :over(:dropped) }
  end = if events.last() is some(:mind_changed) { events.size - 1 } else { events.size }
  is_mail(events[1..end], archive)
    and every at in 0..archive.columns.size { not archive.is_departure(at) }
}

// The change is announced when it comes, and at no other time. It never comes to a finished season,
// and there's always a plea for the stop press to suggest.
spec fn announces_change(events: [Event], was: Paper, now: Game) -> Bool {
  has_changed = now.paper.town != was.town
  (events.last() is some(:mind_changed)) == has_changed
    and if has_changed {
      now.stage is :advising(_) and now.can_plead(now.paper.archive.columns.size - 1)
    }
}

// The player's answer is judged on the detail that they named. The archive records just that
// answer, or nothing if it's refused, and `event` tells them which.
spec fn is_ruling(
  event: Event,
  was: Archive,
  now: Archive,
  complaint: Complaint,
  answer: Answer,
) -> Bool {
  earlier = was.columns.get(complaint.cited) else return false
  latest = was.columns.last() else return false
  if answer is :distinguish(detail)
      and not differ(earlier.letter.situation, latest.letter.situation, detail) {
    return event == :rejected(complaint, detail) and now == was
  }

  defense: archive.Defense = match answer {
    :distinguish(detail) => :distinction(latest.letter.situation.fact(detail))
    :withdraw => :withdrawal
    :keep_silent => :silence
  }

  has_one_more_reply(was, now, complaint.cited, defense)
    and event is :replied(answered, reply)
    and answered == complaint
    and now.replies.last() == reply
}

spec fn replies_in(events: [Event]) -> [Reply] {
  events.filter_map(event => if event is :replied(_, reply) { reply } else { none })
}

// Nobody turns a repeated answer down. Each reply is that answer, in defense of the latest column.
spec fn is_repeat_or_news(event: Event, answer: Answer, archive: Archive) -> Bool {
  :replied(complaint, reply) = event else return event is :reported(_) | :mind_changed
  reply.cited == complaint.cited and reply.challenged == archive.columns.size - 1 and match answer {
    :distinguish(detail) => reply.defense is :distinction(fact) and fact.detail == detail
    :withdraw => reply.defense is :withdrawal
    :keep_silent => reply.defense is :silence
  }
}

// No reply is heard, and the mail doesn't begin, once the paper has fallen below 200.
spec fn is_watched(events: [Event], subscribers: Int) -> Bool {
  every at, event in events {
    if event is :replied(_, _) | :reported(Report { did_ask: true, .. }) {
      subscribers + events[..at].sum(worth) >= 200
    }
  }
}
