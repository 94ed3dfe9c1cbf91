# You Told Mrs. Abbott

Write the advice column for a small town whose readers treat your past answers as precedents.

Each week brings a letter about a borrowed ladder, an unequal turn or an in-law. You pick the advice
and say which of six details decided it. Readers with troubles of their own follow the closest old
column, and write in to say how it went. Change your tune, and somebody turns up with a clipping:

    Mrs. Yoder writes, in green ink:
        You told Mrs. Abbott, in No. 1, "Put your foot down, because it is a
        matter of borrowing." That reason is every bit as true for Mrs. Lum, and
        yet now you say "let it go." I should like to know the difference.

Name a real difference and it becomes an exception in the town's code of manners, which readers then
obey. Or withdraw the old column, or say nothing. Each town cares about three of the details, and
you have the mail to tell you which. A season is twelve weeks, and ends with your code in print.

After week 6, the town changes its mind about what matters, and readers go on following your old
columns. Work out which were right then and are wrong now, and say that times have changed. If
that's so, the column is marked outdated and you win 5 subscribers. If it isn't, you lose 10.

## Playing

    stet build
    tmp/main              # a new town
    tmp/main --town 7     # the same town each time: type c1 and then a1 to meet Mrs. Yoder
    tmp/main --change 4   # the change comes before week 4: choose 2 to 12, or 0 for never

Type `a`, `b` or `c` for the advice and then `1` to `6` for the detail, or both at once, as in `c3`.
Answer a complaint with `1` to `6`, `w` to withdraw or `s` for silence. `code`, `columns`, `read 2`,
`look`, `help` and `quit` work at any time. Nothing is saved.

When several people complain in one week, `all 3`, `all w` or `all s` says it once. If the first of
them takes the reply, it goes for the rest, at the usual cost each. Anyone whose clipping doesn't
differ in that detail still asks in full, and needs a reply of their own. You're told why, and the
difference still goes for those behind.

A withdrawn rule comes back into force if you state it again, and the code then says "Restored by"
those columns.

After the change, `times 3` says that times have changed since No. 3, while a letter waits. At a
complaint, `t` says it of the column that's quoted.

## What's proved

These hold of the game's data, for every town and every move. That a typed line makes the move that
you meant, and that the printed words match the data, are only tested. The proofs don't rule out a
crash.

A *case* is a letter's six details. A *rule* is a column's advice together with its reason.

Columns and complaints:

- Each column answers that week's letter, with the advice and the reason that you gave. Nothing that
  you type changes or removes an earlier column or reply.
- A complaint quotes an earlier column whose advice was different, and whose reason is also true of
  the new letter. Of several, it quotes the most similar case, and the oldest in a tie.
- You have to answer for every such column before the mail or the next letter comes. There are just
  four excuses: it's withdrawn, it's outdated, an exception to it covers the new case, or you met
  its rule with silence this same week. A reply that's accepted ends its complaint.
- A difference is accepted if the two cases differ in the detail that you named, and never
  otherwise. After a false one the same person asks again, unless its cost ends the season.
- No exception takes a column's advice away from the case that it was written for.
- The code counts a rule as restored just when it has been taken back and some column that states it
  is neither withdrawn nor outdated. It finds just those columns, oldest first, and they all came
  after the withdrawal. That the last "Taken back" note then names them is only tested.

Saying it once:

- A reply given with `all` never answers a complaint in a later week.
- Once the game starts repeating a reply, each complainer gets the same one, and nobody turns it
  down. It stops only when the week's complaints are settled, you're below 200 subscribers, or
  someone's clipping doesn't differ in that detail. That `all` starts it, with the reply that you
  typed, is only tested.
- You pay once for each withdrawal or silence that's recorded, and for no other. No rule is
  withdrawn or met with silence twice in a week.

Letters and the mail:

- A reader who doesn't ask follows a column that's already published, and isn't withdrawn, outdated
  or under an exception that covers them. They pick the closest by the scoring in NOTES.md, and the
  newest in a tie. If you've answered their very case, and that answer is neither withdrawn nor
  outdated, they follow a column about that case.
- Advice goes well just when it's right for that person's own case, by what the town thinks at the
  time. A bad result is blamed on a detail that's true of the case, that the town cares about, and
  that points toward better advice.
- No request for advice repeats a story or a case that you've answered. Readers who don't ask can
  share either with somebody else.
- None of those readers sends in the same story twice in a season, or two about a mother-in-law, or
  two about a father-in-law. Which stories are about those, and that nobody who asks for advice
  writes in again with another, are only tested.
- Every second request is a case for which your columns, when it arrives, give wrong advice or none,
  unless no unused story has such a case.

When times change:

- The town changes its mind once, just before the chosen week's letter, in the way that NOTES.md
  gives. It's announced then and only then. With `--change 0`, or once the season has ended, it
  never does.
- After the change, you can plead that times have changed for any column from before it that's
  neither withdrawn nor outdated. At a complaint, you can plead only for the one that's quoted.
- When the change comes, there's a column that you can plead for, and the game finds the oldest.
  That the stop press prints its number is only tested.
- The plea is accepted exactly when the column was right for its own letter before the change, and
  is wrong for it now. That outdates that column alone, and settles any complaint that quotes it.
  Nobody follows or quotes it again.
- A refused plea records nothing. After any plea that doesn't settle a complaint, the same letter or
  complaint waits, unless the cost ends the season.

Subscribers:

- They start at 300, and change by just the amounts in NOTES.md.
- You're dropped exactly when a reply, a plea or a week's mail leaves you below 200. Otherwise a
  season lasts twelve weeks, unless you resign.

## What's checked as it runs

- A town cares about three different details, and a letter's story is about its kind of trouble.
- There's a story and a new situation left for each week.
- There's a reader who can sign each letter without repeating themselves.

## What's only tested

- That a sentence means what it should. src/phrasebook.tests files the telling words of each one by
  hand, apart from the game's tables. Every letter and maxim, and every action, happy ending and
  regret in the mail, is read with it, so a new sentence needs an entry there. It looks for phrases,
  and can miss a rewording that keeps one. It only knows of the clashes between sentences, such as
  snow with tomatoes, that have been filed there.
- The rest of the printed words. Random seasons are audited from their text alone: that what's
  printed is what was typed, and that the menus, quotations, mail, pleas, subscriber counts,
  code of manners and last page all agree with it.
- That a town plays as it did before towns could change, until its change or with `--change 0`. Six
  seasons that were recorded then are replayed, and six that see the change are compared with
  `--change 0` up to the change.
- That a season without `all` plays as it did before there was one. Five more recorded seasons, with
  queues of complainers, are replayed.
- That readers and complainers take turns, and that the next in turn signs for a reader who's passed
  over.
- That a reply is repeated just when `all` was typed and taken, even after someone it didn't fit,
  and that the complainers keep their names and the mail follows. The audit covers `all` too, and
  checks that you're told why whenever a difference doesn't fit someone.
- That two readers write in each week, whenever every kind of trouble has some column to follow.
- That advice still awaits its reason after a plea.
- Reading commands and options, and that good judgment beats guessing.
