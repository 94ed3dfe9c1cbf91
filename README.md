# You Told Mrs. Abbott

This is a game for the terminal. You write the advice column for a small town whose readers treat
your past answers as precedents. They follow your old columns without asking, and when you change
your tune, somebody turns up with a clipping and wants to know the difference. Your explanations
add up to the town's code of manners. The aim is to work out what the town cares about, and to keep
your subscribers for a season of twelve weeks.

## An example

Build the game in this folder, which writes tmp/main:

```sh
stet build
```

This command tells Mrs. Abbott to put her foot down about a borrowed ladder (`c1`), and then tells
Mrs. Lum to let a borrowed dish go (`a1`). Asked why, it answers that Mrs. Lum had no promise (`3`).
The `sed` picks out the second week, as far as that reply.

```sh
printf 'c1\na1\n3\nquit\n' | tmp/main --town 7 | sed -n '/WEEK 2/,/except where/p'
```

It prints:

```text
== WEEK 2 OF 12: 255 SUBSCRIBERS =============================================

    Dear Neighbor,
    I lent Fay my good casserole dish, and I have just seen a fern in it. It
    is the third dish of mine to go into that house and not come out. Nothing
    was said about returning it. I did not think it needed saying. She has
    never been better off, and has taken to whistling. I owe her a good turn,
    since she fed my hens for a whole winter. It is the talk of the town, and
    people go quiet when I enter the bakery.
        -- Mrs. Lum

What do you advise Mrs. Lum?
  a  Let it go
  b  Have a quiet word
  c  Put your foot down

The Bugle goes to press.
  | No. 2. To Mrs. Lum, about the casserole dish.
  | [borrowing, a habit, no promise, good times, favor owed, town talk]
  | Let it go, because it is a matter of borrowing. A loan is a gift that has
  | not been told yet.

Mrs. Yoder writes, in green ink:
    You told Mrs. Abbott, in No. 1, "Put your foot down, because it is a
    matter of borrowing." That reason is every bit as true for Mrs. Lum, and
    yet now you say "let it go." I should like to know the difference.

You are shown the clipping.
  | No. 1. To Mrs. Abbott, about the ladder.
  | [borrowing, a habit, a promise, hard times, favor owed, private]
  | Put your foot down, because it is a matter of borrowing. What is lent is
  | not left in a will.

What is the difference? "In Mrs. Lum's case..."
  1  it is a matter of borrowing
  2  it has happened before
  3  nothing was promised
  4  they are doing nicely
  5  you owe them a favor
  6  the whole town knows
  w  (withdraw No. 1)
  s  (keep a dignified silence)

Mrs. Yoder compares the two: "a promise" then, "no promise" now. "Well, that
is a difference." It goes into the code: where it is a matter of borrowing,
put your foot down, except where nothing was promised.
```

## Playing a season

Run `tmp/main` to play in a new town. The last line of a season gives the town's number, and
`tmp/main --town 7` plays town 7 again, with the same people.

1. **Answer the week's letter.** It's about borrowing, taking turns or an in-law, and it has six
   details, which together are its *case*. Type `a`, `b` or `c` for your advice, and then `1` to `6`
   for the detail that decided it. You can also type both at once, as in `c3`.
2. **Answer any complaints,** which come one at a time. Somebody complains if a column that still
   stands gave different advice, for a reason that's also true of the new letter. Type `1` to `6` to
   name a difference between the two cases, and if it's real, it goes into the code as an exception.
   Or type `w` to withdraw the old column, or `s` to keep silent. To give one reply to all of the
   week's complainers, type `all 3`, `all w` or `all s`. Anyone whose clipping doesn't differ in
   that detail still needs a reply of their own.
3. **Read the mail.** The writer, and readers who followed your columns without asking, say how it
   went. Each town cares about three of the details, and a bad result hints at one of them.

You start with 300 subscribers. Good advice wins more, and you lose some for bad advice, a false
difference, a withdrawal or silence. If you fall below 200, the editor drops the column.
[NOTES.md](NOTES.md) has the amounts, and the finer rules.

Before week 7, the town changes its mind about what matters, but readers go on following your old
columns. If No. 3 was right then and is wrong now, type `times 3` to plead that times have changed.
At a complaint, `t` says that of the column that's quoted. A true plea marks the column outdated and
wins subscribers, and a false one loses some. `--change 4` puts the change before week 4. You can
choose any week from 2 to 12, or 0 for never.

At any time, `code` prints the code of manners, `columns` prints your columns, and `read 2` prints
No. 2 with its letter. `look` repeats what's waiting for you, `help` lists the commands, and `quit`
or the end of the input resigns. A season ends with your code in print, and unless you resigned,
Mrs. Abbott tells you what the town cared about.

## Limits

- A season can't be saved.
- Ctrl-C loses a new town's number, since that's only printed on the last line. Leave by `quit` or
  Ctrl-D if you want to come back.
- Two opposite exceptions can seem to cover everybody. An article can say both "Except where they
  are doing nicely" and "Except where they are having a hard time", and only its "But see" hints
  that each column still stands for cases like its own.

## What's proved

`stet prove` proves these of the game's data, for every town and every move. The proofs don't cover
the reading of a typed line or the printed words, and they don't rule out a crash.

- **The columns.** Each answers that week's letter with the advice and the reason that you gave.
  Nothing that you type changes or removes an earlier column or reply.
- **The letters.** No request for advice repeats a story or a case that you've answered. Every
  second one is a case that your columns get wrong or don't reach when it arrives, unless no unused
  story has such a case.
- **Complaints.** Each quotes an earlier column whose advice was different, and whose reason is also
  true of the new letter. The most similar case comes first, and the oldest in a tie. The mail waits
  until every such column is withdrawn, outdated, under an exception that covers the new case, or
  met with silence that week.
- **Replies.** A difference is accepted exactly when the two cases differ in that detail, and after
  a false one the same person asks again, unless its cost ends the season. No exception takes a
  column's advice away from its own case. A reply given with `all` never reaches a later week.
- **Readers.** They follow the closest published column that isn't withdrawn, outdated or under an
  exception that covers them. Advice goes well just when it's right for their case, by what the town
  thinks at the time. A bad result is blamed on a true detail that the town cares about, and that
  points toward better advice.
- **The change of mind.** It comes once, just before the chosen week's letter, unless the season has
  ended. You can then plead for any column from before it that's neither withdrawn nor outdated, or
  at a complaint just for the one that's quoted. The plea is accepted exactly when the column was
  right for its own letter before, and is wrong for it now. It outdates that column alone.
- **The code.** It counts an article as restored just when it has been taken back and some column of
  it is neither withdrawn nor outdated.
- **Subscribers.** They change by just the amounts in NOTES.md, and you pay once for each withdrawal
  or silence that's recorded. You're dropped exactly when a reply, a plea or a week's mail leaves
  you below 200, and otherwise the season lasts twelve weeks unless you resign.

## What's checked as it runs

The game stops if one of these is ever false.

- A town cares about three different details, and a letter's story is about its kind of trouble.
- There's a story and a new case left for each week.
- There's a reader to sign each letter in the mail who hasn't sent in that story before, or one that
  is marked as being about the same parent-in-law. That only such a reader signs it is proved.

## What's only tested

`stet test --scripts` runs the tests, which cover the rest.

- A typed line makes the move that you meant, and the options are read as they should be.
- The printed words agree with the game. src/transcript.tests plays seasons at random, and audits
  the menus, quotations, mail, pleas, subscriber counts, code of manners and last page from their
  text alone. That includes "Restored by", the stop press's example, and who gets a reply for all.
- Each sentence means what it should, and no letter contradicts itself. src/phrasebook.tests files
  the telling words of each one by hand, so a new sentence needs an entry there. It can miss a
  rewording that keeps those words, and it only knows of the clashes that have been filed.
- The seasons in src/main.tests print the same bytes each time. Until its change, each of those
  towns plays as it does with `--change 0`.
- Readers and complainers take turns, and two readers write each week whenever every kind of trouble
  has a column to follow. Nobody who asks for advice writes in again with another story, and the
  right stories are marked as being about a parent-in-law.
- Advice still awaits its reason after a plea.
- Good judgment beats guessing.
