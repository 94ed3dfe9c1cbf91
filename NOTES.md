# Notes

## Open questions
None.

## Rules that must always hold
1. I'm only accused over a column that I really printed earlier, whose advice was different, and
   whose stated reason is also true of the new letter.
2. When I depart from a column that still stands, somebody asks why, and my reply settles it.
3. My distinction is accepted if the two cases really differ in that way, and never otherwise.
4. Readers follow only advice that I've already published, and they follow the closest column.
5. What I printed never changes, even once it's withdrawn or outdated, and every explanation that I
   gave is in the code of manners.
6. A letter says what its situation is, so I'm never judged on a detail that I wasn't told, and it
   doesn't contradict itself.
7. "Times have changed" is accepted exactly when that column was right for its own letter before the
   change, and is wrong for it now.
8. Nobody follows a column that's withdrawn or outdated, or accuses me over it.
9. Until its change, a town plays as it does with `--change 0`.
10. A reply given with `all` never answers a complaint in a later week.
11. I pay once for each withdrawal or silence that goes into the code, and for no other.
12. An article says "Restored by No. 5, No. 6." just when it has been taken back and some column of
    it is neither withdrawn nor outdated. It names just those columns, oldest first, at the end of
    its last "Taken back" note, even if other notes follow.
13. The stop press only suggests a plea that I'm allowed to make. Its example is the oldest column
    that isn't withdrawn, even if that plea would fail.
14. In a season, no reader sends in the same story twice, or two about a mother-in-law, or two about
    a father-in-law. A reader who would is passed over: the next in turn who wouldn't signs that
    same letter, and the turns go on from there. Different people may share a story.

## Other rules
These are the ones that neither SPEC.md nor README.md gives.

### The right advice
- The town's chief detail counts two and its other two count one each, when they point toward
  firmness. A total of 0 or 1 calls for letting it go, 2 for a quiet word, and more for a foot down.
  No town cares which kind of trouble it is.

### Complaints
- A precedent reaches across kinds of trouble: a reason given about a ladder can be quoted about an
  in-law. The kind of trouble is one of the details, so "that was a ladder" is a true distinction.
- A reply is about a rule, which is a reason with its advice. A withdrawal takes back every earlier
  column that states it. An exception limits every column that states it, even a later one, unless
  that column's own case has the excepted fact.
- An exception excuses any advice in the cases that it covers, and stays in force even if the column
  that prompted it is withdrawn.
- A withdrawn rule comes back into force if a later column states it again.
- After silence, both columns stand, and the old one can be quoted in another week. The code names
  both, and a later reply doesn't erase that.

### Saying it once
- At a complaint, `all` can come before `1` to `6`, `w`, `withdraw`, `s` or `silence`. Anything else
  after it, or any `all` while a letter waits, gets the typesetter's refusal, at no cost. The menus
  don't offer it, but help does.
- The person who's asking is answered as usual. If they turn the reply down, nobody else hears it.
- Once they've taken it, it goes to the rest of that week's complainers, in the usual order and
  under the names that they'd have had. Each gets one line, "Mr. Novak asks the same about No. 1.",
  and then the usual paragraph, cost and note in the code. Someone whose complaint an earlier reply
  has settled never turns up.
- A later complainer whose clipping doesn't differ in the detail makes the usual speech, at no
  cost, and gets the usual menu. Once they're settled, the difference still goes for those behind
  them, unless they took a new `all`, which replaces it.
- A paragraph before that speech says why they ask, and that the difference "still goes for anyone
  behind", even if nobody is. `look` repeats it with the speech, but a repeated menu doesn't.

### The mail
- The week's writer reports first, and then two readers.
- A column scores one point for each detail that it shares with a reader, or four for its stated
  reason. The reader follows the highest, and the newest in a tie, but nothing below four points.
- A reader whose story has been in the paper has details that make that column the closest, unless
  it's withdrawn or outdated.

### Taking turns
- Readers and complainers take turns from one list of names.
- A reader who finds nothing to follow doesn't write, but still uses up a turn. They've sent nothing
  in, so they aren't passed over, and can tell that story later.
- Each false distinction uses up a turn too, so the next name on the list is skipped. A refused plea
  doesn't.

### The town changes its mind
- The change comes after the mail and before the next letter is chosen, and is announced once.
- A `--change` that's out of range is refused with exit 2. If the option was given, the closing line
  repeats it.
- Of the two details that the town ignored, other than the kind of trouble, one becomes its chief:
  the earlier in the menu if the town's number is even, and the later if it's odd. Then come the old
  chief and the old second. The old third stops counting.
- From then on the new mind judges all mail, whichever column was followed. It also decides which
  cases the columns get wrong, both for choosing letters and for the last page's count. Mrs. Abbott
  tells both minds. Exceptions and withdrawals stay in force.
- A plea that isn't allowed gets the typesetter's refusal, at no cost.
- While a letter waits, Mr. Grimsby answers the plea. The letter, and any advice that awaits its
  reason, stay as they were.
- At a complaint, `times` with the quoted column's number is the same as `t`, and the complainer
  answers. The menu offers `t` only when it can be used.
- An accepted plea settles the complaint, but another column that states the same rule may be quoted
  next. After a refused plea, nothing goes into the code, and the same question is asked again.
- In the code, an outdated column counts as withdrawn, but it's marked "outdated". Its article gains
  a note, and notes are in the order that they were made. If a later withdrawal takes back its rule,
  it's marked "withdrawn" instead, and the note stays.

### Subscribers, and the last page
- The right advice wins 10 subscribers, advice that's one step off loses 5, and the opposite advice
  loses 15. A false distinction or a withdrawal loses 5, and silence 10. An accepted plea wins 5,
  and a refused one loses 10.
- The editor looks after each plea or reply, repeated or not, and after the whole of a week's mail,
  so a good letter can make up for a bad one, but not for a reply. Below 200 the column is dropped
  at once, even with a letter unanswered: any other complainers go unheard, and no more mail comes.
- A full season's send-off gets better at 300, 420 and 520 subscribers.
- The last page says how many troubles the columns get right, even after resigning.
