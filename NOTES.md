# Notes

## Open questions
- The spec doesn't say whether a precedent reaches from one kind of trouble to another. Here it
  does: a reason given about a ladder can be quoted about an in-law. The kind of trouble is one of
  the details, so "that was a ladder" is a true distinction.
- The spec doesn't say whether an old column can be quoted once the player has made an exception to
  it that covers the new case, or has withdrawn it. Here it can't. That's so whatever the new
  advice is, and even for a column printed after the exception. The alternative is to ask again
  unless the advice is what the exception was made for.
- Should resigning say how many troubles the columns get right? Here it does, though that number is
  a clue to what the town cares about, which resigning otherwise keeps back.

## Rules that must always hold
1. I'm only accused over a column that I really printed earlier, whose advice was different, and
   whose stated reason is also true of the new letter.
2. When I depart from a column that still stands, somebody asks why, and my reply settles it.
3. My distinction is accepted if the two cases really differ in that way, and never otherwise.
4. Readers follow only advice that I've already published, and they follow the closest column.
5. What I printed never changes, and every explanation that I gave is in the code of manners.
6. A letter says what its situation is, so I'm never judged on a detail that I wasn't told, and it
   doesn't contradict itself.

## Other rules
- A column scores one point for each detail that it shares with a reader, or four for its stated
  reason. The reader follows the highest, and the newest in a tie, but nothing below four points.
- Readers pass over a column that's withdrawn, or that has an exception covering them.
- Each week the writer and two readers report, after that week's complaints are settled. A reader
  who finds nothing to follow doesn't write.
- A reader whose story has been in the paper has details that make that column the closest, unless
  it's withdrawn.
- Complaints come one at a time, beginning with the old case that's most like the new one, and with
  the oldest in a tie.
- A reply is about a rule, which is a reason with its advice. A withdrawal takes back every earlier
  column that states it. An exception limits every column that states it, even a later one, unless
  that column's own case has the excepted fact.
- An exception stays in force even if the column that prompted it is withdrawn.
- After a false distinction, the same person asks again. After silence, both columns stand, and the
  old one can be quoted in another week. The code names both, and a later reply doesn't erase that.
- The town's chief detail counts two and its other two count one each, when they point toward
  firmness. A total of 0 or 1 calls for letting it go, 2 for a quiet word, and more for a foot down.
  No town cares which kind of trouble it is.
- No letter repeats an earlier one's story or situation. Every second letter is one that the columns
  so far get wrong or don't reach, unless no story that's left has such a case.
- The paper starts with 300 subscribers. The right advice wins 10, advice that's one step off loses
  5, and the opposite advice loses 15. A false distinction or a withdrawal loses 5, and silence 10.
  Below 200, the column is dropped. The editor looks after each reply, and after the whole of a
  week's mail, so a good letter can make up for a bad one, but not for a reply.
- A full season's send-off gets better at 300, 420 and 520 subscribers.
- The end of the input resigns, like `quit`. That prints the code, but not what the town cares about.
