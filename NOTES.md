# Notes

## Open questions
- The spec doesn't say whether a precedent reaches from one kind of trouble to another. Here it
  does: a reason given about a ladder can be quoted about an in-law. The kind of trouble is one of
  the details, so "that was a ladder" is a true distinction.
- The spec doesn't say whether an old column can be quoted once the player has made an exception to
  it that covers the new case, or has withdrawn it. Here it can't.

## Rules that must always hold
1. I'm only accused over a column that I really printed earlier, whose advice was different, and
   whose stated reason is also true of the new letter.
2. When I depart from a column that still stands, somebody asks why, and my reply settles it.
3. My distinction is accepted if the two cases really differ in that way, and never otherwise.
4. Readers follow only advice that I've already published, and they follow the closest column.
5. What I printed never changes, and every explanation that I gave is in the code of manners.
6. A letter says what its situation is, so I'm never judged on a detail that I wasn't told.
