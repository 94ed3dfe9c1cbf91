# You Told Mrs. Abbott

Write the advice column for a small town whose readers treat your past answers as precedents.

Each week brings a letter about a borrowed ladder, an unequal turn or an in-law. You pick the advice
and say which of six details decided it. Readers with troubles of their own follow the closest old
column, and write in to say how it went. Change your tune, and somebody turns up with a clipping:

    Mrs. Yoder writes, in green ink:
        You told Mrs. Abbott, in No. 1, "Put your foot down, because it is a
        matter of borrowing." That reason is every bit as true for Mrs. Lum, and
        yet now you say "let it go." I should like to know the difference.

Name a real difference and it becomes an exception in the town's code of manners, which readers then
obey. Or withdraw the old column, or say nothing. Each town cares about three of the details, and
the mail is your only clue to which. A season is twelve weeks, and ends with your code in print.

## Playing

    stet build
    tmp/main              # a new town
    tmp/main --town 7     # the same town each time: type c1 and then a1 to meet Mrs. Yoder

Type `a`, `b` or `c` for the advice and then `1` to `6` for the detail, or both at once, as in `c3`.
Answer a complaint with `1` to `6`, `w` to withdraw or `s` for silence. `code`, `columns`, `read 2`,
`look`, `help` and `quit` work at any time. Nothing is saved.

## What's proved

- An accusation cites an earlier column whose advice was different and whose stated reason is also
  true of the new letter.
- The next letter doesn't come while a departure from an old column is unanswered. Only a reply
  about that column's rule can excuse one, and a reply that's accepted ends its complaint.
- A distinction is accepted if the two cases differ in that detail, and never otherwise. No
  exception takes a column's advice away from the case that it was written for.
- A reader who doesn't ask follows a column that's already published and not withdrawn, and no
  column that they could follow is closer. If their very case has been answered, and the answer not
  withdrawn, they follow a column about that case.
- The archive only adds columns and replies, and never changes one.
- A bad result is blamed on a fact that's true of the case, and that points toward better advice.

## What's only tested

- The printed words: that quotations are exact, that a letter tells its situation, and that the code
  of manners has every column and exception. Random seasons are audited from their text alone.
- How closeness is scored, and which other columns a withdrawal or an exception reaches.
- Reading commands, the subscriber counts, and that good judgment beats guessing.
