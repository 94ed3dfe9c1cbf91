# Reviews

## 2027-01-07, after "Let me say it once"

One small bug, in the mail. I found no fault in SPEC.md's three rules, in the scoring or in `all`.

### What I tried
- 10,000 seasons of the built program against a separate model of NOTES.md's rules, with good and
  bad players, several weeks of change, pleas, false distinctions and `all`. Accusations, menus,
  costs, mail, the code's articles and the last page's count all agreed. They included about 14,000
  repeated replies, 7,000 complainers whom a difference didn't fit, and 200 seasons that were
  dropped by a repeated reply.
- The 13 given cases, which match exactly. Reading the letters' sentences for clashes.
- Options at and past their limits, 64-bit numbers after `read` and `times`, CRLF, NUL, no-break
  spaces, no final line feed, input that's closed or is a folder, and the game piped into itself.
  A 100 MB `all` line with half a million lines after it took half a second. Nothing crashed.

### Bugs
1. **A reader reports the same incident twice, and contradicts their first letter.** It's minor, and
   the scores are right.
   - Input: `yes c2 | head -n 12 | tmp/main --town 11`.
   - What it did: in week 2, Mrs. Ames writes "My father-in-law, Vernon, took the carving knife out
     of my hand at my own table", marked "a habit". In week 11 she sends the same sentence about
     "My father-in-law, Homer", marked "first time".
   - The right answer: a story that comes up again comes from someone else, or at least agrees with
     what that person said before. The game is about a town that remembers what was printed, and
     these two letters can't both be true. NOTES.md also says that no letter repeats an earlier
     one's story, though it does let a reader share one with somebody else.
   - How often: in each of 539 seasons without a complaint that reached week 12, all six readers of
     weeks 10 to 12 had already sent in that same story. The random seasons above had about 2,900
     such repeats among them.
   - Mending it changes what some towns print, so it meets rules 9 and 12 in NOTES.md.

### For the owner to decide
- **`all 2` doesn't always say it just once.** This is the open question in NOTES.md. With
  `--town 12` and `b2`, `a5`, `a1`, `c1`, `all 2`, Mr. Novak makes his whole speech, since his
  clipping doesn't differ in that way. The ticket has the reply go for everyone, but SPEC.md forbids
  accepting it, so I don't count this as a bug. It can surprise, though. Nothing says why he asks,
  or that `all 2` is still in force. Answer him with `w`, and Mrs. Delgado is given difference 2,
  which puts a lasting exception into the code. Should the game say so, or stop repeating there?
- **The stop press can suggest a command that's refused.** With `--town 7 --change 3` and `c1`,
  `a1`, `w`, it says "type times 1", though No. 1 is withdrawn. Typing that costs nothing.

## 2027-01-07, a second look at the same code

No new bug. The one above is still there, and the first point for the owner below is akin to it.

### What I tried
- Rules 9 and 12 against builds of the commits before each ticket (63eb409 and ee637d0). In 4,000
  random seasons, none of which typed `help`, the text was the same byte for byte wherever those
  rules say so, apart from `--change 0` in the closing line.
- Whether looking changes anything. With and without `code`, `columns`, `read`, `look` and refused
  lines, 4,000 seasons had the same mail and last page. No line was over 78 characters.
- The printed code against what readers do, over about 100,000 readers' letters. Nobody followed a
  repealed article, or went against an exception unless it said "But see" of the column followed.
- Whether the game can be won. In 500 towns, a player who knew both minds and never pleaded finished
  with 390 to 615 subscribers, and got the best send-off in 207.
- A real terminal: Ctrl-D on an empty and a half-typed line, Ctrl-C, stopping and resuming, an arrow
  key, backspace and pasted lines. Also non-blocking input, a byte-order mark, repeated options, and
  numbers such as `007` and `+1`. Full or closed output gives a message and exit 101.

### For the owner to decide
- **A reader can have two mothers-in-law, or two fathers-in-law.** With `--town 30` and `a5`, `b6`,
  `a5`, `4`, `a5`, `b6`, `3`, `w`, `a5`, `a5`, `a5`, `a5`, Mrs. Gantry writes in week 2 of "My
  mother-in-law, Opal", who is having hard times, and in week 9 of "My mother-in-law, Doris", who is
  doing nicely. It happened in 49 of 669 random seasons that reached week 12. That's possible in
  life, so I don't count it as a bug. But the stories are different ones, so just keeping a reader
  from repeating a story won't stop it. Should it be mended along with that bug?
- **The code of manners can read as if a live rule were dead.** Both of these follow NOTES.md, and
  the column numbers tell the truth, but a player could misjudge what readers will do.
  - With `--town 13` and `b5`, `c5`, `w`, `b5`, Article 1 ends "Taken back when Judge Bascombe
    (No. 2) was told...", although No. 3 has put it back in force. Nothing says that it's restored.
  - With `--town 27` and `b3`, `a6`, `b3`, `4`, `a6`, `b3`, `4`, Article 2 has both "Except where
    they are doing nicely" and "Except where they are having a hard time", which between them cover
    everybody. Only "But see" hints that No. 2 and No. 4 each still stand for their own half.
- **Ctrl-C loses a new town's number.** It's printed only on the last line, so a player who gave no
  `--town` and leaves that way can't meet the same people again. `quit` and Ctrl-D do print it.
