# Reviews

## 2027-01-07, after "Let me say it once"

One small bug, in the mail. I found no fault in SPEC.md's three rules, in the scoring or in `all`.

### What I tried
- 10,000 seasons of the built program against a separate model of NOTES.md's rules, with good and
  bad players, several weeks of change, pleas, false distinctions and `all`. Accusations, menus,
  costs, mail, the code's articles and the last page's count all agreed. They included about 14,000
  repeated replies, 7,000 complainers whom a difference didn't fit, and 200 seasons that were
  dropped by a repeated reply.
- The 13 given cases, which match exactly. Reading the letters' sentences for clashes.
- Options at and past their limits, 64-bit numbers after `read` and `times`, CRLF, NUL, no-break
  spaces, no final line feed, input that's closed or is a folder, and the game piped into itself.
  A 100 MB `all` line with half a million lines after it took half a second. Nothing crashed.

### Bugs
1. **A reader reports the same incident twice, and contradicts their first letter.** It's minor, and
   the scores are right.
   - Input: `yes c2 | head -n 12 | tmp/main --town 11`.
   - What it did: in week 2, Mrs. Ames writes "My father-in-law, Vernon, took the carving knife out
     of my hand at my own table", marked "a habit". In week 11 she sends the same sentence about
     "My father-in-law, Homer", marked "first time".
   - The right answer: a story that comes up again comes from someone else, or at least agrees with
     what that person said before. The game is about a town that remembers what was printed, and
     these two letters can't both be true. NOTES.md also says that no letter repeats an earlier
     one's story, though it does let a reader share one with somebody else.
   - How often: in each of 539 seasons without a complaint that reached week 12, all six readers of
     weeks 10 to 12 had already sent in that same story. The random seasons above had about 2,900
     such repeats among them.
   - Mending it changes what some towns print, so it meets rules 9 and 12 in NOTES.md.

### For the owner to decide
- **`all 2` doesn't always say it just once.** This is the open question in NOTES.md. With
  `--town 12` and `b2`, `a5`, `a1`, `c1`, `all 2`, Mr. Novak makes his whole speech, since his
  clipping doesn't differ in that way. The ticket has the reply go for everyone, but SPEC.md forbids
  accepting it, so I don't count this as a bug. It can surprise, though. Nothing says why he asks,
  or that `all 2` is still in force. Answer him with `w`, and Mrs. Delgado is given difference 2,
  which puts a lasting exception into the code. Should the game say so, or stop repeating there?
- **The stop press can suggest a command that's refused.** With `--town 7 --change 3` and `c1`,
  `a1`, `w`, it says "type times 1", though No. 1 is withdrawn. Typing that costs nothing.
