import ./samples { challenged }

const complaint = Complaint { writer: "Miss Crane", cited: 0 }

test "an accusation quotes the earlier column, and encloses it" {
  expect accusation(challenged(), complaint) == """
    Miss Crane writes, in green ink:
        You told Mrs. Abbott, in No. 1, "Put your foot down, because a promise was
        made." That reason is every bit as true for Mr. Fenn, and yet now you say
        "let it go." I should like to know the difference.

    You are shown the clipping.
      | No. 1. To Mrs. Abbott, about the ladder.
      | [borrowing, first time, a promise, good times, nothing owed, private]
      | Put your foot down, because a promise was made. A promise is not a weather
      | forecast.

    """
}

test "the accuser says what was or wasn't different" {
  var archive = challenged()
  expect rejection(archive, complaint, :habit).contains("'first time' for Mrs. Abbott too")
  expect archive.distinguish(0, :hardship)
  said = reception(archive, complaint, archive.replies[0])
  expect said.contains("\"good times\" then, \"hard times\" now")
  expect said.ends_with("put your foot down, except where they are having a hard time.")
}

test "a withdrawn column is marked" {
  var archive = challenged()
  archive.withdraw(0)
  expect reception(archive, complaint, archive.replies[0]).starts_with("You withdraw No. 1,")
  expect clipping(archive, 0).starts_with("  | No. 1 (withdrawn). To Mrs. Abbott")
}

test "an outdated column is marked, and reads as it did" {
  var archive = challenged()
  archive.outdate(0)
  expect clipping(archive, 0) == clipping(challenged(), 0).replace("No. 1.", "No. 1 (outdated).")
  expect clipping(archive, 1) == clipping(challenged(), 1)
}
