// These tests run the real main on a simulated machine. The options come first, and then seasons
// that `check_season` pins byte for byte, by subject.
import codec
import sha256 { sha256 }
import server/scenarios { run_command }

fn with_tool(scene: fn()) { scenarios.run(main, autostart: false, scene) }

test "the command line" with scenarios {
  with_tool(() => {
    expect run_command("").stdout.starts_with("YOU TOLD MRS. ABBOTT\n")
    expect run_command("--help").stdout.contains("usage")
    expect run_command("--ladder").exit_code == 2
  })
}

test "a town plays the same each time, and the end of the input resigns" with scenarios {
  with_tool(() => {
    played = run_command("--town 7", input: "c3\r\nb2")
    expect played.exit_code == 0 and played.stderr.is_empty()
    expect played.stdout.contains("No. 2") and played.stdout.ends_with("use --town 7.\n")
    expect run_command("--town 7", input: "c3\nb2\nquit\na1\n") == played
    expect run_command("--town 8", input: "c3\nb2\n").stdout != played.stdout
  })
}

test "a town that wasn't asked for is a new one, and its number plays it again" with scenarios {
  with_tool(() => {
    played = List.filled_by(4, _ => run_command("", input: "c3\n").stdout)
    expect Set.of(played).size > 1
    options = played[0].cut_text("again, use ").1 else panic("no town is named")
    expect run_command(options.trim_suffix(".\n"), input: "c3\n").stdout == played[0]
  })
}

test "a town that isn't a number is refused" with scenarios {
  with_tool(() => {
    refused = run_command("--town x")
    expect refused.exit_code == 2 and refused.stdout.is_empty()
    expect refused.stderr.contains("--town")
  })
}

test "the change can be put before any week from 2 to 12, and the closing line repeats it"
    with scenarios {
  week = each(0, 2, 7, 12)
  with_tool(() => {
    played = run_command("--change {week} --town 12", input: "b1\n".repeat(12))
    expect played.exit_code == 0 and played.stdout.ends_with("use --town 12 --change {week}.\n")
    expect played.stdout.count("-- Stop press --") == if week == 0 { 0 } else { 1 }
    expect week == 0 or played.stdout.contains("type times 1.)\n\n== WEEK {week} OF 12")
  })
}

test "any other week is refused" with scenarios {
  week = each("1", "13", "-1", "2.5", "never", "''", "99999999999999999999", "")
  with_tool(() => {
    refused = run_command("--town 7 --change {week}")
    expect refused.exit_code == 2 and refused.stdout.is_empty()
    expect refused.stderr.contains("--change")
  })
}

// Plays a season, and pins every byte that it prints. `digest` is the start of their SHA-256, and
// `excerpt` is the part that the test is about. Only replace a digest when the season is meant to
// change, and after comparing what the old build and the new one print.
fn check_season(options: Str, typed: Str, digest: Str, excerpt: Str = "") {
  with_tool(() => {
    played = run_command(options, input: typed)
    expect played.exit_code == 0 and played.stderr.is_empty()
    expect played.stdout.contains(excerpt)
    expect codec.hex(sha256(played.stdout)).first_bytes(16) == digest

    // Until its change, a town plays as it does with --change 0.
    if played.stdout.cut_text("-- Stop press --") is (before_change, some(_)) {
      town_option = options.cut_text(" --change").0
      steady = run_command("{town_option} --change 0", input: typed)
      expect steady.stdout.starts_with(before_change)
    }
  })
}

// Whole seasons

test "a season is the same each time that these lines are typed over and over" with scenarios {
  (options, lines, digest) = each(
    // These towns never change their minds.
    ("--town 3 --change 0", "b2 w w w a3 w w w", "befeeb7e2df85710"),
    ("--town 4 --change 0", "a2 6 5 4 w b4 3 2 w", "9c69bbeda21e9578"),
    ("--town 7 --change 0", "a4 5 3 s c5 4 2 6 s", "4f76b6fae644a3df"),
    ("--town 11 --change 0", "b5 2 3 w a2 4 5 w", "1a4e7647ce621feb"),
    ("--town 12 --change 0", "b1 code columns", "6e6e2f8aaf2b11eb"),
    ("--town 26 --change 0", "b3 1 2 3 s c3 1 2 s a3 1 2 w", "57e99d9aec4f27c0"),
    // These do, and have weeks with several complainers, who are answered one by one.
    ("--town 26 --change 2", "b6 1 5 s c6 3 2 1 w", "0134553bdff61ee6"),
    ("--town 18 --change 7", "b4 2 3 s a5 t 2 3 w", "ddb5d5243980a363"),
    ("--town 22 --change 4", "c2 2 5 w b6 t 5 6 w", "85c83ab5ff63c2e7"),
    ("--town 86 --change 7", "a5 6 1 s b3 t 3 2 w", "4a1e665df4714894"),
    ("--town 21 --change 2", "c1 2 5 s b4 3 6 2 w", "8f6b779ccd4b1b33"),
  )

  check_season(options, "{lines} ".replace(" ", "\n").repeat(12), digest)
}

test "the example in README.md" with scenarios {
  excerpt = """
    Mrs. Yoder compares the two: "a promise" then, "no promise" now. "Well, that
    is a difference." It goes into the code: where it is a matter of borrowing,
    put your foot down, except where nothing was promised.
    """

  check_season("--town 7", "c1\na1\n3\nquit\n", "b860cf78ca76fdef", excerpt)
}

// Typed lines

test "help, the code, the columns and a look are there before anything is printed" with scenarios {
  excerpt = """
    The page is blank. People are behaving however they like.

    What do you advise Mrs. Abbott?
      a  Let it go
      b  Have a quiet word
      c  Put your foot down

    You haven't printed anything yet.
    """

  typed = "help\ncode\ncolumns\nread 1\n\nquit\n"
  check_season("--town 7", typed, "6cf3f7d8b8f8eba1", excerpt)
}

test "case, spaces and line endings don't matter, and read takes just one number" with scenarios {
  excerpt = """
    You haven't printed a No. 3.

    What is the difference? "In Mrs. Lum's case..."
    """

  typed = "A\r\n C 1 \r\na1\r\nRead 1\r\nread 3\r\nread 1 2\r\nSilence\r\nread2"
  check_season("--town 7 --change 0", typed, "9bc51c95f05b167a", excerpt)
}

// The town changes its mind

test "the town usually changes its mind before week 7, and resigning tells neither mind"
    with scenarios {
  excerpt = """
    -- Stop press --

    A new minister has come to Tuttle Falls, and has preached for two hours. "The
    town has changed its mind about what matters," says Mr. Grimsby, "but it still
    has your old clippings. If one was right then and is wrong now, say so." (To
    say so of No. 1, type times 1.)

    == WEEK 7 OF 12: 220 SUBSCRIBERS =============================================
    """

  typed = "a2\na2\na2\na2\na2\ntimes 1\na2\nquit\n"
  check_season("--town 26", typed, "1bed6414095129bd", excerpt)
}

test "Mr. Grimsby accepts a plea for a column that has been overtaken, once" with scenarios {
  excerpt = """
    Mr. Grimsby sighs. "Well, times have changed." No. 1 is marked outdated.
        (+5 subscribers)

    What do you advise Mrs. Lum?
    """

  typed = "a4\ntimes 2\nt\ntimes 1\ntimes 1\ncolumns\nquit\n"
  check_season("--town 7 --change 2", typed, "200eb745f12be05f", excerpt)
}

test "Mr. Grimsby refuses a plea for a column that's still right, and the advice is kept"
    with scenarios {
  excerpt = """
    Mr. Grimsby is not having it. "Times have nothing to do with No. 1."
        (-10 subscribers)

    Which detail decided it? "Have a quiet word, because..."
    """

  typed = "c5\nb\ntimes 1\nquit\n"
  check_season("--town 3 --change 2", typed, "e28ce92202739a41", excerpt)
}

test "refused pleas can end a season, and Mrs. Abbott tells both minds" with scenarios {
  excerpt = """
    You leave the Bugle with 195 subscribers. Of the 96 troubles that a person can
    have in Tuttle Falls, your columns give the right advice for 16.

    Mrs. Abbott catches you on the steps. "I could have told you, dear. What
    mattered here was whether a favor was owed. After that, whether they were
    having a hard time and whether everybody knew. Since the new minister, it is
    whether a promise was made. After that, whether a favor was owed and whether
    they were having a hard time. Nobody cares about the rest. But you never
    asked."

    Mr. Grimsby has given your space to the tide tables. The town is four hundred
    miles inland.
    """

  typed = "c1\n" + "times 1\n".repeat(6)
  check_season("--town 7 --change 2", typed, "19ca3fec8861ef38", excerpt)
}

test "an accepted plea settles a complaint, and the new mind judges the mail" with scenarios {
  excerpt = """
    Nurse Whitlock sighs. "Well, times have changed." No. 1 is marked outdated.
        (+5 subscribers)

    -- The mail --

    Mr. Huckaby took your advice. It was a disaster.
    """

  typed = "b3\nc3\nt\nquit\n"
  check_season("--town 4 --change 2", typed, "ad64b4666a2e7723", excerpt)
}

test "the complainer refuses a plea for a column that never was right" with scenarios {
  excerpt = """
    Mrs. Yoder is not having it. "Times have nothing to do with No. 1."
        (-10 subscribers)

    What is the difference? "In Mrs. Lum's case..."
    """

  typed = "c1\na1\ntimes 1\nquit\n"
  check_season("--town 7 --change 2", typed, "38ff1f2922de7b1e", excerpt)
}

test "the stop press doesn't suggest a plea for a withdrawn column" with scenarios {
  excerpt = """
    has your old clippings. If one was right then and is wrong now, say so." (To
    say so of No. 2, type times 2.)
    """

  check_season("--town 7 --change 3", "c1\na1\nw\ntimes 2\nquit\n", "13e15fa60f998de4", excerpt)
}

// Saying it once

test "a difference that's said once goes for all of the week's complainers" with scenarios {
  excerpt = """
    Mrs. Okafor compares the two: "no promise" then, "a promise" now. "Well, that
    is a difference." It goes into the code: where you owe them nothing, let it
    go, except where a promise was made.

    Mr. Novak asks the same about No. 1.

    Mr. Novak compares the two: "no promise" then, "a promise" now. "Well, that is
    a difference." It goes into the code: where it is the first time, have a quiet
    word, except where a promise was made.

    Mrs. Delgado asks the same about No. 3.

    Mrs. Delgado compares the two: "no promise" then, "a promise" now. "Well, that
    is a difference." It goes into the code: where it is a matter of in-laws, let
    it go, except where a promise was made.

    -- The mail --
    """

  typed = "b2\na5\na1\nc1\nall 3\nquit\n"
  check_season("--town 12", typed, "34637419244da291", excerpt)
}

test "all w is paid for once for each rule, and a settled complaint never turns up" with scenarios {
  excerpt = """
    You withdraw No. 1, and any other column that said "Let it go, because a
    promise was made." Mrs. Treadway is gracious about it, at length. Mrs. Abbott
    is not.
        (-5 subscribers)

    Mrs. Bellweather asks the same about No. 3.

    You withdraw No. 3, and any other column that said "Let it go, because it is a
    matter of taking turns." Mrs. Bellweather is gracious about it, at length. Mr.
    Tibbs is not.
        (-5 subscribers)

    -- The mail --
    """

  typed = "a3\na3\na1\nc5\nall w\nquit\n"
  check_season("--town 6", typed, "f29ef92c858693a7", excerpt)
}

test "all s is paid for each time, and is over when the week is" with scenarios {
  excerpt = """
    You say nothing. Mr. Lindqvist repeats your silence all over town.
        (-10 subscribers)

    Mr. Huckaby asks the same about No. 2.

    You say nothing. Mr. Huckaby repeats your silence all over town.
        (-10 subscribers)

    -- The mail --
    """

  typed = "b6\nb2\na5\nall s\na1\nquit\n"
  check_season("--town 9", typed, "2eb441caf380cc46", excerpt)
}

test "a false all is an ordinary false distinction, and all can come partway through"
    with scenarios {
  excerpt = """
    Mrs. Delgado compares the two: "no promise" then, "a promise" now. "Well, that
    is a difference." It goes into the code: where it is the first time, have a
    quiet word, except where a promise was made.

    Mr. Tibbs asks the same about No. 3.

    Mr. Tibbs compares the two: "no promise" then, "a promise" now. "Well, that is
    a difference." It goes into the code: where it is a matter of in-laws, let it
    go, except where a promise was made.

    -- The mail --
    """

  typed = "b2\na5\na1\nc1\nall 4\n2\nALL3\nquit\n"
  check_season("--town 12", typed, "5ef4a72faac2620a", excerpt)
}

test "all is refused while a letter waits, and before anything but a reply" with scenarios {
  excerpt = """
    You withdraw No. 1, and any other column that said "Put your foot down,
    because it is a matter of borrowing." Mrs. Yoder is gracious about it, at
    length. Mrs. Abbott is not.
        (-5 subscribers)

    -- The mail --
    """

  typed = "all 3\nc\nall 1\n1\na1\nall\nall t\nall 7\nall a\nall withdraw\nquit\n"
  check_season("--town 7 --change 2", typed, "6cd352141b350d99", excerpt)
}

test "the editor looks after each repeated reply, and the rest go unheard" with scenarios {
  excerpt = """
    You say nothing. Mrs. Treadway repeats your silence all over town.
        (-10 subscribers)

    Mrs. Bellweather asks the same about No. 2.

    You say nothing. Mrs. Bellweather repeats your silence all over town.
        (-10 subscribers)

    == THE TUTTLE FALLS CODE OF MANNERS
    """

  typed = "a3\nb5\na6\nc6\n2\n2\n3\n4\nall s\n"
  check_season("--town 27", typed, "a0bb96c2f540dafa", excerpt)
}

test "someone whom a difference for all doesn't fit is introduced, and again by look"
    with scenarios {
  excerpt = """
    No. 1 says "first time" too, so difference 2 won't do for Mr. Novak. It still
    goes for anyone behind.

    Mr. Novak stops you outside the bank:
    """

  typed = "b2\na5\na1\nc1\nall 2\nlook\nw\nquit\n"
  check_season("--town 12", typed, "a99467dfc8af0176", excerpt)
}

test "after they turn a reply down, only the menu is repeated" with scenarios {
  excerpt = """
    Mr. Novak taps the clipping. "That is no difference at all. It says 'first
    time' for Mrs. Abbott too."
        (-5 subscribers)

    What is the difference?
    """

  typed = "b2\na5\na1\nc1\nall 2\n2\nall s\nquit\n"
  check_season("--town 12", typed, "cb32472715ed64e6", excerpt)
}

// The code of manners

test "a rule that's back in force says which column restored it" with scenarios {
  excerpt = """
    Article 1. Where you owe them a favor, have a quiet word.
        "Even a creditor may be coughed at."
        So told to Mrs. Abbott (No. 1, withdrawn), Mr. Pruitt (No. 3).
        - Taken back when Judge Bascombe (No. 2, withdrawn) was told "put your
          foot down." Restored by No. 3.
    """

  typed = "b5\nc5\nw\ncode\nb5\nw\nquit\n"
  check_season("--town 13", typed, "3e6d02d44f61de9f", excerpt)
}

test "only the last withdrawal is followed by the columns that restored the rule" with scenarios {
  excerpt = """
    Article 1. Where the whole town knows, have a quiet word.
        "When the town is shouting, murmur."
        So told to Mrs. Abbott (No. 1, withdrawn), Mrs. Lum (No. 3, withdrawn),
        Mr. Huckaby (No. 5), Mrs. Quill (No. 6).
        - Taken back when Mr. Sato (No. 2, withdrawn) was told "put your foot
          down."
        - Taken back when Deacon Marsh (No. 4, withdrawn) was told "put your foot
          down." Restored by No. 5, No. 6.
    """

  typed = "b6\nc6\nw\nb6\nw\nc6\nw\nb6\nw\nb6\nquit\n"
  check_season("--town 17 --change 0", typed, "e194796224ffc02c", excerpt)
}

test "each of two opposite exceptions points to the column that it doesn't limit" with scenarios {
  excerpt = """
    Article 2. Where nobody else knows, let it go.
        "What nobody knows has hardly happened."
        So told to Captain Lovejoy (No. 2), Deacon Marsh (No. 4).
        - Except where they are doing nicely: Mr. Fenn (No. 3) was told "have a
          quiet word." But see No. 4.
        - Except where they are having a hard time: Mrs. Purdy (No. 5) was told
          "have a quiet word." But see No. 2.
    """

  typed = "b3\na6\nb3\n4\na6\nb3\n4\nquit\n"
  check_season("--town 27", typed, "1b68cbc0123f0913", excerpt)
}

// Taking turns

test "a reader who has already sent in a story is passed over" with scenarios {
  excerpt = """
    Major Peavey followed No. 5 without asking. It was a disaster.
        [in-laws, first time, a promise, hard times, favor owed, private]
        My father-in-law, Homer, took the carving knife out of my hand at my own
    """

  check_season("--town 11", "c2\n".repeat(11), "e000b0bf42d542d9", excerpt)
}

test "a reader who has already written about their mother-in-law is passed over" with scenarios {
  excerpt = """
    Mr. Pruitt followed No. 9 without asking. It went well.
        [in-laws, first time, a promise, good times, favor owed, town talk]
        My mother-in-law, Doris, has hung a large portrait of herself in our
    """

  typed = "a5\nb6\na5\n4\na5\nb6\n3\nw\na5\na5\na5\na5\nquit\n"
  check_season("--town 30", typed, "c101fe0c8bc3bc50", excerpt)
}

test "complainers take their turns from whoever signed instead" with scenarios {
  excerpt = """
    Mrs. Okafor writes, in green ink:
        You told Mrs. Finch, in No. 2, "Have a quiet word, because you owe them a
    """

  check_season("--town 0", "b5\n".repeat(10) + "a5\nw\nquit\n", "a67bed4de679d726", excerpt)
}

// The send-off for a full season

test "with 520 subscribers, the code is bound in calfskin" with scenarios {
  excerpt = """
    The code is bound in calfskin, and witnesses at the county court are now sworn
    on it.
    """

  typed = "c2\na6\n6\na6\nb6\n4\na6\nb4\n3\n4\n"
    + "times 2\ntimes 4\ntimes 6\na2\nc2\n2\na2\nb6\n4\nb2\n1\nc2\n4\n"
  check_season("--town 10", typed, "c7f27d6e14f7b3f5", excerpt)
}

test "with 420, it's printed on a tea towel" with scenarios {
  excerpt = """
    The code is printed on a tea towel, and hangs in every kitchen in town.
    """

  typed = "b6\nc5\n4\nc5\nb3\nb5\n2\na4\n1\na6\nb2\nb4\n3\nb4\nc3\n4\n2\n5\n1\nb3\n1\n"
  check_season("--town 92", typed, "bdfef40fadb3243a", excerpt)
}

test "with 300, it's pinned up at the feed store" with scenarios {
  excerpt = """
    The code is pinned up at the feed store, where it is consulted and
    occasionally obeyed.
    """

  typed = "b5\na6\nb3\nb5\nb6\nb3\n5\na3\nc2\n1\n2\nb6\n4\nb3\nb3\n2\nb3\n"
  check_season("--town 11", typed, "a34df6fd53725caf", excerpt)
}

test "with 295, it's printed on soft paper" with scenarios {
  excerpt = """
    The code is printed on soft paper, and the town finds a use for it.
    """

  typed = "c5\nb4\na2\nb2\nb5\n3\n5\nb5\nb4\nb6\n4\nb3\nb3\n4\nb5\na3\n6\n"
  check_season("--town 125", typed, "40318966454a7332", excerpt)
}
