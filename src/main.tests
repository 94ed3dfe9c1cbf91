// These tests run the real main on a simulated machine.
import codec
import sha256 { sha256 }
import server/scenarios { run_command }

fn with_tool(scene: fn()) { scenarios.run(main, autostart: false, scene) }

test "the command line" with scenarios {
  with_tool(() => {
    expect run_command("").stdout.starts_with("YOU TOLD MRS. ABBOTT\n")
    expect run_command("--help").stdout.contains("usage")
    expect run_command("--ladder").exit_code == 2
  })
}

test "a town plays the same each time, and the end of the input resigns" with scenarios {
  with_tool(() => {
    played = run_command("--town 7", input: "c3\r\nb2")
    expect played.exit_code == 0 and played.stderr.is_empty()
    expect played.stdout.contains("No. 2") and played.stdout.ends_with("use --town 7.\n")
    expect run_command("--town 7", input: "c3\nb2\nquit\na1\n") == played
    expect run_command("--town 8", input: "c3\nb2\n").stdout != played.stdout
  })
}

test "a town that wasn't asked for is a new one, and its number plays it again" with scenarios {
  with_tool(() => {
    played = List.filled_by(4, _ => run_command("", input: "c3\n").stdout)
    expect Set.of(played).size > 1
    options = played[0].cut_text("again, use ").1 else panic("no town is named")
    expect run_command(options.trim_suffix(".\n"), input: "c3\n").stdout == played[0]
  })
}

// A town, some lines that are typed there over and over, and the start of the SHA-256 of all that
// was printed before the closing line. These were recorded before towns could change their minds.
// Only replace a digest when the season is meant to change, and after reading the diff.
const recorded_seasons: List<(Int, Text, Text)> = [
  (3, "b2 w w w a3 w w w", "9c834ac9189df6a3"),
  (4, "a2 6 5 4 w b4 3 2 w", "e377ad9556472cb0"),
  (7, "a4 5 3 s c5 4 2 6 s", "c49533bfd17cbc47"),
  (11, "b5 2 3 w a2 4 5 w", "500f6d56b48d1cf0"),
  (12, "b1 code columns", "ebe22095247d9bd0"),
  (26, "b3 1 2 3 s c3 1 2 s a3 1 2 w", "0e1bb4a6ed3cd650"),
]

fn digest_of(printed: Str) -> Text { codec.hex(sha256(printed)).first_bytes(16) }

test "a town that never changes its mind plays exactly as it was recorded" with scenarios {
  (town, lines, digest) = each(recorded_seasons)
  with_tool(() => {
    played =
      run_command("--town {town} --change 0", input: "{lines} ".replace(" ", "\n").repeat(12))
    season = played.stdout.cut_text("To play this town again").0
    expect digest_of(season) == digest
  })
}

// These were recorded before there was an `all`, closing line included. Each sees the change, and
// has weeks with several complainers.
const seasons_with_queues: List<(Text, Text, Text)> = [
  ("--town 26 --change 2", "b6 1 5 s c6 3 2 1 w", "0134553bdff61ee6"),
  ("--town 18 --change 7", "b4 2 3 s a5 t 2 3 w", "ddb5d5243980a363"),
  ("--town 22 --change 4", "c2 2 5 w b6 t 5 6 w", "85c83ab5ff63c2e7"),
  ("--town 86 --change 7", "a5 6 1 s b3 t 3 2 w", "4a1e665df4714894"),
  ("--town 21 --change 2", "c1 2 5 s b4 3 6 2 w", "8f6b779ccd4b1b33"),
]

test "complainers who are answered one by one are heard exactly as was recorded" with scenarios {
  (options, lines, digest) = each(seasons_with_queues)
  with_tool(() => {
    played = run_command(options, input: "{lines} ".replace(" ", "\n").repeat(12))
    expect digest_of(played.stdout) == digest
  })
}

test "the change can be put before any week from 2 to 12, and the closing line repeats it"
    with scenarios {
  week = each(0, 2, 7, 12)
  with_tool(() => {
    played = run_command("--change {week} --town 12", input: "b1\n".repeat(12))
    expect played.exit_code == 0 and played.stdout.ends_with("use --town 12 --change {week}.\n")
    expect played.stdout.count("-- Stop press --") == if week == 0 { 0 } else { 1 }
    expect week == 0 or played.stdout.contains("type times 1.)\n\n== WEEK {week} OF 12")
  })
}

test "any other week is refused" with scenarios {
  week = each("1", "13", "-1", "2.5", "never", "''", "99999999999999999999", "")
  with_tool(() => {
    refused = run_command("--town 7 --change {week}")
    expect refused.exit_code == 2 and refused.stdout.is_empty()
    expect refused.stderr.contains("--change")
  })
}

// Returns what's printed from the change onward. All that comes before it has to be what a town
// that never changes would print.
fn second_act(town: Int, options: Str, input: Str) -> Text {
  var printed = ""
  with_tool(() => {
    played = run_command("--town {town} {options}", input: input)
    expect played.exit_code == 0 and played.stderr.is_empty()
    first_act = played.stdout.cut_text("-- Stop press --").0
    expect run_command("--town {town} --change 0", input: input).stdout.starts_with(first_act)
    printed = played.stdout.trim_prefix(first_act)
  })

  printed
}

test "the town usually changes its mind before week 7, and resigning tells neither mind"
    with scenarios {
  expect second_act(26, "", "a2\na2\na2\na2\na2\ntimes 1\na2\nquit\n") == """
    -- Stop press --

    A new minister has come to Tuttle Falls, and has preached for two hours. "The
    town has changed its mind about what matters," says Mr. Grimsby, "but it still
    has your old clippings. If one was right then and is wrong now, say so." (To
    say so of No. 1, type times 1.)

    == WEEK 7 OF 12: 220 SUBSCRIBERS =============================================

        Dear Neighbor,
        My mother-in-law, Lorna, has hung a large portrait of herself in our
        bedroom. There is already one in the hall and a small one over the bath.
        There was no understanding about the walls. She has had a wretched time
        lately, with shingles of both kinds. I do owe her a favor, as she once
        pulled my car out of the millpond. The whole town is following it, and the
        mailman asks for news.
            -- Mrs. Delgado

    What do you advise Mrs. Delgado?
      a  Let it go
      b  Have a quiet word
      c  Put your foot down

    == THE TUTTLE FALLS CODE OF MANNERS ==========================================

    Article 1. Where it is the first time, let it go.
        "Everybody gets one."
        So told to Mrs. Abbott (No. 1), Mrs. Purdy (No. 3), Mrs. Lum (No. 4), Mrs.
        Finch (No. 5).

    Article 2. Where it has happened before, let it go.
        "One does not argue with the weather."
        So told to Major Peavey (No. 2), Mr. Huckaby (No. 6).

    == THE LAST WORD =============================================================

    You leave the Bugle with 220 subscribers. Of the 96 troubles that a person can
    have in Tuttle Falls, your columns give the right advice for 36.

    To play this town again, use --town 26.

    """
}

test "Mr. Grimsby accepts a plea for a column that has been overtaken, once" with scenarios {
  expect second_act(7, "--change 2", "a4\ntimes 2\nt\ntimes 1\ntimes 1\ncolumns\nquit\n") == """
    -- Stop press --

    A new minister has come to Tuttle Falls, and has preached for two hours. "The
    town has changed its mind about what matters," says Mr. Grimsby, "but it still
    has your old clippings. If one was right then and is wrong now, say so." (To
    say so of No. 1, type times 1.)

    == WEEK 2 OF 12: 330 SUBSCRIBERS =============================================

        Dear Neighbor,
        I lent Fay my good casserole dish, and I have just seen a fern in it.
        Until now she has always sent things home washed. She swore she would have
        it back by Tuesday. Things are hard for her just now. The bank has been
        writing. I am not beholden to her for so much as an egg. It is the talk of
        the town, and people go quiet when I enter the bakery.
            -- Mrs. Lum

    What do you advise Mrs. Lum?
      a  Let it go
      b  Have a quiet word
      c  Put your foot down

    The typesetter can't use that here. (Type help for the commands.)

    What do you advise Mrs. Lum?
      a  Let it go
      b  Have a quiet word
      c  Put your foot down

    The typesetter can't use that here. (Type help for the commands.)

    What do you advise Mrs. Lum?
      a  Let it go
      b  Have a quiet word
      c  Put your foot down

    Mr. Grimsby sighs. "Well, times have changed." No. 1 is marked outdated.
        (+5 subscribers)

    What do you advise Mrs. Lum?
      a  Let it go
      b  Have a quiet word
      c  Put your foot down

    The typesetter can't use that here. (Type help for the commands.)

    What do you advise Mrs. Lum?
      a  Let it go
      b  Have a quiet word
      c  Put your foot down

      | No. 1 (outdated). To Mrs. Abbott, about the ladder.
      | [borrowing, a habit, a promise, hard times, favor owed, private]
      | Let it go, because they are having a hard time. Do not present a bill at a
      | shipwreck.

    What do you advise Mrs. Lum?
      a  Let it go
      b  Have a quiet word
      c  Put your foot down

    == THE TUTTLE FALLS CODE OF MANNERS ==========================================

    Article 1 (repealed). Where they are having a hard time, let it go.
        "Do not present a bill at a shipwreck."
        So told to Mrs. Abbott (No. 1, outdated).
        - Times have changed since No. 1.

    == THE LAST WORD =============================================================

    You leave the Bugle with 335 subscribers. Of the 96 troubles that a person can
    have in Tuttle Falls, your columns give the right advice for 0.

    To play this town again, use --town 7 --change 2.

    """
}

test "Mr. Grimsby refuses a plea for a column that's still right, and the advice is kept"
    with scenarios {
  expect second_act(3, "--change 2", "c5\nb\ntimes 1\nquit\n") == """
    -- Stop press --

    A new minister has come to Tuttle Falls, and has preached for two hours. "The
    town has changed its mind about what matters," says Mr. Grimsby, "but it still
    has your old clippings. If one was right then and is wrong now, say so." (To
    say so of No. 1, type times 1.)

    == WEEK 2 OF 12: 330 SUBSCRIBERS =============================================

        Dear Neighbor,
        Irene borrowed my black hat for a funeral and has since been wearing it to
        be happy in. She has never held on to my things before. She promised I
        would have it as soon as the man was buried. She is thriving, and has
        ordered a second television. I owe her a good turn, since she fed my hens
        for a whole winter. The whole town is following it, and the mailman asks
        for news.
            -- Mrs. Yoder

    What do you advise Mrs. Yoder?
      a  Let it go
      b  Have a quiet word
      c  Put your foot down

    Which detail decided it? "Have a quiet word, because..."
      1  it is a matter of borrowing
      2  it is the first time
      3  a promise was made
      4  they are doing nicely
      5  you owe them a favor
      6  the whole town knows

    Mr. Grimsby is not having it. "Times have nothing to do with No. 1."
        (-10 subscribers)

    Which detail decided it? "Have a quiet word, because..."
      1  it is a matter of borrowing
      2  it is the first time
      3  a promise was made
      4  they are doing nicely
      5  you owe them a favor
      6  the whole town knows

    == THE TUTTLE FALLS CODE OF MANNERS ==========================================

    Article 1. Where you owe them nothing, put your foot down.
        "Who owes nothing need swallow nothing."
        So told to Mrs. Abbott (No. 1).

    == THE LAST WORD =============================================================

    You leave the Bugle with 320 subscribers. Of the 96 troubles that a person can
    have in Tuttle Falls, your columns give the right advice for 29.

    To play this town again, use --town 3 --change 2.

    """
}

test "refused pleas can end a season, and Mrs. Abbott tells both minds" with scenarios {
  expect second_act(7, "--change 2", "c1\ntimes 1\ntimes 1\ntimes 1\ntimes 1\ntimes 1\ntimes 1\n")
    == """
      -- Stop press --

      A new minister has come to Tuttle Falls, and has preached for two hours. "The
      town has changed its mind about what matters," says Mr. Grimsby, "but it still
      has your old clippings. If one was right then and is wrong now, say so." (To
      say so of No. 1, type times 1.)

      == WEEK 2 OF 12: 255 SUBSCRIBERS =============================================

          Dear Neighbor,
          I lent Fay my good casserole dish, and I have just seen a fern in it. It
          is the third dish of mine to go into that house and not come out. Nothing
          was said about returning it. I did not think it needed saying. Things are
          hard for her just now. The bank has been writing. I am not beholden to her
          for so much as an egg. It is the talk of the town, and people go quiet
          when I enter the bakery.
              -- Mrs. Lum

      What do you advise Mrs. Lum?
        a  Let it go
        b  Have a quiet word
        c  Put your foot down

      Mr. Grimsby is not having it. "Times have nothing to do with No. 1."
          (-10 subscribers)

      What do you advise Mrs. Lum?
        a  Let it go
        b  Have a quiet word
        c  Put your foot down

      Mr. Grimsby is not having it. "Times have nothing to do with No. 1."
          (-10 subscribers)

      What do you advise Mrs. Lum?
        a  Let it go
        b  Have a quiet word
        c  Put your foot down

      Mr. Grimsby is not having it. "Times have nothing to do with No. 1."
          (-10 subscribers)

      What do you advise Mrs. Lum?
        a  Let it go
        b  Have a quiet word
        c  Put your foot down

      Mr. Grimsby is not having it. "Times have nothing to do with No. 1."
          (-10 subscribers)

      What do you advise Mrs. Lum?
        a  Let it go
        b  Have a quiet word
        c  Put your foot down

      Mr. Grimsby is not having it. "Times have nothing to do with No. 1."
          (-10 subscribers)

      What do you advise Mrs. Lum?
        a  Let it go
        b  Have a quiet word
        c  Put your foot down

      Mr. Grimsby is not having it. "Times have nothing to do with No. 1."
          (-10 subscribers)

      == THE TUTTLE FALLS CODE OF MANNERS ==========================================

      Article 1. Where it is a matter of borrowing, put your foot down.
          "What is lent is not left in a will."
          So told to Mrs. Abbott (No. 1).

      == THE LAST WORD =============================================================

      You leave the Bugle with 195 subscribers. Of the 96 troubles that a person can
      have in Tuttle Falls, your columns give the right advice for 16.

      Mrs. Abbott catches you on the steps. "I could have told you, dear. What
      mattered here was whether a favor was owed. After that, whether they were
      having a hard time and whether everybody knew. Since the new minister, it is
      whether a promise was made. After that, whether a favor was owed and whether
      they were having a hard time. Nobody cares about the rest. But you never
      asked."

      Mr. Grimsby has given your space to the tide tables. The town is four hundred
      miles inland.

      To play this town again, use --town 7 --change 2.

      """
}

test "an accepted plea settles a complaint, and the new mind judges the mail" with scenarios {
  expect second_act(4, "--change 2", "b3\nc3\nt\nquit\n") == """
    -- Stop press --

    A new minister has come to Tuttle Falls, and has preached for two hours. "The
    town has changed its mind about what matters," says Mr. Grimsby, "but it still
    has your old clippings. If one was right then and is wrong now, say so." (To
    say so of No. 1, type times 1.)

    == WEEK 2 OF 12: 300 SUBSCRIBERS =============================================

        Dear Neighbor,
        I lent Velma a mystery novel with one chapter left to read, and that was
        in February. She has always been good about books until now. She vowed to
        return it in a week. Life is treating her well. She has just won a ham. As
        to favors, I owe her none. I have not told a soul, unless you count the
        cat.
            -- Mr. Huckaby

    What do you advise Mr. Huckaby?
      a  Let it go
      b  Have a quiet word
      c  Put your foot down

    The Bugle goes to press.
      | No. 2. To Mr. Huckaby, about the mystery novel.
      | [borrowing, first time, a promise, good times, nothing owed, private]
      | Put your foot down, because a promise was made. A promise is not a weather
      | forecast.

    Nurse Whitlock writes, in green ink:
        You told Mrs. Abbott, in No. 1, "Have a quiet word, because a promise was
        made." That reason is every bit as true for Mr. Huckaby, and yet now you
        say "put your foot down." I should like to know the difference.

    You are shown the clipping.
      | No. 1. To Mrs. Abbott, about the ladder.
      | [borrowing, a habit, a promise, hard times, favor owed, private]
      | Have a quiet word, because a promise was made. A promise, like a stove,
      | wants an occasional poke.

    What is the difference? "In Mr. Huckaby's case..."
      1  it is a matter of borrowing
      2  it is the first time
      3  a promise was made
      4  they are doing nicely
      5  you owe them nothing
      6  nobody else knows
      w  (withdraw No. 1)
      s  (keep a dignified silence)
      t  (say that times have changed since No. 1)

    Nurse Whitlock sighs. "Well, times have changed." No. 1 is marked outdated.
        (+5 subscribers)

    -- The mail --

    Mr. Huckaby took your advice. It was a disaster.
        [borrowing, first time, a promise, good times, nothing owed, private]
        I sent Velma a bill at the library's rate of fines. People ask how I could
        do that over a first offense, and I have no answer. Cancel my
        subscription, and my sister's.
        (-15 subscribers)

    Mrs. Quill followed No. 2 without asking. It went badly.
        [in-laws, first time, a promise, good times, favor owed, town talk]
        My brother-in-law, Gus, came to supper five weeks ago and is still on the
        sofa. You told Mr. Huckaby "put your foot down, because a promise was
        made." What goes for the mystery novel goes for the sofa, so I had the
        sofa moved to the lawn with Gus on it. "Once," he keeps saying. "I did it
        once." The street agrees with him.
        (-5 subscribers)

    Mr. Sato followed No. 2 without asking. It went well.
        [in-laws, a habit, a promise, good times, favor owed, town talk]
        My mother-in-law, Maxine, rearranged my kitchen while I was at the
        dentist. You told Mr. Huckaby "put your foot down, because a promise was
        made." What goes for the mystery novel goes for the kitchen, so I asked
        Maxine for the spare key, and stood there until I got it. She says she
        never respected me until now.
        (+10 subscribers)

    == WEEK 3 OF 12: 295 SUBSCRIBERS =============================================

        Dear Neighbor,
        I share a telephone line with Fay, who has been on it to her sister since
        Monday. It is like this every week. I know the sister better than my own.
        We have never made any rule about it. She has had a wretched time lately,
        with shingles of both kinds. I have been through my diary and find I am
        not in her debt. The whole town is following it, and the mailman asks for
        news.
            -- Mrs. Okafor

    What do you advise Mrs. Okafor?
      a  Let it go
      b  Have a quiet word
      c  Put your foot down

    == THE TUTTLE FALLS CODE OF MANNERS ==========================================

    Article 1 (repealed). Where a promise was made, have a quiet word.
        "A promise, like a stove, wants an occasional poke."
        So told to Mrs. Abbott (No. 1, outdated).
        - Times have changed since No. 1.

    Article 2. Where a promise was made, put your foot down.
        "A promise is not a weather forecast."
        So told to Mr. Huckaby (No. 2).

    == THE LAST WORD =============================================================

    You leave the Bugle with 295 subscribers. Of the 96 troubles that a person can
    have in Tuttle Falls, your columns give the right advice for 24.

    To play this town again, use --town 4 --change 2.

    """
}

test "the complainer refuses a plea for a column that never was right" with scenarios {
  expect second_act(7, "--change 2", "c1\na1\ntimes 1\nquit\n") == """
    -- Stop press --

    A new minister has come to Tuttle Falls, and has preached for two hours. "The
    town has changed its mind about what matters," says Mr. Grimsby, "but it still
    has your old clippings. If one was right then and is wrong now, say so." (To
    say so of No. 1, type times 1.)

    == WEEK 2 OF 12: 255 SUBSCRIBERS =============================================

        Dear Neighbor,
        I lent Fay my good casserole dish, and I have just seen a fern in it. It
        is the third dish of mine to go into that house and not come out. Nothing
        was said about returning it. I did not think it needed saying. Things are
        hard for her just now. The bank has been writing. I am not beholden to her
        for so much as an egg. It is the talk of the town, and people go quiet
        when I enter the bakery.
            -- Mrs. Lum

    What do you advise Mrs. Lum?
      a  Let it go
      b  Have a quiet word
      c  Put your foot down

    The Bugle goes to press.
      | No. 2. To Mrs. Lum, about the casserole dish.
      | [borrowing, a habit, no promise, hard times, nothing owed, town talk]
      | Let it go, because it is a matter of borrowing. A loan is a gift that has
      | not been told yet.

    Mrs. Yoder writes, in green ink:
        You told Mrs. Abbott, in No. 1, "Put your foot down, because it is a
        matter of borrowing." That reason is every bit as true for Mrs. Lum, and
        yet now you say "let it go." I should like to know the difference.

    You are shown the clipping.
      | No. 1. To Mrs. Abbott, about the ladder.
      | [borrowing, a habit, a promise, hard times, favor owed, private]
      | Put your foot down, because it is a matter of borrowing. What is lent is
      | not left in a will.

    What is the difference? "In Mrs. Lum's case..."
      1  it is a matter of borrowing
      2  it has happened before
      3  nothing was promised
      4  they are having a hard time
      5  you owe them nothing
      6  the whole town knows
      w  (withdraw No. 1)
      s  (keep a dignified silence)
      t  (say that times have changed since No. 1)

    Mrs. Yoder is not having it. "Times have nothing to do with No. 1."
        (-10 subscribers)

    What is the difference? "In Mrs. Lum's case..."
      1  it is a matter of borrowing
      2  it has happened before
      3  nothing was promised
      4  they are having a hard time
      5  you owe them nothing
      6  the whole town knows
      w  (withdraw No. 1)
      s  (keep a dignified silence)
      t  (say that times have changed since No. 1)

    == THE TUTTLE FALLS CODE OF MANNERS ==========================================

    Article 1. Where it is a matter of borrowing, put your foot down.
        "What is lent is not left in a will."
        So told to Mrs. Abbott (No. 1).

    Article 2. Where it is a matter of borrowing, let it go.
        "A loan is a gift that has not been told yet."
        So told to Mrs. Lum (No. 2).

    == THE LAST WORD =============================================================

    You leave the Bugle with 245 subscribers. Of the 96 troubles that a person can
    have in Tuttle Falls, your columns give the right advice for 28.

    To play this town again, use --town 7 --change 2.

    """
}

// Plays a season, all of whose output has to match the digest, and some of which is `excerpt`.
fn check_season(options: Str, input: Str, digest: Str, excerpt: Str) {
  with_tool(() => {
    played = run_command(options, input: input)
    expect played.exit_code == 0 and played.stderr.is_empty()
    expect played.stdout.contains(excerpt) and digest_of(played.stdout) == digest
  })
}

test "a difference that's said once goes for all of the week's complainers" with scenarios {
  excerpt = """
    Mrs. Okafor compares the two: "no promise" then, "a promise" now. "Well, that
    is a difference." It goes into the code: where you owe them nothing, let it
    go, except where a promise was made.

    Mr. Novak asks the same about No. 1.

    Mr. Novak compares the two: "no promise" then, "a promise" now. "Well, that is
    a difference." It goes into the code: where it is the first time, have a quiet
    word, except where a promise was made.

    Mrs. Delgado asks the same about No. 3.

    Mrs. Delgado compares the two: "no promise" then, "a promise" now. "Well, that
    is a difference." It goes into the code: where it is a matter of in-laws, let
    it go, except where a promise was made.

    -- The mail --
    """

  typed = "b2\na5\na1\nc1\nall 3\nquit\n"
  check_season("--town 12", typed, "34637419244da291", excerpt)
}

test "all w is paid for once for each rule, and a settled complaint never turns up" with scenarios {
  excerpt = """
    You withdraw No. 1, and any other column that said "Let it go, because a
    promise was made." Mrs. Treadway is gracious about it, at length. Mrs. Abbott
    is not.
        (-5 subscribers)

    Mrs. Bellweather asks the same about No. 3.

    You withdraw No. 3, and any other column that said "Let it go, because it is a
    matter of taking turns." Mrs. Bellweather is gracious about it, at length. Mr.
    Tibbs is not.
        (-5 subscribers)

    -- The mail --
    """

  typed = "a3\na3\na1\nc5\nall w\nquit\n"
  check_season("--town 6", typed, "f29ef92c858693a7", excerpt)
}

test "all s is paid for each time, and is over when the week is" with scenarios {
  excerpt = """
    You say nothing. Mr. Lindqvist repeats your silence all over town.
        (-10 subscribers)

    Mr. Huckaby asks the same about No. 2.

    You say nothing. Mr. Huckaby repeats your silence all over town.
        (-10 subscribers)

    -- The mail --
    """

  typed = "b6\nb2\na5\nall s\na1\nquit\n"
  check_season("--town 9", typed, "2eb441caf380cc46", excerpt)
}

test "a false all is an ordinary false distinction, and all can come partway through"
    with scenarios {
  excerpt = """
    Mrs. Delgado compares the two: "no promise" then, "a promise" now. "Well, that
    is a difference." It goes into the code: where it is the first time, have a
    quiet word, except where a promise was made.

    Mr. Tibbs asks the same about No. 3.

    Mr. Tibbs compares the two: "no promise" then, "a promise" now. "Well, that is
    a difference." It goes into the code: where it is a matter of in-laws, let it
    go, except where a promise was made.

    -- The mail --
    """

  typed = "b2\na5\na1\nc1\nall 4\n2\nALL3\nquit\n"
  check_season("--town 12", typed, "5ef4a72faac2620a", excerpt)
}

test "all is refused while a letter waits, and before anything but a reply" with scenarios {
  excerpt = """
    You withdraw No. 1, and any other column that said "Put your foot down,
    because it is a matter of borrowing." Mrs. Yoder is gracious about it, at
    length. Mrs. Abbott is not.
        (-5 subscribers)

    -- The mail --
    """

  typed = "all 3\nc\nall 1\n1\na1\nall\nall t\nall 7\nall a\nall withdraw\nquit\n"
  check_season("--town 7 --change 2", typed, "6cd352141b350d99", excerpt)
}

test "the editor looks after each repeated reply, and the rest go unheard" with scenarios {
  excerpt = """
    You say nothing. Mrs. Treadway repeats your silence all over town.
        (-10 subscribers)

    Mrs. Bellweather asks the same about No. 2.

    You say nothing. Mrs. Bellweather repeats your silence all over town.
        (-10 subscribers)

    == THE TUTTLE FALLS CODE OF MANNERS
    """

  typed = "a3\nb5\na6\nc6\n2\n2\n3\n4\nall s\n"
  check_season("--town 27", typed, "a0bb96c2f540dafa", excerpt)
}

test "a rule that's back in force says which column restored it" with scenarios {
  excerpt = """
    Article 1. Where you owe them a favor, have a quiet word.
        "Even a creditor may be coughed at."
        So told to Mrs. Abbott (No. 1, withdrawn), Mr. Pruitt (No. 3).
        - Taken back when Judge Bascombe (No. 2, withdrawn) was told "put your
          foot down." Restored by No. 3.
    """

  typed = "b5\nc5\nw\ncode\nb5\nw\nquit\n"
  check_season("--town 13", typed, "3e6d02d44f61de9f", excerpt)
}

test "only the last withdrawal is followed by the columns that restored the rule" with scenarios {
  excerpt = """
    Article 1. Where the whole town knows, have a quiet word.
        "When the town is shouting, murmur."
        So told to Mrs. Abbott (No. 1, withdrawn), Mrs. Lum (No. 3, withdrawn),
        Mr. Huckaby (No. 5), Mrs. Quill (No. 6).
        - Taken back when Mr. Sato (No. 2, withdrawn) was told "put your foot
          down."
        - Taken back when Deacon Marsh (No. 4, withdrawn) was told "put your foot
          down." Restored by No. 5, No. 6.
    """

  typed = "b6\nc6\nw\nb6\nw\nc6\nw\nb6\nw\nb6\nquit\n"
  check_season("--town 17 --change 0", typed, "e194796224ffc02c", excerpt)
}

test "someone whom a difference for all doesn't fit is introduced, and again by look"
    with scenarios {
  excerpt = """
    No. 1 says "first time" too, so difference 2 won't do for Mr. Novak. It still
    goes for anyone behind.

    Mr. Novak stops you outside the bank:
    """

  typed = "b2\na5\na1\nc1\nall 2\nlook\nw\nquit\n"
  check_season("--town 12", typed, "a99467dfc8af0176", excerpt)
}

test "after they turn a reply down, only the menu is repeated" with scenarios {
  excerpt = """
    Mr. Novak taps the clipping. "That is no difference at all. It says 'first
    time' for Mrs. Abbott too."
        (-5 subscribers)

    What is the difference?
    """

  typed = "b2\na5\na1\nc1\nall 2\n2\nall s\nquit\n"
  check_season("--town 12", typed, "cb32472715ed64e6", excerpt)
}

test "the stop press doesn't suggest a plea for a withdrawn column" with scenarios {
  excerpt = """
    has your old clippings. If one was right then and is wrong now, say so." (To
    say so of No. 2, type times 2.)
    """

  check_season("--town 7 --change 3", "c1\na1\nw\ntimes 2\nquit\n", "13e15fa60f998de4", excerpt)
}

test "a reader who has already sent in a story is passed over" with scenarios {
  excerpt = """
    Major Peavey followed No. 5 without asking. It was a disaster.
        [in-laws, first time, a promise, hard times, favor owed, private]
        My father-in-law, Homer, took the carving knife out of my hand at my own
    """

  check_season("--town 11", "c2\n".repeat(11), "e000b0bf42d542d9", excerpt)
}

test "a reader who has already written about their mother-in-law is passed over" with scenarios {
  excerpt = """
    Mr. Pruitt followed No. 9 without asking. It went well.
        [in-laws, first time, a promise, good times, favor owed, town talk]
        My mother-in-law, Doris, has hung a large portrait of herself in our
    """

  typed = "a5\nb6\na5\n4\na5\nb6\n3\nw\na5\na5\na5\na5\nquit\n"
  check_season("--town 30", typed, "c101fe0c8bc3bc50", excerpt)
}

test "complainers take their turns from whoever signed instead" with scenarios {
  excerpt = """
    Mrs. Okafor writes, in green ink:
        You told Mrs. Finch, in No. 2, "Have a quiet word, because you owe them a
    """

  check_season("--town 0", "b5\n".repeat(10) + "a5\nw\nquit\n", "a67bed4de679d726", excerpt)
}
