// These tests run the real main on a simulated machine.
import codec
import sha256 { sha256 }
import server/scenarios { run_command }

fn with_tool(scene: fn()) { scenarios.run(main, autostart: false, scene) }

test "the command line" with scenarios {
  with_tool(() => {
    expect run_command("").stdout.starts_with("YOU TOLD MRS. ABBOTT\n")
    expect run_command("--help").stdout.contains("usage")
    expect run_command("--ladder").exit_code == 2
  })
}

test "a town plays the same each time, and the end of the input resigns" with scenarios {
  with_tool(() => {
    played = run_command("--town 7", input: "c3\r\nb2")
    expect played.exit_code == 0 and played.stderr.is_empty()
    expect played.stdout.contains("No. 2") and played.stdout.ends_with("use --town 7.\n")
    expect run_command("--town 7", input: "c3\nb2\nquit\na1\n") == played
    expect run_command("--town 8", input: "c3\nb2\n").stdout != played.stdout
  })
}

test "a town that wasn't asked for is a new one, and its number plays it again" with scenarios {
  with_tool(() => {
    played = List.filled_by(4, _ => run_command("", input: "c3\n").stdout)
    expect Set.of(played).size > 1
    options = played[0].cut_text("again, use ").1 else panic("no town is named")
    expect run_command(options.trim_suffix(".\n"), input: "c3\n").stdout == played[0]
  })
}

// A town, some lines that are typed there over and over, and the start of the SHA-256 of all that
// was printed before the closing line. These were recorded before towns could change their minds.
const recorded_seasons: List<(Int, Text, Text)> = [
  (3, "b2 w w w a3 w w w", "a0faf7d5fdd17540"),
  (4, "a2 6 5 4 w b4 3 2 w", "9a22be05c27cba7b"),
  (7, "a4 5 3 s c5 4 2 6 s", "c49533bfd17cbc47"),
  (11, "b5 2 3 w a2 4 5 w", "251136598d617324"),
  (12, "b1 code columns", "72235476723a471d"),
  (26, "b3 1 2 3 s c3 1 2 s a3 1 2 w", "0e1bb4a6ed3cd650"),
]

test "a town that never changes its mind plays exactly as it was recorded" with scenarios {
  (town, lines, digest) = each(recorded_seasons)
  with_tool(() => {
    played =
      run_command("--town {town} --change 0", input: "{lines} ".replace(" ", "\n").repeat(12))
    season = played.stdout.cut_text("To play this town again").0
    expect codec.hex(sha256(season)).first_bytes(16) == digest
  })
}

test "the change can be put before any week from 2 to 12, and the closing line repeats it"
    with scenarios {
  week = each(0, 2, 7, 12)
  with_tool(() => {
    played = run_command("--change {week} --town 12", input: "b1\n".repeat(12))
    expect played.exit_code == 0 and played.stdout.ends_with("use --town 12 --change {week}.\n")
    expect played.stdout.count("-- Stop press --") == if week == 0 { 0 } else { 1 }
    expect week == 0 or played.stdout.contains("type times 1.)\n\n== WEEK {week} OF 12")
  })
}

test "any other week is refused" with scenarios {
  week = each("1", "13", "-1", "2.5", "never", "''", "99999999999999999999", "")
  with_tool(() => {
    refused = run_command("--town 7 --change {week}")
    expect refused.exit_code == 2 and refused.stdout.is_empty()
    expect refused.stderr.contains("--change")
  })
}

// Returns what's printed from the change onward. All that comes before it has to be what a town
// that never changes would print.
fn second_act(town: Int, options: Str, input: Str) -> Text {
  var printed = ""
  with_tool(() => {
    played = run_command("--town {town} {options}", input: input)
    expect played.exit_code == 0 and played.stderr.is_empty()
    first_act = played.stdout.cut_text("-- Stop press --").0
    expect run_command("--town {town} --change 0", input: input).stdout.starts_with(first_act)
    printed = played.stdout.trim_prefix(first_act)
  })

  printed
}

test "the town usually changes its mind before week 7, and resigning tells neither mind"
    with scenarios {
  expect second_act(26, "", "a2\na2\na2\na2\na2\ntimes 1\na2\nquit\n") == """
    -- Stop press --

    A new minister has come to Tuttle Falls, and has preached for two hours. "The
    town has changed its mind about what matters," says Mr. Grimsby, "but it still
    has your old clippings. If one was right then and is wrong now, say so." (To
    say so of No. 1, type times 1.)

    == WEEK 7 OF 12: 220 SUBSCRIBERS =============================================

        Dear Neighbor,
        My mother-in-law, Lorna, has hung a large portrait of herself in our
        bedroom. There is already one in the hall and a small one over the bath.
        There was no understanding about the walls. She has had a wretched time
        lately, with shingles of both kinds. I do owe her a favor, as she once
        pulled my car out of the millpond. The whole town is following it, and the
        mailman asks for news.
            -- Mrs. Delgado

    What do you advise Mrs. Delgado?
      a  Let it go
      b  Have a quiet word
      c  Put your foot down

    == THE TUTTLE FALLS CODE OF MANNERS ==========================================

    Article 1. Where it is the first time, let it go.
        "Everybody gets one."
        So told to Mrs. Abbott (No. 1), Mrs. Purdy (No. 3), Mrs. Lum (No. 4), Mrs.
        Finch (No. 5).

    Article 2. Where it has happened before, let it go.
        "One does not argue with the weather."
        So told to Major Peavey (No. 2), Mr. Huckaby (No. 6).

    == THE LAST WORD =============================================================

    You leave the Bugle with 220 subscribers. Of the 96 troubles that a person can
    have in Tuttle Falls, your columns give the right advice for 36.

    To play this town again, use --town 26.

    """
}
