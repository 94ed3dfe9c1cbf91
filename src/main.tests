// These tests run the real main on a simulated machine.
import codec
import sha256 { sha256 }
import server/scenarios { run_command }

fn with_tool(scene: fn()) { scenarios.run(main, autostart: false, scene) }

test "the command line" with scenarios {
  with_tool(() => {
    expect run_command("").stdout.starts_with("YOU TOLD MRS. ABBOTT\n")
    expect run_command("--help").stdout.contains("usage")
    expect run_command("--ladder").exit_code == 2
  })
}

test "a town plays the same each time, and the end of the input resigns" with scenarios {
  with_tool(() => {
    played = run_command("--town 7", input: "c3\r\nb2")
    expect played.exit_code == 0 and played.stderr.is_empty()
    expect played.stdout.contains("No. 2") and played.stdout.ends_with("use --town 7.\n")
    expect run_command("--town 7", input: "c3\nb2\nquit\na1\n") == played
    expect run_command("--town 8", input: "c3\nb2\n").stdout != played.stdout
  })
}

test "a town that wasn't asked for is a new one, and its number plays it again" with scenarios {
  with_tool(() => {
    played = List.filled_by(4, _ => run_command("", input: "c3\n").stdout)
    expect Set.of(played).size > 1
    options = played[0].cut_text("again, use ").1 else panic("no town is named")
    expect run_command(options.trim_suffix(".\n"), input: "c3\n").stdout == played[0]
  })
}

// A town, some lines that are typed there over and over, and the start of the SHA-256 of all that
// was printed before the closing line. These were recorded before towns could change their minds.
const recorded_seasons: List<(Int, Text, Text)> = [
  (3, "b2 w w w a3 w w w", "a0faf7d5fdd17540"),
  (4, "a2 6 5 4 w b4 3 2 w", "9a22be05c27cba7b"),
  (7, "a4 5 3 s c5 4 2 6 s", "c49533bfd17cbc47"),
  (11, "b5 2 3 w a2 4 5 w", "251136598d617324"),
  (12, "b1 code columns", "72235476723a471d"),
  (26, "b3 1 2 3 s c3 1 2 s a3 1 2 w", "0e1bb4a6ed3cd650"),
]

test "a town plays exactly as it was recorded" with scenarios {
  (town, lines, digest) = each(recorded_seasons)
  with_tool(() => {
    played = run_command("--town {town}", input: "{lines} ".replace(" ", "\n").repeat(12))
    season = played.stdout.cut_text("To play this town again").0
    expect codec.hex(sha256(season)).first_bytes(16) == digest
  })
}
