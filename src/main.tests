// These tests run the real main on a simulated machine.
import server/scenarios { run_command }

fn with_tool(scene: fn()) { scenarios.run(main, autostart: false, scene) }

test "the command line" with scenarios {
  with_tool(() => {
    expect run_command("").stdout.starts_with("YOU TOLD MRS. ABBOTT\n")
    expect run_command("--help").stdout.contains("usage")
    expect run_command("--ladder").exit_code == 2
  })
}

test "a town plays the same each time, and the end of the input resigns" with scenarios {
  with_tool(() => {
    played = run_command("--town 7", input: "c3\r\nb2")
    expect played.exit_code == 0 and played.stderr.is_empty()
    expect played.stdout.contains("No. 2") and played.stdout.ends_with("use --town 7.\n")
    expect run_command("--town 7", input: "c3\nb2\nquit\na1\n") == played
    expect run_command("--town 8", input: "c3\nb2\n").stdout != played.stdout
  })
}

test "a town that wasn't asked for is a new one, and its number plays it again" with scenarios {
  with_tool(() => {
    played = List.filled_by(4, _ => run_command("", input: "c3\n").stdout)
    expect Set.of(played).size > 1
    options = played[0].cut_text("again, use ").1 else panic("no town is named")
    expect run_command(options.trim_suffix(".\n"), input: "c3\n").stdout == played[0]
  })
}
