// These tests run the real main on a simulated machine.
import server/scenarios { run_command }

fn with_tool(scene: fn()) { scenarios.run(main, autostart: false, scene) }

test "the command line" with scenarios {
  with_tool(() => {
    expect run_command("").stdout.starts_with("YOU TOLD MRS. ABBOTT\n")
    expect run_command("--help").stdout.contains("usage")
    expect run_command("--ladder").exit_code == 2
  })
}
