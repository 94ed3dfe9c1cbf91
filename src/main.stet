// You Told Mrs. Abbott. This file reads and prints the lines, and the desk does the rest.
import cli
import io
import ./desk { Desk }
import ./game { ChangeWeek, usual_change_week }

// Write the advice column for a town that remembers what you said.
data Options {
  town: u64?,  // play town N, to meet the same people again
  // the town changes its mind before week W: 2 to 12 (usually 7), or 0 for never
  change: ChangeWeek?,
}

Options is cli.Cli { town as "--town N", change as "--change W" }

fn play(town: u64, change: ChangeWeek?) {
  var desk = Desk.new(town, change else usual_change_week), input = io.stdin()
  Console.print(desk.greeting())
  while desk.is_open() {
    line = input.read_line()
    Console.print(
      if line is some(typed) { desk.respond(typed.utf8_lossy()) } else { desk.resign() }
    )
  }

  change_option = if change is some(week) { " --change {week}" } else { "" }
  Console.print("To play this town again, use --town {town}{change_option}.")
}

fn main() -> u8 {
  options = cli.read<Options>("abbott") catch e { return cli.report(e) }
  town = options.town else u64(Random.below(100_000))
  play(town, options.change) catch e { return io.report(1, "abbott: {e}") }
  0
}
