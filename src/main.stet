// You Told Mrs. Abbott. This file reads and prints the lines, and the desk does the rest.
import cli
import io
import ./desk { Desk }

// Write the advice column for a town that remembers what you said.
data Options {
  town: u64?,  // play town N, to meet the same people again
}

Options is cli.Cli { town as "--town N" }

fn play(town: u64) {
  var desk = Desk.new(town), input = io.stdin()
  Console.print(desk.greeting())
  while desk.is_open() {
    line = input.read_line()
    Console.print(
      if line is some(typed) { desk.respond(typed.utf8_lossy()) } else { desk.resign() }
    )
  }

  Console.print("To play this town again, use --town {town}.")
}

fn main() -> u8 {
  options = cli.read<Options>("abbott") catch e { return cli.report(e) }
  play(options.town else u64(Random.below(100_000))) catch e { return io.report(1, "abbott: {e}") }
  0
}
