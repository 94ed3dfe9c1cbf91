// You Told Mrs. Abbott: write the advice column for a town that remembers what you said.
import cli

// Write the advice column for a town that remembers what you said.
data Options {}

Options is cli.Cli

fn main() -> u8 {
  _ = cli.read<Options>("abbott") catch e { return cli.report(e) }
  Console.print("YOU TOLD MRS. ABBOTT")
  0
}
