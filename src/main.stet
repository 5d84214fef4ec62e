// The command line of `stripes`.
import cli

// Numbers the bar patterns that a label printer can reproduce cleanly.
data Options {}

Options is cli.Cli

fn main() -> u8 {
  _ = cli.read<Options>("stripes") catch e { return cli.report(e) }
  0
}
