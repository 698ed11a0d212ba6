import cli
import ./geo { Position }

// Watches over a yacht at anchor.
data Options {
  anchor: Position,  // where the anchor fell, in degrees, with south and west negative
}

Options is cli.Cli { anchor as "--anchor LAT,LON" }

fn main() -> u8 {
  options = cli.read<Options>("anchor-watch") catch e { return cli.report(e) }
  Console.print("the anchor is at {options.anchor}")
  0
}
