import cli
import ./picture { Picture, side }

// Draws a picture.
data Options {}

Options is cli.Cli

fn main() -> u8 {
  _ = cli.read<Options>("lookalikes") catch e { return cli.report(e) }
  var moon = Picture.blank()
  moon.oval(:ink, 14, 14, 12, 12)
  moon.oval(:paper, 20, 12, 10, 10)
  for y in 0..side { Console.print(moon.row_text(y)) }
  0
}
