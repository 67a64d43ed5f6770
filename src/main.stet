import cli
import random
import ./picture { side }
import ./scenes

// Draws a random scene.
data Options {
  seed: u64 = 1,  // which scene to draw
}

Options is cli.Cli

fn main() -> u8 {
  options = cli.read<Options>("lookalikes") catch e { return cli.report(e) }
  var rng = random.new(options.seed)
  scene = scenes.random_scene(edit rng)
  for y in 0..side { Console.print(scene.row_text(y)) }
  0
}
