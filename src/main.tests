// These tests run the real main on a simulated machine.
import server/scenarios { run_command }
import ./plain

fn with_tool(scene: fn()) { scenarios.run(main, autostart: false, scene) }

// The threshold is low enough that some pairs are missed.
test "with every puzzle in the sample, the pairs and the misses are the plain version's"
    with scenarios {
  pictures = catalog.generate(Recipe { count: 60, copy_percent: 50, max_edits: 40, seed: 7 }).0
    .all_pictures()
  close = plain.close_pairs(pictures, 50).map(pair => {
    sets = [pair.first, pair.second].map(id => plain.patch_set(pictures[id]))
    (shared, total) = plain.shared_and_total(sets[0], sets[1])
    tenths = 1000 * shared / total
    "{pair.first} {pair.second} {tenths / 10}.{tenths % 10}% {shared}/{total}"
  })

  with_tool(() => {
    outcome = run_command("--puzzles 60 --copies 50 --edits 40 --seed 7 --threshold 50")
    printed = outcome.stdout.lines().map(line => "{line}")
    missed = close.size - printed.size
    expect outcome.exit_code == 0
    expect printed == close.filter(line => printed.has(line))
    expect 0 < missed < printed.size
    expect outcome.stderr.contains(
      "sample:      missed {missed} of {close.size} close pairs, comparing 60 puzzles"
    )
  })
}

test "--draw follows a pair with its pictures" with scenarios {
  pictures =
    catalog.generate(Recipe { count: 2, copy_percent: 50, max_edits: 3, seed: 1 }).0.all_pictures()
  with_tool(() => {
    arguments = "--puzzles 2 --copies 50 --edits 3"
    expect run_command("{arguments} --draw").stdout
      == run_command(arguments).stdout + report.drawing(pictures[0], pictures[1])
  })
}

test "with one puzzle or no sample, the miss rate is unknown" with scenarios {
  with_tool(() => {
    for arguments in ["--puzzles 1", "--puzzles 40 --sample 0"] {
      outcome = run_command(arguments)
      expect outcome.exit_code == 0 and outcome.stderr.contains("miss rate:   unknown")
    }
  })
}

test "a number that's out of range is refused" with scenarios {
  option = each(
    "--puzzles 0",
    "--puzzles 4294967296",
    "--copies 51",
    "--edits 901",
    "--threshold 0",
    "--threshold 101",
    "--sample -1",
  )

  with_tool(() => {
    outcome = run_command(option)
    expect outcome.exit_code == 2 and outcome.stdout == ""
    expect outcome.stderr.contains(option.cut(' ').0)
  })
}
