// These tests run the real main on a simulated machine.
import sim
import server/scenarios { check_all_or_nothing, read_file, run_command, start_command, write_file }
import ./books {
  barn, boat, book_of, cottage, dots_and_bar, farm, four_stars, hearts, house, houses_and_boats,
  shed, stars, street, three_stars, twins, with_chimney,
}
import ./generator { Recipe }
import ./plain

const with_list = "--from book.txt --cleared ok.txt"
const weed_in_place = "--from book.txt --weed --save book.txt"

fn with_tool(scene: fn()) { scenarios.run(main, autostart: false, scene) }

// Beside an editor's catalog and list are a second list, and another file with the first's name.
fn write_editor_files(book: Str, list: Str) {
  write_file("book.txt", book)
  write_file("ok.txt", list)
  write_file("more.txt", "")
  write_file("old/ok.txt", "")
}

fn read_editor_files() -> [Text?; 4] {
  [read_file("book.txt"), read_file("ok.txt"), read_file("more.txt"), read_file("old/ok.txt")]
}

// Expects a bad option, whose message has these names, and no change to the editor's files.
fn expect_refusal(arguments: Str, names: [Str]) {
  before = read_editor_files()
  outcome = run_command(arguments)
  expect outcome.exit_code == 2 and outcome.stdout == ""
  expect names.all(name => outcome.stderr.contains(name))
  expect read_editor_files() == before
}

// Draws two grids side by side, each in a blank 30 by 30, with an arrow at one row.
fn side_by_side(left: Str, right: Str, arrow_at: Int) -> Text {
  var text = ""
  for y in 0..30 {
    rows = [left, right].map(grid => {
      (grid.lines().get(y) else "").pad_end(30, '.').replace("#", "##").replace(".", ". ")
    })

    gap = if y == arrow_at { " <-> " } else { "     " }
    text.add("{rows[0]}{gap}{rows[1].trim_end()}\n")
  }

  text + "\n"
}

// The parts of a generated command line.
table FileOption | flag: Str   | usual: Str | other: Str {
  from           | "--from"    | "book.txt" | "old/ok.txt"
  cleared        | "--cleared" | "ok.txt"   | "more.txt"
  save           | "--save"    | "book.txt" | "new.txt"
}

data Given { option: FileOption, is_joined: Bool, is_other: Bool }
type ShortList = List<Given> where it.size <= 4

fn Given.text(self) -> Text {
  file = if @is_other { @option.other } else { @option.usual }
  if @is_joined { "{@option.flag}={file}" } else { "{@option.flag} {file}" }
}

// ---- Options ----

test "a number that's out of range is refused" with scenarios {
  option = each(
    "--puzzles 0",
    "--puzzles 4294967296",
    "--copies 51",
    "--edits 901",
    "--threshold 0",
    "--threshold 101",
    "--sample -1",
  )

  with_tool(() => {
    outcome = run_command(option)
    expect outcome.exit_code == 2 and outcome.stdout == ""
    expect outcome.stderr.contains(option.cut(' ').0)
  })
}

test "--from refuses the options for generating, even at their defaults" with scenarios {
  option = each("--puzzles 1000000", "--copies 5", "--edits 16")
  with_tool(() => {
    write_file("book.txt", dots_and_bar)
    outcome = run_command("--from book.txt {option}")
    expect outcome.exit_code == 2 and outcome.stdout == ""
    expect outcome.stderr.contains(option.cut(' ').0)
  })
}

test "--cleared is refused without --from" with scenarios {
  with_tool(() => {
    write_editor_files(twins, "0 1\n")
    expect_refusal("--puzzles 2 --cleared ok.txt", ["--cleared"])
  })
}

test "a second --cleared, --from or --save is refused" with scenarios {
  with_tool(() => {
    write_editor_files(houses_and_boats, "house house-2\n")
    expect_refusal("{weed_in_place} --cleared ok.txt --cleared more.txt", ["--cleared"])
    expect_refusal("{weed_in_place} --save=book.txt", ["--save"])
    expect_refusal("--from book.txt --from old/ok.txt", ["--from"])
  })
}

// A run has one file for each of these, so any other that it was given would be ignored.
test "a command line runs just if it names one file at most for each option" (extras: ShortList)
    with scenarios {
  with_tool(() => {
    write_editor_files(houses_and_boats, "house house-2\n")
    given = [Given { option: :from, is_joined: false, is_other: false }] + extras
    arguments = given.map(one => one.text()).join(" ")
    repeated = FileOption.all.filter(option => given.count(one => one.option == option) > 1)
    if repeated.is_empty() {
      expect run_command(arguments).exit_code == 0
    } else {
      expect_refusal(arguments, if repeated is [only] { [only.flag] } else { [] })
    }
  })
}

test "any other option may be repeated, and its last value is used" with scenarios {
  with_tool(() => {
    write_editor_files(houses_and_boats, "house house-2\n")
    expect run_command("--from book.txt --weed --threshold 50 --weed --threshold 90")
      == run_command("--from book.txt --weed --threshold 90")
  })
}

test "--save refuses the --cleared file, but not another of the same name" with scenarios {
  with_tool(() => {
    write_editor_files(houses_and_boats, "house house-2\n")
    expect_refusal("{with_list} --weed --save old/../ok.txt", ["--save", "--cleared"])
    outcome = run_command("{with_list} --weed --save old/ok.txt")
    expect outcome.exit_code == 0 and outcome.stderr.contains("dropped 1, kept 3")
    expect outcome.stdout == "drop boat-2 keep boat 100.0% 62/62\n"
  })
}

// ---- Pairs and the miss rate ----

// The threshold is low enough that some pairs are missed.
test "with every puzzle in the sample, the pairs and the misses are the plain version's"
    with scenarios {
  pictures = generator.generate(Recipe { count: 60, copy_percent: 50, max_edits: 40, seed: 7 }).0
    .all_pictures()
  close = plain.close_pairs(pictures, 50).map(pair => {
    sets = [pair.first, pair.second].map(id => plain.patch_set(pictures[id]))
    (shared, total) = plain.shared_and_total(sets[0], sets[1])
    tenths = 1000 * shared / total
    "{pair.first} {pair.second} {tenths / 10}.{tenths % 10}% {shared}/{total}"
  })

  with_tool(() => {
    outcome = run_command("--puzzles 60 --copies 50 --edits 40 --seed 7 --threshold 50")
    printed = outcome.stdout.lines().map(line => "{line}")
    missed = close.size - printed.size
    expect outcome.exit_code == 0
    expect printed == close.filter(line => printed.has(line))
    expect 0 < missed < printed.size
    expect outcome.stderr.contains(
      "sample:      missed {missed} of {close.size} close pairs, comparing 60 puzzles"
    )
  })
}

test "--draw follows a pair with its pictures" with scenarios {
  pictures = generator.generate(Recipe { count: 2, copy_percent: 50, max_edits: 3, seed: 1 }).0
    .all_pictures()
  with_tool(() => {
    arguments = "--puzzles 2 --copies 50 --edits 3"
    expect run_command("{arguments} --draw").stdout
      == run_command(arguments).stdout + report.drawing(pictures[0], pictures[1])
  })
}

test "with one puzzle or no sample, the miss rate is unknown" with scenarios {
  with_tool(() => {
    for arguments in ["--puzzles 1", "--puzzles 40 --sample 0"] {
      outcome = run_command(arguments)
      expect outcome.exit_code == 0 and outcome.stderr.contains("miss rate:   unknown")
    }
  })
}

test "a file's pairs are given by name, in order of place" with scenarios {
  wider_boat = boat.replace("\n", "..\r\n") + "..........\r\n"
  text = book_of([("yacht", boat), ("house", house), ("empty-1", "...\n...\n")])
    + "puzzle Boat_v1.2\r\n{wider_boat}\r\n\npuzzle cottage\n{cottage}puzzle empty-0\n."
  with_tool(() => {
    write_file("book.txt", text)
    outcome = run_command("--from book.txt")
    expect outcome.exit_code == 0
    expect outcome.stdout
      == "yacht Boat_v1.2 100.0% 62/62\nhouse cottage 86.0% 99/115\nempty-1 empty-0 100.0% 0/0\n"
    expect outcome.stderr.starts_with("puzzles:     6\nindex: ")
    expect outcome.stderr.ends_with("""
      pairs:       3 at 75% similarity or more
      sample:      missed 0 of 3 close pairs, comparing 6 puzzles with all others
      miss rate:   about 0.0% (measured on all pairs)

      """)
  })
}

test "a pair that's exactly at the threshold is printed, and isn't at the next" with scenarios {
  with_tool(() => {
    write_file("book.txt", stars)
    drawn = run_command("--from book.txt --draw")
    expect drawn.exit_code == 0 and drawn.stderr.contains("pairs:       1 at 75%")
    expect drawn.stdout
      == "four-stars three-stars 75.0% 27/36\n" + side_by_side(four_stars, three_stars, arrow_at: 4)

    stricter = run_command("--from book.txt --threshold 50 --threshold 76")
    expect stricter.exit_code == 0 and stricter.stdout == ""
    expect stricter.stderr.contains("pairs:       0 at 76%")
  })
}

test "a file's miss rate is unknown with no sample, and exact with all of it" with scenarios {
  (option, miss_rate) =
    each(("--sample 0", "miss rate:   unknown"), ("--threshold 100", "measured on all pairs"))
  with_tool(() => {
    write_file("book.txt", dots_and_bar)
    outcome = run_command("--from book.txt {option}")
    expect outcome.exit_code == 0 and outcome.stdout == "dot Dot 100.0% 9/9\n"
    expect outcome.stderr.contains(miss_rate)
  })
}

// A sample of one has no close pairs if it's the house, and two if it's any of the boats.
test "the seed draws a file's sample from all of it, and doesn't change the pairs" with scenarios {
  with_tool(() => {
    write_file("book.txt", book_of([("house", house), ("a", boat), ("b", boat), ("c", boat)]))
    var tallies = Set<Text>()
    for seed in 1..=30 {
      outcome = run_command("--from book.txt --sample 1 --seed {seed}")
      expect outcome.stdout == "a b 100.0% 62/62\na c 100.0% 62/62\nb c 100.0% 62/62\n"
      tallies.add(outcome.stderr.lines()[4].cut(',').0)
    }

    expect tallies.keys().sorted()
      == ["sample:      missed 0 of 0 close pairs", "sample:      missed 0 of 2 close pairs"]
  })
}

test "a bad file is refused, with its name and its first fault" with scenarios {
  with_tool(() => {
    write_file("book.txt", "puzzle a\n##.\n.##\n\npuzzle b\n##.\n.#\n\npuzzle a\n#\n")
    write_file("blank.txt", "\n")
    write_file("again.txt", "puzzle dot\n#\n\npuzzle Dot\n#\n\npuzzle dot\n##\n")
    write_file("no-rows.txt", "puzzle a\n#\n\npuzzle b\n\npuzzle two words\n#\n")
    for (name, why) in [
      ("book.txt", "line 7: the row's width differs"),
      ("again.txt", "line 7: an earlier puzzle has the same name"),
      ("no-rows.txt", "line 4: the puzzle has no rows"),
      ("blank.txt", "it has no puzzles"),
      ("missing.txt", "no such file"),
    ] {
      outcome = run_command("--from {name}")
      expect outcome.exit_code == 2 and outcome.stdout == ""
      expect outcome.stderr.contains(name) and outcome.stderr.contains(why)
    }
  })
}

// ---- Weeding ----

test "--weed names the most similar kept puzzle, and the earliest on a tie" with scenarios {
  text = book_of([("barn", barn), ("shed", shed)]) + hearts + book_of([("house", house)])
  with_tool(() => {
    write_file("book.txt", text)
    outcome = run_command("--from book.txt --weed --threshold 80")
    expect outcome.exit_code == 0
    expect outcome.stdout
      == "drop heart keep right 80.9% 68/84\ndrop house keep shed 89.7% 105/117\n"
    expect outcome.stderr.ends_with("\nweeded:      dropped 2, kept 4\n")
  })
}

test "--weed --draw has the dropped puzzle on the left, in a blank 30 by 30" with scenarios {
  expected = "drop cottage keep house 86.0% 99/115\n" + side_by_side(cottage, house, arrow_at: 6)
  with_tool(() => {
    write_file("book.txt", book_of([("house", house), ("cottage", cottage)]))
    outcome = run_command("--from book.txt --weed --draw")
    expect outcome.exit_code == 0 and outcome.stdout == expected
  })
}

test "--weed gives a generated catalog's puzzles by number" with scenarios {
  with_tool(() => {
    expect run_command("--puzzles 2 --copies 50 --edits 3 --weed").stdout
      == "drop 1 keep 0 91.9% 364/396\n"
  })
}

test "twins of many sizes crowd their buckets, and all their pairs are counted" with scenarios {
  blanks = [".\n", "..\n..\n", "...\n", ".\n.\n", "..\n", "...\n...\n"]
  dots = ["#\n", "#.\n..\n", "#\n.\n.\n", "#.\n", "#\n.\n", "#.\n..\n..\n"]
  var text = "", expected = ""
  for n in 0..80 {
    text.add("puzzle blank-{n}\n{blanks[n % 6]}\npuzzle dot-{n}\n{dots[n % 6]}\n")
    if n > 0 {
      expected.add("drop blank-{n} keep blank-0 100.0% 0/0\ndrop dot-{n} keep dot-0 100.0% 9/9\n")
    }
  }

  with_tool(() => {
    write_file("book.txt", text)
    outcome = run_command("--from book.txt --weed")
    expect outcome.exit_code == 0 and outcome.stdout == expected
    expect outcome.stderr.contains("pairs:       6,320 at")
  })
}

// ---- Saving ----

test "a file can be weeded in place" with scenarios {
  text = street + book_of([("boat-2", boat), ("boat-3", boat)])
  with_tool(() => {
    write_file("book.txt", text)
    outcome = run_command("--from book.txt --weed --save book.txt")
    expect outcome.exit_code == 0 and outcome.stderr.contains("dropped 3, kept 3")
    expect outcome.stdout == """
      drop house-2 keep house 86.0% 99/115
      drop boat-2 keep boat 100.0% 62/62
      drop boat-3 keep boat 100.0% 62/62

      """
    expect read_file("book.txt")
      == book_of([("house", house), ("house-3", with_chimney), ("boat", boat)])
    expect run_command("--from book.txt --threshold 65").stdout == "house house-3 73.9% 91/123\n"
  })
}

test "without --weed, every puzzle is saved, in the standard form" with scenarios {
  with_tool(() => {
    write_file("book.txt", "\r\npuzzle b\r\n#.\r\n\r\n..\r\npuzzle a\n#")
    expect run_command("--from book.txt --save copy.txt").exit_code == 0
    expect read_file("copy.txt") == "puzzle b\n#.\n..\n\npuzzle a\n#\n\n"
  })
}

test "a generated puzzle is saved under its number" with scenarios {
  with_tool(() => {
    expect run_command("--puzzles 2 --copies 50 --edits 3 --save made.txt").stdout
      == "0 1 91.9% 364/396\n"
    expect run_command("--from made.txt --weed").stdout == "drop 1 keep 0 91.9% 364/396\n"
  })
}

test "nothing is saved after a bad file or lost output, and a failed save exits with 1"
    with scenarios {
  with_tool(() => {
    write_file("book.txt", twins)
    write_file("bad.txt", "puzzle a\n#\npuzzle b")
    expect run_command("--from bad.txt --save book.txt").exit_code == 2

    process = start_command(weed_in_place)
    process.close_output()
    expect process.wait_for_exit(1m) == 1
    expect read_file("book.txt") == twins

    outcome = run_command("--from book.txt --save nowhere/book.txt")
    expect outcome.exit_code == 1 and outcome.stderr.contains("nowhere/book.txt")
  })
}

test "a save to a missing folder fails after the drops are printed, and makes nothing"
    with scenarios {
  with_tool(() => {
    write_file("book.txt", dots_and_bar)
    outcome = run_command("--from book.txt --weed --save nowhere/book.txt")
    expect outcome.exit_code == 1 and outcome.stdout == "drop Dot keep dot 100.0% 9/9\n"
    expect outcome.stderr.contains("nowhere/book.txt")
    expect read_file("book.txt") == dots_and_bar

    // A file couldn't take this name if the run had made a folder.
    expect run_command("--from book.txt --save nowhere").exit_code == 0
    expect read_file("nowhere") == dots_and_bar
  })
}

// Disk errors are left to the next test. This check would have the run fail if the folder can't be
// synced, but by then the file has been replaced, and a run that fails mustn't have done that.
test "after a kill or a power cut, the saved file is the old one or the new one" with scenarios {
  with_tool(() => {
    write_file("book.txt", twins)
    check_all_or_nothing(weed_in_place, except: [:error])
  })
}

test "wherever the disk fails, the exit code says whether the file was replaced" with scenarios {
  changes_before = each(0..10)
  with_tool(() => {
    write_file("book.txt", twins)
    scenarios.main_host().edit_disk(disk => { disk.failing_changes = [changes_before] })
    outcome = run_command(weed_in_place)
    expect (outcome.exit_code, read_file("book.txt")) == (1, twins)
      or (outcome.exit_code, read_file("book.txt")) == (0, "puzzle a\n#\n\n")
  })
}

test "a disk that fills up partway leaves the old file" with scenarios {
  room = each(0, 5, 11)
  with_tool(() => {
    write_file("book.txt", twins)
    scenarios.main_host().edit_disk(disk => { disk.free_bytes = room })
    expect run_command(weed_in_place).exit_code == 1 and read_file("book.txt") == twins
  })
}

// ---- Cleared pairs ----

test "a cleared pair isn't printed or drawn, and is counted apart, but not as a miss"
    with scenarios {
  with_tool(() => {
    write_editor_files(farm, "house barn\nshed house\n")
    outcome = run_command(with_list)
    expect outcome.exit_code == 0 and outcome.stdout == "barn shed 78.5% 99/126\n"
    expect outcome.stderr.ends_with("""
      pairs:       1 at 75% similarity or more
      cleared:     2
      sample:      missed 0 of 3 close pairs, comparing 3 puzzles with all others
      miss rate:   about 0.0% (measured on all pairs)

      """)
    expect run_command("{with_list} --draw").stdout
      == run_command("--from book.txt --draw").stdout.lines()[..32].join("\n") + "\n"
  })
}

test "a cleared pair is kept and saved, and found again without the list" with scenarios {
  with_tool(() => {
    write_editor_files(street, "house house-2\n")
    outcome = run_command("{with_list} --weed --save book.txt")
    expect outcome.exit_code == 0 and outcome.stderr.contains("dropped 1, kept 3")
    expect outcome.stdout == "drop house-3 keep house-2 85.9% 98/114\n"
    expect read_file("book.txt")
      == book_of([("house", house), ("house-2", cottage), ("boat", boat)])
    expect run_command("--from book.txt").stdout == "house house-2 86.0% 99/115\n"
  })
}

test "a puzzle that's cleared with its closest is dropped for the next" with scenarios {
  with_tool(() => {
    write_editor_files(farm, "shed house\n")
    outcome = run_command("{with_list} --threshold 80 --weed")
    expect outcome.exit_code == 0 and outcome.stderr.contains("dropped 1, kept 2")
    expect outcome.stdout == "drop house keep barn 87.1% 102/117\n"
  })
}

test "a line that gives no new pair of the search's does nothing" with scenarios {
  list = "House house-2\r\n\r\nhouse gone\nboat house\nboat boat\nhouse-3 house-2\nhouse-2 house-3"
  with_tool(() => {
    write_editor_files(street, list)
    outcome = run_command(with_list)
    expect outcome.exit_code == 0 and outcome.stdout == "house house-2 86.0% 99/115\n"
    expect outcome.stderr.contains("\ncleared:     1\n")
  })
}

test "an empty list still gets its line in the summary" with scenarios {
  with_tool(() => {
    write_editor_files(hearts, "")
    outcome = run_command("{with_list} --threshold 80")
    expect outcome.exit_code == 0 and outcome.stderr.contains("\ncleared:     0\n")
    expect outcome.stdout == "right heart 80.9% 68/84\nleft heart 80.9% 68/84\n"
  })
}

test "identical puzzles are printed and weeded even if they're listed" with scenarios {
  text = book_of([("boat", boat), ("yacht", each(boat, boat.replace("\n", ".\n")))])
  with_tool(() => {
    write_editor_files(text, "boat yacht\n")
    outcome = run_command(with_list)
    expect outcome.exit_code == 0 and outcome.stdout == "boat yacht 100.0% 62/62\n"
    expect outcome.stderr.contains("pairs:       1 at 75% similarity or more\ncleared:     0\n")
    expect run_command("{with_list} --weed").stdout == "drop yacht keep boat 100.0% 62/62\n"
  })
}

// Each two of these are a pair, and the first and last are identical. Every list of them is tried.
test "clearing a pair hides no other, and the list's order doesn't matter" with scenarios {
  text = farm + book_of([("barn-2", barn)])
  choice = each(0..64)
  with_tool(() => {
    write_file("book.txt", text)
    all = run_command("--from book.txt").stdout
    expect all.lines().size == 6

    var list = "", backward = "", expected = ""
    for at, line in all.lines() {
      [a, b, similarity, _] = line.words().list() else panic("a pair has four words")
      is_listed = (choice >> at) & 1 == 1
      if is_listed {
        (list, backward) = ("{list}{a} {b}\n", "{b} {a}\n{backward}")
      }

      if not is_listed or similarity == "100.0%" { expected.add("{line}\n") }
    }

    write_editor_files(text, list)
    outcome = run_command(with_list)
    expect outcome.stdout == expected
    expect outcome.stderr.contains("\ncleared:     {6 - expected.lines().size}\n")
    weeded = run_command("{with_list} --weed")

    write_editor_files(text, backward)
    expect run_command(with_list) == outcome
    expect run_command("{with_list} --weed") == weeded
  })
}

test "a bad list is refused, with its name and its first fault, and nothing is saved"
    with scenarios {
  with_tool(() => {
    write_editor_files(street, "house house-2\n\ndrop house-3 keep house-2\nboat\n")
    for (name, why) in [("ok.txt", "line 3: expected two names"), ("missing.txt", "no such file")] {
      outcome = run_command("{weed_in_place} --cleared {name}")
      expect outcome.exit_code == 2 and outcome.stdout == ""
      expect outcome.stderr.contains(name) and outcome.stderr.contains(why)
      expect read_file("book.txt") == street
    }
  })
}

test "a twin that's cleared can be kept, when an earlier twin is dropped" with scenarios {
  text = book_of([
    ("house", house),
    ("inn-1", cottage),
    ("inn-2", cottage),
    ("inn-3", cottage),
    ("house-again", house),
  ])
  list = "inn-2 house\ninn-2 inn-3\n"
  with_tool(() => {
    write_editor_files(text, list)
    weeded = run_command("{with_list} --weed")
    expect weeded.exit_code == 0 and weeded.stderr.contains("pairs:       9 at")
    expect weeded.stdout == """
      drop inn-1 keep house 86.0% 99/115
      drop inn-3 keep inn-2 100.0% 106/106
      drop house-again keep house 100.0% 108/108

      """

    printed = run_command(with_list)
    expect printed.exit_code == 0 and printed.stderr.contains("cleared:     1\n")
    expect printed.stdout == """
      house inn-1 86.0% 99/115
      house inn-3 86.0% 99/115
      house house-again 100.0% 108/108
      inn-1 inn-2 100.0% 106/106
      inn-1 inn-3 100.0% 106/106
      inn-1 house-again 86.0% 99/115
      inn-2 inn-3 100.0% 106/106
      inn-2 house-again 86.0% 99/115
      inn-3 house-again 86.0% 99/115

      """
  })
}
