import system { FakeDisk }
import ./label { Label }
import ./picture { Picture }
import ./plain

with Fs, Disk, FileInfo, FileControl = FakeDisk.new()

// Reads the text as the list for a catalog with these names.
fn parsed(text: [u8], names: [Text]) -> List<Pair> {
  Fs.files["list"] = text.list()
  labels = names.map(name => Label { name, width: 1, height: 1 })
  read("list", Catalog.of_file(List.filled(names.size, Picture.blank()), labels)).keys().sorted()
}

fn pairs_in(text: Str) -> List<Pair> { parsed(text, ["a", "A", "a-b", "b-c", "c", "puzzle"]) }

test pairs_in {
  ""                      => []
  "\n\r\n"                => []
  "a c"                   => [Pair.of(0, 4)]
  "c a\n"                 => [Pair.of(0, 4)]
  "a c\nc a\na c\n"       => [Pair.of(0, 4)]
  "\r\nA c\r\n\na A\r\n"  => [Pair.of(0, 1), Pair.of(1, 4)]
  "a b-c"                 => [Pair.of(0, 3)]
  "puzzle a"              => [Pair.of(0, 5)]
  "a a\na C\ngone c\n0 1" => []
}

test "the longest names are read, wherever the reader's first chunk ends" {
  names: List<Text> = ["azAZ09-_".repeat(8), ".".repeat(64), "c"]
  text = "\n".repeat(each(3960..4100)) + "{names[0]} {names[1]}\r\nc {names[0]}"
  expect parsed(text, names) == [Pair.of(0, 1), Pair.of(0, 2)]
}

fn fault(text: [u8]) -> Malformed? {
  _ = parsed(text, ["a", "b"]) catch Malformed(found) { return found }
  none
}

test fault {
  "a"                                       => :at_line(1, :not_a_pair)
  "a b\r\n\r\n\ngone\na\n"                  => :at_line(4, :not_a_pair)
  "a  b"                                    => :at_line(1, :not_a_pair)
  "a b "                                    => :at_line(1, :not_a_pair)
  "a b 86.0% 99/115"                        => :at_line(1, :not_a_pair)
  "a "                                      => :at_line(1, :bad_name)
  " a b"                                    => :at_line(1, :bad_name)
  "a b\n \n"                                => :at_line(2, :bad_name)
  "a\tb"                                    => :at_line(1, :bad_name)
  "a b\r"                                   => :at_line(1, :bad_name)
  "\u{feff}a b"                             => :at_line(1, :bad_name)
  "gone café"                               => :at_line(1, :bad_name)
  "a {"b".repeat(65)}"                      => :at_line(1, :bad_name)
  "{"a".repeat(65)} b"                      => :at_line(1, :bad_name)
  "{"a".repeat(9999)} b"                    => :at_line(1, :bad_name)
  "{"a".repeat(64)} {"b".repeat(9999)}"     => :at_line(1, :bad_name)
  "{"a".repeat(64)} {"b".repeat(64)}\r\r\n" => :at_line(1, :bad_name)
}

test "any byte that a list can't have is refused at its own line" {
  var text = copy "a b\n\ngone b\n".bytes
  at = each(0..text.size)
  text[at] = each(0, '\t', '#', '/', ':', '@', '[', '`', 127, 128, 255)
  expect fault(text) is some(:at_line(number, _))
    and number == 1 + text[..at].count(byte => byte == '\n')
}

// The catalog has the first five of the seven names.
test "reading a list gives just its pairs, in whatever order" (draws: List<(u8, u8)>) {
  rows = draws.map(((a, b)) => (a % 7, b % 7))
  expected = plain.pairs_where(5, (a, b) => rows.has((u8(a), u8(b))) or rows.has((u8(b), u8(a))))
  names = List.filled_by(5, id => "p{id}")
  expect parsed(rows.map(((a, b)) => "p{a} p{b}\n").join(""), names) == expected
  expect parsed(rows.reversed().map(((a, b)) => "p{b} p{a}").join("\r\n"), names) == expected
}
