import random
import unicode
import ./samples

test "comments, blank lines and Windows line endings are ignored" {
  bay = parse("\u{feff}# Track 4\r\n\r\nstack A:1\tЖ-7:20 # two\r\n  stack\r\nheight 3")
  expect bay.height == 3
  expect bay.stacks
    == [[Container { name: "A", batch: 1 }, Container { name: "Ж-7", batch: 20 }], []]
}

test "a bad container is refused" {
  word = each("A", "A:", ":1", "A:0", "A:-1", "A:1.5", "A:1:2", "A:9223372036854775808", "\u{1b}:1")
  expect parse("height 2\nstack {word}") fails :at_line(2, :bad_container)
}

test "a `stack` line with several mistakes is refused for the one that comes first" {
  (words, mistake) = each(
    ("A\u{200b}:0 #x", Mistake.joined_hash),
    ("A\u{200b}:0", Mistake.bad_container),
    ("A\u{200b}\u{1b}:1", Mistake.bad_container),
    ("A\u{202e}:1", Mistake.bad_container),  // It's invisible, but also unsafe to print.
    ("A:1\u{200b}", Mistake.bad_container),
    ("A\u{200b}:1 B:0", Mistake.invisible_char),
    ("A:1 A:1 B\u{200b}:1", Mistake.repeated_name),
  )
  expect parse("height 2\nstack {words}") fails :at_line(2, found) and found == mistake
}

test "a bad height is refused" {
  expect parse("height {each("", "0", "-1", "x", "2 3")}") fails :at_line(1, :bad_height)
}

test "eleven containers are allowed, and twelve aren't" {
  ten = "height 9\nstack A:1 B:1 C:1 D:1 E:1\nstack F:1 G:1 H:1 I:1 J:1\n"
  expect parse(ten).size() == 10
  expect parse(ten + "stack K:1").size() == 11
  expect parse(ten + "stack K:1\nstack L:1") fails :at_line(5, :too_many)
}

expect parse("") fails :no_height
expect parse("height 2") fails :no_stacks
expect parse("height 2\nheight 2") fails :at_line(2, :second_height)
expect parse("height 2\n\nstak A:1") fails :at_line(3, :unknown_line)
expect parse("height 2\nstack A:1\nstack A:2") fails :at_line(3, :repeated_name)
expect parse("height 1\nstack\nstack A:1 B:1") fails :too_tall(1)

test "damaged text is read or refused, without a panic" (position: u8, byte: u8?) {
  var text = copy "height 3 # limit\nstack A:1 B:22\nstack\n".bytes
  at = Int(position) % text.size
  if byte is some(new) { text[at] = new } else { text.truncate(at) }
  _ = parse(text.utf8_lossy()) catch _ { return }
}

test "a bay of ten or eleven reads back with every container in its place" (seed: u64) {
  (height, layout) = samples.close_contest(seed, each(10, 11))
  bay = samples.bay_of(height, layout + List.filled(Int(seed % 4), List<Int>()))
  expect parse(samples.text_of(height, bay.stacks)) == bay
}

test "a comment ends at a lone carriage return" {
  expect parse("height 3\nstack A:1 # by the gate\rstack B:2 C:3\rstack\n").stacks.size == 3
}

// Every way that Unicode has to end a line.
const line_endings: List<Text> = [
  "\n",
  "\r\n",
  "\r",
  "\u{b}",
  "\u{c}",
  "\u{85}",
  "\u{2028}",
  "\u{2029}",
]

test "a bay reads the same whatever its comments and line endings" (seed: u64) {
  (height, layout) = samples.close_contest(seed, each(10, 11))
  bay = samples.bay_of(height, layout)
  lines = samples.text_of(height, bay.stacks).lines()
  var rng = random.new(seed), text = ""
  for line in lines {
    bare = if line.starts_with("stack") { " #" } else { "#" }
    comment = ["", " # stack Z:1", bare][rng.below(3)]
    text.add(line + comment + line_endings[rng.below(line_endings.size)])
  }

  expect parse(text) == bay
  expect parse(text + "oops") fails :at_line(number, :unknown_line) and number == lines.size + 1
}

// Every way to follow `stack` with up to five spaces, `#`s, containers and other words.
fn stack_lines() -> List<Text> {
  var lines: List<Text> = ["stack"]
  for name in ["A", "B", "C", "D", "E"] {
    pieces: List<Text> = ["", " ", "\u{a0}", "#", "{name}:1", "x"]
    lines = lines.flat_map(line => pieces.map(piece => line + piece))
  }

  lines
}

test "a `stack` line is refused, or else all that comes before a lone `#` is saved" {
  for line in stack_lines() {
    words = unicode.words(line)
    listed = words[..words.find("#") else words.size]
    bay = parse("height 9\n{line}\nstack") catch _ {
      expect listed[0] != "stack"
        or listed[1..].any(
          word => word.has('#') or word.count(":") != 1 or not word.ends_with(":1")
        )
      continue
    }

    expect text_of(bay) == "height 9\n{listed.join(" ")}\nstack\n"
  }
}

test "nothing but a space of some kind lets a `#` stand alone" {
  for char in samples.chars_where(_ => true) {
    for line in ["stack A:1{char}# B:2", "stack A:1 #{char}# B:2"] {
      bay = parse("height 1\n{line}") catch _ {
        expect not char.is_space()
        continue
      }

      expect char.is_space() and bay.size() == 1
    }
  }
}

// The characters that README.md calls invisible.
fn is_listed(char: Char) -> Bool {
  Int(char) is 0xad | 0x34f | 0x61c | 0x115f | 0x1160 | 0x17b4 | 0x17b5 | 0x180b..=0x180f
    | 0x200b..=0x200f | 0x202a..=0x202e | 0x2060..=0x206f | 0x2800 | 0x3164 | 0xfe00..=0xfe0f
    | 0xfeff | 0xffa0 | 0xfff0..=0xfffb | 0x1bca0..=0x1bca3 | 0x1d159 | 0x1d173..=0x1d17a
    | 0xe0000..=0xe0fff
}

fn is_unseen(char: Char) -> Bool {
  unicode.category(char).label is "Cc" | "Zs" | "Zl" | "Zp" or is_listed(char)
}

test "a name is refused for just the characters that are ruled out, in a file or by itself" {
  for char in samples.chars_where(_ => true) {
    is_allowed = not (is_unseen(char) or char is ':' | '#' or char.is_unsafe_to_print())
    expect (parse_lone_container("A{char}B:1") is not none) == is_allowed
    expect (parse("height 1\nstack A{char}B:1").size() catch _ { 0 }) == Int(is_allowed)
  }
}

test "no character that can't be seen lets a container in twice" {
  for char in samples.chars_where(is_unseen) {
    for word in ["{char}A:2", "A{char}:2"] {
      expect parse("height 3\nstack\nstack A:1 {word}") fails :at_line(_, _)
    }
  }
}

test "any letter or digit that can be seen may be in a name" {
  for char in samples.chars_where(char => unicode.is_letter(char) or unicode.is_digit(char)) {
    if is_unseen(char) { continue }
    expect unicode.nfd(parse("height 1\nstack {char}:1").stacks[0][0].name) == unicode.nfd("{char}")
  }
}

test "a bay is written in one form, however it was typed" {
  bay = parse("# Track 4\r\n stack\r\nstack  A:+02\tИ\u{306}:1 # two\r\nstack \r\nheight 03")
  expect text_of(bay) == "height 3\nstack\nstack A:2 Й:1\nstack\n"
}

test "the largest numbers are written in full" {
  text = "height {Int.max_value()}\nstack A:{Int.max_value()}\n"
  expect text_of(parse(text)) == text
}

test "a bay that's written reads back the same" (seed: u64) {
  (height, layout) = samples.close_contest(seed, Int(seed % 12))
  bay = samples.bay_of(height, layout)
  expect parse(text_of(bay)) == bay
}

test "a container that's typed by itself is accepted just when a file would give it back" {
  (before, after) = each(("", "A"), ("A", ""))
  for char in samples.chars_where(_ => true) {
    typed = "{before}{char}{after}:2"
    in_file = parse("height 1\nstack {typed}") catch _ {
      expect parse_lone_container(typed) is none
      continue
    }

    if parse_lone_container(typed) is some(container) {
      expect in_file.stacks == [[container]] and parse(text_of(in_file)) == in_file
    } else {
      expect char == '#' or char.is_space()  // The file has these outside the name.
    }
  }
}
