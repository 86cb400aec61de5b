// Reads and writes the planner's description of a bay:
//
//   height 3        # the height limit
//   stack A:1 B:2   # NAME:BATCH, from the ground up
//   stack           # an empty stack
import unicode
import ./bay { Batch, Bay, Container, Height, Stack, max_containers }

pub table Mistake | message: Str {
  unknown_line    | "expected a line that begins with `height` or `stack`"
  bad_height      | "expected `height N`, where N is a whole number from 1 up"
  second_height   | "the height limit was already given"
  bad_container   | "expected each container as NAME:BATCH, where BATCH is a whole number from 1 up"
  invisible_char  | "a container's name has an invisible character, so type it again"
  joined_hash     | "a `#` on a `stack` line must stand alone to begin a comment, as in `stack A:1 # note`"
  repeated_name   | "two containers have the same name"
  too_many        | "a bay can have at most {max_containers} containers"
}

pub type ParseError = at_line(number: Int, Mistake) | no_height | no_stacks

// Also fails with the bay's Flaw, if the text is well formed but the stacks aren't workable.
pub fn parse(text: Str) -> Bay {
  var draft = Draft {}
  for index, line in lines_of(text) {
    draft.add_line(line) catch mistake { fail ParseError.at_line(index + 1, mistake) }
  }

  height = draft.height else fail ParseError.no_height
  if draft.stacks.is_empty() { fail ParseError.no_stacks }
  Bay.new(height, draft.stacks)
}

// Splits wherever an editor may show a new line, so that a comment can't hide the line after it.
fn lines_of(text: Str) -> List<Str> {
  text.lines().flat_map(line => unicode.split_where(line, is_line_break))
}

fn is_line_break(char: Char) -> Bool { char is '\n'..='\r' | '\u{85}' | '\u{2028}' | '\u{2029}' }

// Whether the line's first `#` stands alone. One that's joined to a word on a `stack` line may be
// meant as a label or a part of a name, and taking it for a comment would hide the containers after
// it.
fn has_lone_hash(line: Str) -> Bool {
  unicode.words(line).first_where(word => word.has('#')) == "#"
}

type Draft { height: Height? = none, stacks: List<Stack> = [], names: Set<Text> = Set() }

fn Draft.add_line(edit self, line: Str) {
  (content, comment) = line.cut('#')
  words = unicode.words(content)
  match words {
    [] => {}
    ["height", ..] => @set_height(words[1..])
    ["stack", ..] if comment is not none and not has_lone_hash(line) => fail Mistake.joined_hash
    ["stack", ..] => @add_stack(words[1..])
    else => fail Mistake.unknown_line
  }
}

fn Draft.set_height(edit self, words: [Str]) {
  if @height is not none { fail Mistake.second_height }
  [word] = words else fail Mistake.bad_height
  number = word.to_int() else fail Mistake.bad_height
  @height = Height.of(number) else fail Mistake.bad_height
}

fn Draft.add_stack(edit self, words: [Str]) {
  var stack = List<Container>()
  for word in words {
    container = parse_container(word)
    if @names.has(container.name) { fail Mistake.repeated_name }
    if @names.size == max_containers { fail Mistake.too_many }
    @names.add(container.name)
    stack.push(container)
  }

  @stacks.push(stack)
}

// Reads a NAME:BATCH that was typed by itself. It's none unless a bay's file could hold it.
pub fn parse_lone_container(typed: Str) -> Container? {
  parse_container(typed) catch _ { none }
}

fn parse_container(word: Str) -> Container {
  (name, some(digits)) = word.cut(':') else fail Mistake.bad_container
  number = digits.to_int() else fail Mistake.bad_container
  batch = Batch.of(number) else fail Mistake.bad_container
  if mistake_in_name(name) is some(mistake) { fail mistake }
  Container { name: normalize_name(name), batch }
}

// The whole rule for what a name may hold, in a bay's file or in an arrival.
fn mistake_in_name(name: Str) -> Mistake? {
  chars = name.char_list()
  if chars.is_empty() or chars.any(char => ends_name(char) or char.is_unsafe_to_print()) {
    return :bad_container
  }

  if chars.any(is_invisible) { :invisible_char } else { none }
}

// A name that held one of these couldn't be read back from a file.
fn ends_name(char: Char) -> Bool { char is ':' | '#' or char.is_space() }

// Unicode's property leaves out the blank Braille pattern, the annotation marks and the null
// notehead, which show as blanks too. README.md lists them all.
fn is_invisible(char: Char) -> Bool {
  unicode.is_default_ignorable(char) or char is '\u{2800}' | '\u{fff9}'..='\u{fffb}' | '\u{1d159}'
}

// A letter such as Й can be encoded as one character or as two, and is the same letter either way.
pub fn normalize_name(typed: Str) -> Text { unicode.nfc(typed) }

pub fn text_of(bay: Bay) -> Text {
  var text = "height {bay.height}\n"
  for stack in bay.stacks {
    text.add("stack")
    for container in stack { text.add(" {container.name}:{container.batch}") }
    text.add("\n")
  }

  text
}
