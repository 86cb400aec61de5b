// Reads and writes the planner's description of a bay:
//
//   height 3        # the height limit
//   stack A:1 B:2   # NAME:BATCH, from the ground up
//   stack           # an empty stack
import unicode
import ./bay { Batch, Bay, Container, Height, Stack, max_containers }

pub table Mistake | message: Str {
  unknown_line    | "expected a line that begins with `height` or `stack`"
  bad_height      | "expected `height N`, where N is a whole number from 1 up"
  second_height   | "the height limit was already given"
  bad_container   | "expected each container as NAME:BATCH, where BATCH is a whole number from 1 up"
  invisible_char  | "a container's name has an invisible character, so type it again"
  joined_hash     | "a `#` on a `stack` line must stand alone to begin a comment, as in `stack A:1 # note`"
  repeated_name   | "two containers have the same name"
  too_many        | "a bay can have at most {max_containers} containers"
}

pub type ParseError = at_line(number: Int, Mistake) | no_height | no_stacks

// Also fails with the bay's Flaw, if the text is well formed but the stacks aren't workable.
pub fn parse(text: Str) -> Bay {
  var draft = Draft {}
  for index, line in lines_of(text) {
    draft.add(words_before_comment(line)) catch mistake {
      fail ParseError.at_line(index + 1, mistake)
    }
  }

  height = draft.height else fail ParseError.no_height
  if draft.stacks.is_empty() { fail ParseError.no_stacks }
  Bay.new(height, draft.stacks)
}

// Splits wherever an editor may show a new line, so that a comment can't hide the line after it.
fn lines_of(text: Str) -> List<Str> {
  text.lines().flat_map(line => unicode.split_where(line, is_line_break))
}

fn is_line_break(char: Char) -> Bool { char is '\n'..='\r' | '\u{85}' | '\u{2028}' | '\u{2029}' }

// A `#` that's joined to a word on a `stack` line may be meant as a label or a part of a name, and
// taking it for a comment would hide the containers after it.
fn words_before_comment(line: Str) -> List<Str> {
  (content, comment) = line.cut('#')
  words = unicode.words(content)
  if words is ["stack", ..] and comment is not none {
    if unicode.words(line).first_where(word => word.has('#')) != "#" { fail Mistake.joined_hash }
  }

  words
}

type Draft { height: Height? = none, stacks: List<Stack> = [], names: Set<Text> = Set() }

fn Draft.add(edit self, words: [Str]) {
  match words {
    [] => {}
    ["height", ..] => @set_height(words[1..])
    ["stack", ..] => @add_stack(words[1..])
    else => fail Mistake.unknown_line
  }
}

fn Draft.set_height(edit self, words: [Str]) {
  if @height is not none { fail Mistake.second_height }
  [word] = words else fail Mistake.bad_height
  number = word.to_int() else fail Mistake.bad_height
  @height = Height.of(number) else fail Mistake.bad_height
}

fn Draft.add_stack(edit self, words: [Str]) {
  var stack = List<Container>()
  for word in words {
    container = parse_container(word) else fail Mistake.bad_container
    if container.name.char_list().any(is_invisible) { fail Mistake.invisible_char }
    if @names.has(container.name) { fail Mistake.repeated_name }
    if @names.size == max_containers { fail Mistake.too_many }
    @names.add(container.name)
    stack.push(container)
  }

  @stacks.push(stack)
}

fn parse_container(word: Str) -> Container? {
  (name, batch) = word.cut(':')
  if name.is_empty() or name.char_list().any(char => char.is_unsafe_to_print()) { return none }
  Container { name: parse_name(name), batch: try Batch.of(try (try batch).to_int()) }
}

// Unicode's property leaves out the blank Braille pattern, the annotation marks and the null
// notehead, which show as blanks too. README.md lists them all.
fn is_invisible(char: Char) -> Bool {
  unicode.is_default_ignorable(char) or char is '\u{2800}' | '\u{fff9}'..='\u{fffb}' | '\u{1d159}'
}

// Reads a NAME:BATCH that was typed by itself. It's none unless a bay's file could hold it.
pub fn parse_lone_container(typed: Str) -> Container? {
  for char in typed.chars {
    if char == '#' or char.is_space() or is_invisible(char) { return none }
  }

  parse_container(typed)
}

// A letter such as Й can be encoded as one character or as two, and is the same letter either way.
pub fn parse_name(typed: Str) -> Text { unicode.nfc(typed) }

pub fn text_of(bay: Bay) -> Text {
  var text = "height {bay.height}\n"
  for stack in bay.stacks {
    text.add("stack")
    for container in stack { text.add(" {container.name}:{container.batch}") }
    text.add("\n")
  }

  text
}
