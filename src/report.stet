// Words the results for the planner. Stacks and tiers count from 1 here.
import unicode
import ./bay { Bay, Container, Flaw }
import ./bay_file { ParseError }

// The bay as seen from the side.
pub fn drawing(bay: Bay) -> Text {
  tallest = bay.stacks.map(stack => stack.size).max() else 0
  var rows = List<List<Text>>()
  for tier in reverse 0..tallest {
    cells = bay.stacks.map(stack => if tier < stack.size { label(stack[tier]) } else { "." })
    rows.push(["tier {tier + 1}"] + cells)
  }

  rows.push(["stack"] + List.filled_by(bay.stacks.size, at => "{at + 1}"))
  "Bay of {bay.size().with_noun("container", "containers")}, height limit {bay.height}\n\n"
    + unicode.format_table(rows, [])
}

fn label(container: Container) -> Text { "{container.name}:{container.batch}" }

pub fn parse_error(error: ParseError) -> Text {
  match error {
    :at_line(number, mistake) => "line {number}: {mistake.message}"
    :no_height => "the bay needs a height limit, such as `height 4`"
    :no_stacks => "the bay needs a stack, such as `stack A:1 B:2`"
  }
}

pub fn flaw(reason: Flaw) -> Text {
  match reason {
    :too_tall(stack) => "stack {stack + 1} is above the height limit"
    :trapped(container) => "the bay is too full: {no_way_out(container)}"
  }
}

fn no_way_out(container: Container) -> Text {
  "if {container.name} is called first in batch {container.batch}, "
    + "there's no room for the boxes above it"
}
