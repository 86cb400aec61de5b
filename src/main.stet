// dig [FILE] [--truck NAME]... [--idle N] [--arrival [NAME:]BATCH] [--save FILE]
import cli
import io
import system
import ./arrival { Arrival, NameTaken }
import ./bay { Bay, Container, Flaw }
import ./bay_file { ParseError }
import ./crane
import ./idle { Allowance }
import ./pickup { WrongTruck }
import ./report
import ./saving
import ./search { Search }

// A wrong option exits with 2 as well, which is `cli.report`'s choice.
table Exit   | code: u8 {
  done       | 0
  refused    | 1  // The bay, a truck or the arrival's name is refused.
  file_error | 2  // A file can't be read or written.
  in_doubt   | 3  // The disk leaves a save in doubt.
}

// Works out the extra crane lifts that a bay of containers will need.
data Options {
  file: cli.File?,  // the bay: `height 3`, then `stack A:1 B:2` for each stack, from the ground up
  trucks: List<Text>,  // first dig out the container that this truck has come for
  idle: Allowance?,  // then restack the bay, with up to this many moves
  arrival: Arrival?,  // compare the stacks for an arrival in this batch, as in `2` or `G:2`
  save: cli.File?,  // write the bay that's left once the advice has been followed
}
  where save is none or arrival is none or arrival?.name is not none,
    "--save needs a name for the arrival, so give it as NAME:BATCH"

Options is cli.Cli {
  file as "FILE",
  trucks as "-t --truck NAME",
  idle as "-i --idle N",
  arrival as "-a --arrival [NAME:]BATCH",
  save as "-s --save FILE"
}

// The advice, and the bay that's left by following it. An arrival with no name isn't in that.
data Answer { text: Text, left: Bay }

fn answer(text: Str, trucks: [Text], idle_time: Allowance?, coming: Arrival?) -> Answer {
  // Nothing gives up on a bay, as it would if a box had no place to go. The exceptions are the
  // stack's depth and arithmetic, which are only tested to be enough for eleven containers.
  claim never panics except [
    "deep recursion",
    prelude.Slice.sum,
    bay.slack,
    odds.Odds.add,
    odds.Odds.total_lifts,
    search.Contest.is_worth_trying,
    search.Search.odds_within,
    idle.Planner.lifts_allowed,
    idle.Planner.could_win,
    bound.least_in_stack,
    bound.least_lifts,
    bound.least_with_second_moves,
    bound.least_after_moves,
    bound.chance_of_move,
    report.odds_table,
    report.percent,
    report.expected,
  ]

  // The crane leaves just these stacks by making the listed lifts for the trucks, then the listed
  // idle moves, and then stacking the arrival as it's advised to.
  claim if succeeds {
    last bay_file.parse returned start
      and last pickup.serve_all returned pickups
      and any served: Bay {
        any restacked: Bay {
          pickup.all_lead_to(pickups, start, served)
            and follows_idle_advice(served, restacked)
            and follows_arrival_advice(restacked, coming, result.left)
        }
      }
  }

  var bay = bay_file.parse(text)
  var search = Search.new()
  var sections: List<Text> = [report.drawing(bay)]
  pickups = pickup.serve_all(edit search, edit bay, trucks.map(bay_file.normalize_name))
  sections.append(pickups.map(report.crane_steps))
  if coming is some(known) { arrival.check_name(bay, known) }

  var has_changed = not trucks.is_empty()
  if idle_time is some(allowance) {
    restacking = idle.advise(edit search, bay, allowance, coming?.batch)
    sections.push(report.idle_advice(restacking))
    bay = restacking.advised().bay
    if not restacking.advised().moves.is_empty() { has_changed = true }
  }

  if has_changed { sections.push(report.drawing(bay)) }
  sections.push(report.odds_table(search.odds(bay)))
  if coming is some(known) {
    advice = arrival.take_in(edit search, edit bay, known)
    sections.push(report.arrival_advice(known.batch, advice))
  } else {
    sections.push(report.arrival_guide(arrival.guide(edit search, bay)))
  }

  Answer { text: sections.join("\n"), left: bay }
}

// These two ask about the advice that was handed over to be worded.
spec fn follows_idle_advice(before: Bay, after: Bay) -> Bool {
  (report.idle_advice called or after == before) and every report.idle_advice(advice) returned _ {
    crane.leads_to(before, advice.advised().moves, after)
  }
}

spec fn follows_arrival_advice(before: Bay, coming: Arrival?, after: Bay) -> Bool {
  (report.arrival_advice called or after == before)
    and every report.arrival_advice(batch, advice) returned _ {
      if advice is :put_on(best, _) and coming?.name is some(name) {
        batch == coming?.batch
          and arrival.leads_to(before, Container { name, batch }, best.stack, after)
      } else {
        after == before
      }
    }
}

fn refuse(message: Str) -> u8 {
  io.report(Exit.refused.code, "dig: {system.unquoted_line(message)}")
}

// Saves before it prints, so that there's no advice if the save fails.
fn run(options: Options) -> u8 {
  source = saving.read_source(options.file?.path(), options.save?.path())
  text = source.bytes.utf8() else return refuse("the bay isn't UTF-8 text")
  output = answer(text, options.trucks, options.idle, options.arrival)

  var exit_code = Exit.done.code
  if options.save is some(file)
      and saving.save(file.path(), bay_file.text_of(output.left), source) is :in_doubt {
    warning: LogLine = "dig: the disk reported an error while saving, so check {file}"
    exit_code = io.report(Exit.in_doubt.code, warning)
  }

  Console.print(output.text.trim_end())
  exit_code
}

fn main() -> u8 {
  // Nothing is written but the bay that's left, once, and only with --save. Any arrival has a name.
  claim never uses files except [files.read, saving.save]
  claim saving.save.calls.size <= 1 and answer.calls.size <= 1
  claim before saving.save(_, saved, _) {
    last cli.read<Options> returned options
      and options.save is not none
      and any answer(_, _, _, coming) returned output {
        saved == bay_file.text_of(output.left) and (coming is none or coming?.name is not none)
      }
  }

  // A run that ends with 1 or 2 has saved nothing, and a save that fails ends the run with 2.
  claim if result == 1 or result == 2 { saving.save never returned _ }
  claim if saving.save failed { result == 2 }

  // With --save, a run that ends with 0 has saved the bay.
  claim after cli.read<Options> returned options {
    result != 0 or options.save is none or saving.save returned :saved
  }

  options = cli.read<Options>("dig", reject_repeats: true) catch error { return cli.report(error) }
  run(options) catch failure {
    match failure {
      io.Error(error) => io.report(Exit.file_error.code, "dig: {error}")
      ParseError(error) => refuse(report.parse_error(error))
      Flaw(reason) => refuse(report.flaw(reason))
      WrongTruck(reason) => refuse(report.wrong_truck(reason))
      NameTaken(taken) => refuse(report.name_taken(taken))
    }
  }
}
