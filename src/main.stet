// The command line. Each command may change the memory, and then prints the plan, if there is one.
import cli
import io
import ./area { Area, Name }
import ./display
import ./export
import ./memory { Change, Hold, Memory, Report, time_of }
import ./messages
import ./off_map
import ./plan { Plan }
import ./reports
import ./robots
import ./rows { Problem }
import ./stamp { Stamp }
import ./store

claim never uses files except [files.read, store.change_memory]

// A plan could send robots through a closure that it can't find, so none is made without them all.
claim before Plan.new(area, memory, _, _) { memory.has_every_hold_on(area) }

// Nor is one made from a memory that was loaded for another map, which may have other names.
claim before Plan.new(area, _, _, _) {
  last store.load_and_recheck_map(_, checked) returned _ and identical(checked, area)
}

// No report from before 2020 reaches the memory. Fifty years from 1970 have 12 leap days.
claim before Memory.apply(_, change, _) {
  if change is :learn(batch, _) {
    every report in batch { report.at >= Moment.epoch() + 24h * (50 * 365 + 12) }
  }
}

// Remembers which sidewalks are closed, and chooses which are worth trying again.
data Options {
  area: cli.File,      // the folder that has the map and the memory
  now: Stamp?,         // act as if it were this time, such as 2025-01-13T10:00:00+02:00
  rechecks: Size = 3,  // assign at most N rechecks
  json: Bool,          // print the plan as JSON
  command: Command,
}

type Command =
  | update(reports: ReportFiles)            // learn from robots' reports (- is standard input)
  | close(stretch: Text, Closing)           // close a stretch until a person reopens it
  | reopen(stretch: Text, Reopening)        // give your word that a stretch is open
  | rename(old_name: Text, new_name: Text)  // carry a stretch's memory over to its new name
  | dispatch(robots: cli.FileOrDash)        // send idle robots on rounds (- is standard input)
  | recall(robot: Text)                     // end a robot's round
  | plan                                    // print the plan, and change nothing

data Closing {
  by: Name,     // who is closing it
  note: Text?,  // why
}

data Reopening {
  by: Name?,  // lift only this person's closure
}

type ReportFiles = List<cli.FileOrDash> where it.size > 0

Options is cli.Cli {
  area as "-a --area FOLDER",
  now as "--now TIME",
  rechecks as "-n --rechecks N",
  command as "COMMAND"
}

Closing is cli.Cli { by as "--by NAME" }
Reopening is cli.Cli { by as "--by NAME" }

// The time of a change. Something dated in the future would outrank all news until then.
fn time_of_change(options: Options) -> Moment {
  claim if succeeds {
    last Clock.now returned clock and result == (options.now?.moment else clock) and result <= clock
  }

  clock = Clock.now()
  now = options.now?.moment else clock
  if now > clock {
    fail Problem { message: "only plan can be given a --now in the future" }
  }

  now
}

// Whether `change` is the one that the command asks for, apart from its time and what it reads.
spec fn Command.asks_for(self, change: Change?) -> Bool {
  match self {
    :update(_) => change is some(:learn(_, _))
    :close(named, closing) => change is some(:close(stretch, hold))
      and stretch == named
      and hold.by == closing.by
      and hold.note == closing.note
    :reopen(named, reopening) =>
      change is some(:reopen(stretch, by, _)) and stretch == named and by == reopening.by
    :rename(old_name, new_name) =>
      change is some(:rename(from, to, _)) and from == old_name and to == new_name
    :dispatch(_) => change is some(:dispatch(_, _, _))
    :recall(named) => change is some(:recall(robot, _)) and robot == named
    :plan => change is none
  }
}

// Returns none for a command that changes nothing.
fn change_for(options: Options, area: Area) -> Change? {
  // Among other things, this says that only a person's own command can reopen a stretch.
  claim if succeeds { options.command.asks_for(result) }

  claim if succeeds and result is some(:close(stretch, _)) { area.has_stretch(stretch) }

  // A rename is from a name that has left the map to one that's on it, so the two differ.
  claim if succeeds and result is some(:rename(from, to, _)) {
    not area.has_stretch(from) and area.has_stretch(to)
  }

  claim if succeeds and options.command is :update(files) {
    last read_reports(_, _, given) returned learned
      and given.size == files.size
      and result == learned
  }

  claim if succeeds and result is some(:dispatch(idle, max_stops, _)) {
    last robots.parse returned parsed and identical(idle, parsed) and max_stops == options.rechecks
  }

  // It's dated by --now, or else by the clock, and never in the future.
  claim if succeeds and result is some(change) {
    last Clock.now returned clock
      and time_of(change) == (options.now?.moment else clock)
      and time_of(change) <= clock
  }

  match options.command {
    :update(files) => read_reports(options, area, files)
    :dispatch(file) => read_robots(options, area, file)
    :close(stretch, closing) => {
      area.check_has_stretch(stretch)
      :close(stretch, Hold { by: closing.by, at: time_of_change(options), note: closing.note })
    }
    // A name that's off the map can be reopened if it's closed, and only the memory can tell that.
    // So store.change_memory checks this stretch, once it has the lock.
    :reopen(stretch, reopening) => :reopen(stretch, reopening.by, time_of_change(options))
    :rename(from, to) => {
      if area.has_stretch(from) { fail Problem { message: "{from} is still on the map" } }
      area.check_has_stretch(to)
      :rename(from, to, time_of_change(options))
    }
    :recall(robot) => :recall(robot, time_of_change(options))
    :plan => none
  }
}

fn read_reports(options: Options, area: Area, files: [cli.FileOrDash]) -> Change {
  // Every file is parsed, and the batch has all of their reports and no others.
  claim if succeeds { reports.parse.calls.size == files.size }
  claim if succeeds and result is :learn(batch, _) {
    every report: Report {
      batch.has(report) == any reports.parse(_, _, _, _) returned parsed { parsed.has(report) }
    }
  }

  // The clock is read last, since a pipe may deliver reports that were made after this run began.
  texts = files.map(file => read_text(file))
  now = time_of_change(options)

  var batch = List<Report>()
  for i, file in files {
    batch.append(reports.parse(file.text(), texts[i], area, now))
  }

  :learn(batch, now)
}

fn read_robots(options: Options, area: Area, file: cli.FileOrDash) -> Change {
  // The clock is read last, since the robots can't set out while this run waits for their list.
  text = read_text(file)
  now = time_of_change(options)
  :dispatch(robots.parse(file.text(), text, area), options.rechecks, now)
}

fn read_text(file: cli.FileOrDash) -> Text {
  reader = io.reader_or_stdin(file.path())
  reader.read_all().into_text() else fail Problem { message: "{file.text()}: it isn't UTF-8" }
}

// A person's word is still taken, since that's how the fleet gets back to a plan.
table off_map_rule(command: Command) -> off_map.Rule {
  :update(_) or :dispatch(_) or :plan                          => :refuse
  :close(_, _) or :reopen(_, _) or :rename(_, _) or :recall(_) => :save_without_plan
}

// It's written apart from `off_map_rule`, which it checks.
spec fn Command.is_persons_word(self) -> Bool {
  self is :close(_, _) | :reopen(_, _) | :rename(_, _) | :recall(_)
}

// Returns none if a person's word was saved, but the plan has to be held back.
fn run(options: Options) -> Text? {
  // Nothing is saved but the change that the command asks for, and that's saved if the run
  // succeeds.
  claim before store.change_memory(_, _, change, _) {
    last change_for returned some(asked) and asked == change
  }

  claim before store.change_memory(_, area, _, _) {
    last store.load_area returned loaded and identical(loaded, area)
  }

  claim if fails Problem(_) { store.save_memory never called }
  claim if succeeds { options.command is :plan or store.change_memory returned _ }

  // A run that succeeds says once that it found no memory, or else it did find one.
  claim if succeeds {
    last store.load_and_recheck_map returned loaded
      and store.warn_of_no_memory.calls.size == if loaded.was_missing { 1 } else { 0 }
  }

  // The plan is made from the memory as it's saved, and is what gets printed.
  claim before Plan.new(_, memory, _, _) {
    if options.command is :plan {
      last store.load_and_recheck_map returned saved and identical(saved.memory, memory)
    } else {
      last store.change_memory returned saved and identical(saved, memory)
    }
  }

  // It's for the map that was read, at the time and with the number of rechecks that were asked
  // for.
  claim before Plan.new(planned, _, now, max_rechecks) {
    last store.load_area returned loaded
      and identical(loaded, planned)
      and max_rechecks == options.rechecks
      and if options.now is some(given) { now == given.moment } else { last Clock.now returned now }
  }

  claim before export.text(plan, shown) {
    last Plan.new(planned, _, _, _) returned made
      and identical(made, plan)
      and identical(planned, shown)
  }

  claim before display.text(plan, shown) {
    last Plan.new(planned, _, _, _) returned made
      and identical(made, plan)
      and identical(planned, shown)
  }

  claim if succeeds and result is some(output) {
    if options.json { export.text returned output } else { display.text returned output }
  }

  // Closures that are off the map aren't looked for until a person's word has been saved.
  claim before off_map.check_holds(_, _) {
    not options.command.is_persons_word() or store.change_memory returned _
  }

  // A person's word succeeds once it's saved, and lacks a plan only if a closure is off the map.
  claim if options.command.is_persons_word() and store.change_memory returned _ { succeeds }
  claim if succeeds and result is none {
    options.command.is_persons_word()
      and last store.load_area returned loaded
      and last store.change_memory returned saved
      and not saved.has_every_hold_on(loaded)
  }

  folder = options.area.path()
  area = store.load_area(folder)
  rule = off_map_rule(options.command)
  asked = change_for(options, area) catch e {
    // Mending the input wouldn't be enough, so a closure that's off the map is told of instead.
    if rule is :refuse {
      off_map.check_holds(area, store.load_and_recheck_map(folder, area).memory)
    }

    fail e
  }

  memory = match asked {
    some(change) => store.change_memory(folder, area, change, rule)
    none => store.load_and_warn_if_missing(folder, area)
  }

  if not off_map.allows_plan(area, memory, rule) { return none }
  off_map.warn_of_blockages(area, memory)
  plan = Plan(area, memory, options.now?.moment else Clock.now(), options.rechecks)
  if options.json { export.text(plan, area) } else { display.text(plan, area) }
}

pub fn main() -> u8 {
  claim before io.write_stdout(printed) {
    last run returned some(output) and printed == output.bytes
  }

  options = cli.read<Options>("sidewalks") catch e { return cli.report(e) }
  planned = run(options) catch e {
    return match e {
      Problem(problem) => messages.give_up(1, problem.message)
      io.Error(error) => messages.give_up(2, "{error}")
    }
  }

  output = planned else return 0
  io.write_stdout(output) catch e { return messages.give_up(3, "the output was lost: {e}") }
  0
}
