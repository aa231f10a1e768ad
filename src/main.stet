// The command line. Each command may change the memory, and then prints the plan.
import cli
import io
import system
import ./area { Area }
import ./memory { Memory, Report }
import ./reports
import ./rows { Problem }
import ./store

// Remembers which sidewalks are closed, and chooses which are worth trying again.
data Options {
  area: cli.File,  // the folder that has the map and the memory
  now: Moment?,    // act as if it were this time, such as 2025-01-13T10:00:00+02:00
  command: Command,
}

type Command =
  | update(reports: ReportFiles)  // learn from robots' reports (- is standard input)
  | plan                          // print the plan, and change nothing

type ReportFiles = List<cli.FileOrDash> where it.size > 0

Options is cli.Cli {
  area as "-a --area FOLDER", now as "--now TIME", command as "COMMAND"
}

// The time of a change. Something dated in the future would outrank all news until then.
fn time_of_change(options: Options) -> Moment {
  clock = Clock.now()
  now = options.now else clock
  if now > clock {
    fail Problem { message: "only plan can be given a --now in the future" }
  }

  now
}

fn update(options: Options, area: Area, files: [cli.FileOrDash]) -> Memory {
  // The clock is read last, since a pipe may deliver reports that were made after this run began.
  texts = files.map(file => read_text(file))
  now = time_of_change(options)

  var batch = List<Report>()
  for i, file in files {
    batch.append(reports.parse(file.text(), texts[i], area, now))
  }

  store.change_memory(options.area.path(), (edit memory) => memory.record_all(batch))
}

fn read_text(file: cli.FileOrDash) -> Text {
  reader = io.reader_or_stdin(file.path())
  reader.read_all().into_text() else fail Problem { message: "{file.text()}: it isn't UTF-8" }
}

fn run(options: Options) -> Text {
  area = store.load_area(options.area.path())
  memory = match options.command {
    :update(files) => update(options, area, files)
    :plan => store.load_memory(options.area.path())
  }

  closed = area.stretches.filter(stretch => memory.is_closed(stretch.id))
  closed.map(stretch => "{stretch.id} is closed\n").join("")
}

fn main() -> u8 {
  options = cli.read<Options>("sidewalks") catch e { return cli.report(e) }
  output = run(options) catch e {
    return match e {
      Problem(problem) => io.report(1, "sidewalks: {system.unquoted_line(problem.message)}")
      io.Error(error) => io.report(2, "sidewalks: {error}")
    }
  }

  io.write_stdout(output) catch e { return io.report(3, "sidewalks: the output was lost: {e}") }
  0
}
