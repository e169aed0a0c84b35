// The command. Only this module reads files or prints.
import cli
import io
import system
import ./episodes
import ./evidence { Evidence }
import ./listing
import ./logs
import ./messages { Message }
import ./rates { Percent }
import ./report
import ./windows { Window, Windows }

type LogFiles = List<cli.FileOrDash> where it.size > 0
type MinVotes = Int where it >= 1

// Joins cell logs into handover episodes, and says which went wrong and why.
data Options {
  files: LogFiles,  // CSV with the columns time, cell, number, event, peer_cell and peer_number
  early: Window = windows.defaults.early,  // a drop this soon after a handover is blamed on it
  bounce: Window = windows.defaults.bounce,  // a handover back this soon is a ping-pong
  link: Window = windows.defaults.link,  // the longest wait within a handover or a recovery
  skew: Window = windows.defaults.skew,  // how far the cells' clocks may differ
  min_votes: MinVotes = 1,  // episodes needed before a change is advised
  min_rate: Percent = rates.default_floor,  // the share of a route's cases that a change needs
  changed: Moment?,  // when the thresholds were moved, to compare before and after
  examples: Size = 1,  // timelines to show for each outcome of a route
  episodes: Bool,  // list every episode as CSV, in place of the report
}

Options is cli.Cli { files as "LOG", min_rate as "--min-rate PERCENT" }

// The ways that a run can fail. Each one holds the message for the user.
type Failure = bad_log(Text) | read_failed(Text) | write_failed(Text)

fn read_logs(files: [cli.FileOrDash]) -> List<Message> {
  var logged = List<Message>()
  for index, file in files {
    contents = (io.reader_or_stdin(file.path()).read_all()) catch e {
      fail Failure.read_failed("{e}")
    }

    parsed = logs.parse(contents, index) catch e {
      fail Failure.bad_log("{file.text()}:{e.line}: {e.reason}")
    }

    logged.append(parsed)
  }

  logged
}

fn run(options: Options) {
  windows = Windows {
    early: options.early,
    bounce: options.bounce,
    link: options.link,
    skew: options.skew,
  }

  judged = episodes.build(Evidence(read_logs(options.files), windows))
  file_names = options.files.map(file => "{file.text()}")
  style = report.Style {
    min_votes: options.min_votes,
    min_rate: options.min_rate,
    examples: options.examples,
    file_names,
  }

  output = if options.episodes {
    listing.write(judged, file_names, options.changed)
  } else if options.changed is some(changed) {
    report.write_change(judged, changed, style)
  } else {
    report.write(judged, style)
  }

  io.with_stdout(printer => printer(output)) catch e {
    fail Failure.write_failed("the output is incomplete: {e.text()}")
  }
}

// Prints the message on standard error, with any control characters escaped, and returns the code.
fn report_error(exit_code: u8, message: Str) -> u8 {
  io.report(exit_code, "handovers: {system.unquoted_line(message)}")
}

fn main() -> u8 {
  options = cli.read<Options>("handovers") catch e { return cli.report(e) }
  run(options) catch failure {
    return match failure {
      :bad_log(message) => report_error(1, message)
      :read_failed(message) => report_error(2, message)
      :write_failed(message) => report_error(3, message)
    }
  }

  0
}
