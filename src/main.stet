// The command line: reads the log files, runs a command on them and prints its report.
import cli
import io
import system
import time { Date }
import ./forecast { Percent }
import ./history
import ./legacy
import ./logbook { Line }
import ./plan
import ./sheet
import ./terms { Terms }
import ./worklist

const default_limit: Percent = 80

// Follows mooring chains and shackles through the harbor's inspection logs.
data Options { command: Command }

type Command =
  | check(logs: Logs)  // check every line of the logs
  | history(logs: Logs, History)  // print each part's wear history
  | work(logs: Logs, Work)  // print the winter work list
  | plan(logs: Logs, Plan)  // print the lines for this winter's work, and what to order
  | sheet(logs: Logs, Sheet)  // print a line for each mooring, to fill in at its next inspection
  | compare(logs: Logs)  // confirm that the old Python reader reads each line the same way

type Logs = List<cli.File> where it.size > 0

data History {
  mooring: Text?,  // only the parts that have been in this mooring
}

data Work {
  limit: Percent = default_limit,  // the percentage of its size at which a part is worn out
  until: Date?,  // the date that parts have to last until (default: 1 November after this winter)
}

data Plan {
  date: Date,  // the day of the work
  limit: Percent = default_limit,  // the percentage of its size at which a part is worn out
  until: Date?,  // the date that parts have to last until (default: 1 November after this winter)
}

data Sheet {
  date: Date,  // the day of the inspection
}

Options is cli.Cli { command as "COMMAND" }
History is cli.Cli { mooring as "--mooring NAME" }
Work is cli.Cli { limit as "--limit PERCENT", until as "--until DATE" }

Plan is cli.Cli {
  date as "--date DATE", limit as "--limit PERCENT", until as "--until DATE"
}

Sheet is cli.Cli { date as "--date DATE" }

data UnknownMooring { name: Text }

fn read_lines(logs: Logs) -> List<Line> {
  var lines = List<Line>()
  for log in logs {
    lines.append(logbook.lines_of(log.text(), io.read(log.path())))
  }

  lines
}

fn run(command: Command, today: Date) -> Text {
  match command {
    :check(logs) => {
      lines = read_lines(logs)
      parts = logbook.follow(lines, today).parts.size.with_noun("part", "parts")
      "{lines.size.with_noun("inspection", "inspections")}, {parts}, no faults\n"
    }
    :history(logs, options) => {
      harbor = logbook.follow(read_lines(logs), today)
      mooring = options.mooring.map(name => name.upper_ascii())
      if mooring is some(name) and not harbor.has_mooring(name) { fail UnknownMooring { name } }
      history.report(harbor.parts, mooring)
    }
    :work(logs, options) => {
      deadline = options.until else worklist.default_deadline(today)
      worklist.report(logbook.follow(read_lines(logs), today), options.limit, deadline)
    }
    :plan(logs, options) => {
      deadline = options.until else worklist.default_deadline(today)
      terms = Terms { date: options.date, limit: options.limit, deadline }
      plan.report(logbook.follow(read_lines(logs), today), terms)
    }
    :sheet(logs, options) => sheet.report(logbook.follow(read_lines(logs), today), options.date)
    :compare(logs) => {
      lines = read_lines(logs)
      legacy.compare_readers(lines)
      "{lines.size.with_noun("line", "lines")}, no differences\n"
    }
  }
}

fn main() -> u8 {
  options = cli.read<Options>("moorings") catch e { return cli.report(e) }
  report = run(options.command, time.date(Clock.now())) catch e {
    match e {
      io.Error(reason) => return io.report(2, "moorings: {reason}")
      UnknownMooring(unknown) => return io.report(2, "moorings: the logs have no {unknown.name}")
      sheet.TooEarly(early) =>
        return io.report(2, "moorings: {early.mooring} needs a --date after {early.inspected}")
      plan.TooLate(late) =>
        return io.report(2, "moorings: --date can't be after the deadline, {late.deadline}")
      legacy.Miswritten(wrong) =>
        return io.report(3, "moorings: the Python module wrote a wrong line: {wrong.line}")
      logbook.Refused(refused) => {
        for message in refused.messages { Log.line(system.unquoted_line(message)) }
        return 1
      }
    }
  }

  io.with_stdout(add => add(report)) catch e {
    return io.report(3, "moorings: the output is incomplete: {e}")
  }

  0
}
