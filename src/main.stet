// The command: reads the files, and prints the report. Only this module uses ports.
import cli
import io
import system
import time
import ./calendar { Days }
import ./clock_table { ClockTable }
import ./duty { has_clash, has_short_rest }
import ./findings { Findings, has_gap }
import ./leave
import ./period { Period }
import ./report
import ./roster { Roster }
import ./roster_reader
import ./source { Mistake }

// Places drawn working hours on one timeline, and reports what's left uncovered. Exits with 1 if it
// finds a problem, and with 2 if the input can't be used.
data Options {
  rosters: RosterFiles,
  clocks: cli.File,  // the table of clock changes
  from: time.Date,   // the report's first date, at the agency
  to: time.Date?,    // its last date, if it isn't to be one week
  rest: Rest?,       // the least rest between two shifts (11h by default)
  problems: Bool,    // print only the clock changes, uncovered periods, short rests and clashes
  client: Text?,     // print only the local view of the client who has this letter
}
  where (to else from) >= from, "--to is before --from",
    not (problems and client is not none), "--problems and --client don't go together"

type Rest = Duration where it >= 0s and it.micros() % 60_000_000 == 0, "has to be whole minutes"
type RosterFiles = List<cli.File> where it.size > 0

Options is cli.Cli {
  rosters as "ROSTER", from as "--from DATE", to as "--to DATE", client as "--client LETTER"
}

fn read_file(file: cli.File) -> source.File {
  text = io.read_text(file.path()) catch e { fail Mistake { message: "{e.unquoted()}" } }
  source.File { name: file.text(), text }
}

fn choose_period(options: Options, agency: Roster, clocks: ClockTable) -> Period {
  // `--to` is in the report. Without it, there are seven dates.
  claim before Period.of(whose, days, least_rest) {
    identical(whose, agency)
      and days.first == options.from.day_number()
      and days.last == (if options.to is some(to) { to.day_number() } else { days.first + 6 })
      and least_rest * 60 == (options.rest else 11h).seconds()
  }

  claim succeeds == (Period.of returned _)
  claim if succeeds { last Period.of returned period and period == result }

  first: Int = options.from.day_number()
  last = if options.to is some(to) { Int(to.day_number()) } else { first + 6 }
  Period.of(agency, Days { first, last }, (options.rest else 11h).seconds() / 60) catch reason {
    known = "{calendar.date_text(clocks.days.first)} to {calendar.date_text(clocks.days.last)}"
    too_short = "the clock table ({known}) has to cover"
    message: Text = match reason {
      :beyond_table => "{too_short} the report's dates, with days to spare"
      :drawn_beyond_table => "{too_short} the date that the roster was drawn, with a day to spare"
      :no_minutes => "the clock in {agency.zone.name} skips {options.from}"
    }

    fail Mistake { message }
  }
}

data Output { text: Text, has_problems: Bool }

fn examine(options: Options) -> Output {
  // The report is on the whole of the roster that was read, less its leave, and on the dates that
  // were asked for.
  claim before leave.apply(whose, when) {
    (last roster_reader.parse returned parsed and identical(parsed, whose))
      and (last choose_period(asked, checked, _) returned chosen
        and identical(asked, options)
        and identical(checked, whose)
        and chosen == when)
  }

  claim before prepare_output(given, whose, when) {
    identical(given, options)
      and (last leave.apply(_, during) returned left and identical(left, whose) and during == when)
  }

  claim if succeeds { last prepare_output returned output and output == result }

  clocks = clock_table.parse(read_file(options.clocks))
  agency = roster_reader.parse(options.rosters.map(file => read_file(file)), clocks)
  period = choose_period(options, agency, clocks)
  prepare_output(options, leave.apply(agency, period), period)
}

fn prepare_output(options: Options, agency: Roster, period: Period) -> Output {
  claim if options.client is none {
    succeeds
      and result.has_problems
        == ((any client in agency.clients { has_gap(client, agency, period) })
          or any assistant in agency.assistants {
            has_short_rest(assistant, period) or has_clash(assistant, period)
          })
  }

  // A client is told only of their own gaps, and only of those in the report's dates.
  claim if options.client is some(letter) {
    succeeds == any client in agency.clients { "{client.letter}" == letter }
  }

  claim if succeeds and options.client is some(letter) {
    any client in agency.clients {
      "{client.letter}" == letter and result.has_problems == has_gap(client, agency, period)
    }
  }

  found = Findings.of(agency, period)
  if options.client is some(letter) {
    coverage = found.coverage.first_where(each => "{each.client.letter}" == letter)
      else fail Mistake { message: "no client has the letter {letter}" }
    has_problems = coverage.uncovered.has_any_of(found.period.span)
    return Output { text: report.for_client(found, coverage), has_problems }
  }

  text = if options.problems { report.problems(found) } else { report.everything(found) }
  Output { text, has_problems: found.has_problems() }
}

fn main() -> u8 {
  // Once there's a report, the exit code says whether it has problems, unless it couldn't be
  // written.
  claim every prepare_output(_, _, _) returned output {
    result == 3 or result == if output.has_problems { 1 } else { 0 }
  }

  claim if result == 3 and (examine returned _) { io.with_stdout never returned _ }

  // Options that can be read lead either to a refusal or to a report.
  claim cli.read called
  claim after cli.read(_, _, _, _, _) returned _ {
    examine failed Mistake or (prepare_output returned _ and io.with_stdout called)
  }

  claim result == 2 or examine never failed Mistake

  options = cli.read<Options>("strips", reject_repeats: true) catch e { return cli.report(e) }
  output = examine(options) catch mistake {
    return io.report(2, "strips: {system.unquoted_line(mistake.message)}")
  }

  io.with_stdout(add => add(output.text)) catch e {
    return io.report(3, "strips: the output is incomplete: {e}")
  }

  if output.has_problems { 1 } else { 0 }
}
