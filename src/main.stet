// The command: reads a plan, runs it, and prints what happened.
import cli
import io
import system
import ./coordinator { Tries }
import ./history
import ./network { Faults, Percent }
import ./plan { Plan }
import ./protocol { JobId }
import ./report
import ./simulation { Run, Settings }
import ./statement

type Span = Duration where it >= 0s, "can't be negative"

const defaults = Settings {}

// Runs home retrofit jobs through a grant office, a depot and a scheduler, on a simulated network
// that misbehaves while nodes crash.
data Options {
  plan: cli.File,                      // a JSON file of budgets, stock, calendars and jobs
  history: Bool,                       // show each decision and crash before the report
  messages: Bool,                      // show the history with every message too
  job: Text?,                          // show only this home's history and outcome
  statement: Bool,                     // print each budget's homes as CSV, in place of the report
  seed: Int = defaults.seed,           // picks the faults; the same seed repeats a run
  calm: Bool,                          // run with no faults, whatever the other options say
  loss: Percent = 10,                  // the share of messages that are lost
  repeat: Percent = 10,                // the share that arrive twice
  late: Percent = 10,                  // the share that are held up
  delay: Span = 15s,                   // the longest that one is held up
  crash: Percent = 4,                  // the chance that a node crashes each time it acts
  downtime: Span = defaults.downtime,  // the longest that a crashed node waits before it boots
  storm: Span = defaults.storm,        // how long the faults go on after the last job starts
  gap: Span = defaults.gap,            // the time from one job's start to the next's
  tries: Tries = defaults.tries,       // how often a request is sent before its job is undone
}

Options is cli.Cli {
  plan as "PLAN"
  job as "--job HOME"
  loss as "--loss PERCENT"
  repeat as "--repeat PERCENT"
  late as "--late PERCENT"
  crash as "--crash PERCENT"
}

fn Options.settings(self) -> Settings {
  // A calm run keeps the default storm. Even with no faults, its length would change which random
  // numbers the messages' trips get.
  calm = Settings { seed: @seed, gap: @gap, tries: @tries }
  if @calm { return calm }
  faults = Faults { loss: @loss, repeat: @repeat, late: @late, delay: @delay }
  Settings { ..calm, faults, crash: @crash, downtime: @downtime, storm: @storm }
}

fn output(options: Options, given: Plan, run: Run, job: JobId?) -> Text {
  if options.statement { return statement.render(given, run.cluster) }

  ending = if job is some(id) {
    report.one_job(given, run.cluster, id)
  } else {
    report.whole(given, run)
  }

  if not options.history and not options.messages and job is none { return ending }
  history.render(given, run, history.View { job, shows_messages: options.messages }) + "\n" + ending
}

fn report_error(exit_code: u8, message: Str) -> u8 {
  io.report(exit_code, "retrofit: {system.unquoted_line(message)}")
}

fn main() -> u8 {
  options = cli.read<Options>("retrofit") catch e { return cli.report(e) }
  if options.statement and (options.history or options.messages or options.job is not none) {
    message: LogLine = "--statement can't be used with --history, --messages or --job"
    return cli.report(cli.invalid("retrofit", message))
  }

  source = io.read(options.plan.path()) catch e { return report_error(2, "{e}") }
  given = plan.parse(source) catch e { return report_error(1, "{options.plan}: {e.message}") }
  var job: JobId? = none
  if options.job is some(home) {
    job = given.homes.find(home) else return report_error(2, "the plan has no job for {home}")
  }

  settings = options.settings()
  if settings.last_start(given) > simulation.latest_start {
    years = simulation.latest_start_years.with_commas()
    return report_error(2, "--gap is too long: the last job has to start within {years} years")
  }

  run = simulation.run(given, settings) catch simulation.OutOfTime(_) {
    years = simulation.longest_run_years.with_commas()
    advice = "shorten --gap, --delay, --downtime or --storm"
    return report_error(2, "the run would last over {years} years: {advice}")
  }

  io.with_stdout(print => print(output(options, given, run, job))) catch e {
    return report_error(3, "the output is incomplete: {e}")
  }

  0
}
