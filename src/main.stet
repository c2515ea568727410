// The command line: reads the files, runs each sample, and prints what came of it.
import cli
import cores
import io
import system
import ./allowed
import ./alone
import ./batches
import ./bytecode { Program }
import ./combination
import ./demo
import ./diagrams { Budget, Store }
import ./goal { Style }
import ./parser
import ./pool { Pool }
import ./rollout
import ./roster { Roster }
import ./runner { Runner }
import ./samples { Sample }
import ./setup { Setup }
import ./source { Mistake, quoted }
import ./verdict { Verdict }

// Runs a bytecode program under every combination of its feature flags at once.
data Options {
  program: cli.File?,  // the bytecode
  samples: cli.File?,  // values for its inputs, if it has any
  demo: Bool,  // run the built-in enrollment example in place of PROGRAM
  budget: Budget = 10_000_000,  // how many nodes the diagrams may have
  stats: Bool,  // also say how much work each sample took
  alone: Text?,  // run just the combination with these flags on, as in a,b or - for none
  max_jumps: Size = 100_000,  // how many backward jumps one run may take
  rollout: cli.File?,  // what may ship and what mustn't happen, for a verdict
  brief: Bool,  // with --rollout, leave out the samples that can't end badly
}
  where not brief or rollout is not none, "--brief needs --rollout",
    demo != (program is not none), "give either PROGRAM or --demo",
    alone is none or rollout is none, "--alone can't be used with --rollout"

Options is cli.Cli {
  program as "PROGRAM", samples as "SAMPLES", alone as "--alone FLAGS", rollout as "--rollout FILE"
}

// A reason why nothing can be run.
type Refusal { message: Text }

type Job { program: Program, samples: Roster }

fn load(options: Options) -> Job {
  program_file = options.program else {
    (program, people) = demo.load()
    return Job { program, samples: Roster.of(people, program.input_count) }
  }

  program = parse_file(program_file, text => parser.parse(text))
  if options.samples is some(file) {
    return Job { program, samples: parse_file(file, text => roster.parse(text, program.inputs())) }
  }

  if program.input_count > 0 {
    fail Refusal { message: "the program has inputs, so it needs a file of samples" }
  }

  Job { program, samples: Roster.of([Sample { name: "main", inputs: [] }], 0) }
}

fn parse_file<T: Owned>(file: cli.File, parse: fn(Str) -> T fails Mistake) -> T {
  text = io.read_text(file.path()) catch e { fail Refusal { message: e.unquoted() } }
  {
    source.refuse_stray_cr(text)
    parse(text)
  } catch e {
    fail Refusal { message: "{file}:{e.line}: {e.message}" }
  }
}

fn run_alone(job: Job, flag_list: Str, max_jumps: Size) {
  flags = combination.parse(flag_list, job.program.flags) catch e {
    fail Refusal { message: "the program has no flag {quoted(e.name)}" }
  }

  var inputs = List<Int>()
  for index in 0..job.samples.count() {
    name = job.samples.read(index, edit inputs)
    outcome = alone.run(job.program, inputs, flags, max_jumps)
    Console.print("{name}: {outcome.describe(job.program)}")
  }
}

// Returns false if any sample ran out of budget.
fn run_together(job: Job, options: Options) -> Bool {
  setup = Setup.new(job.program, options.max_jumps)
  batches.report_all(
    setup,
    Style { listing: :plain, has_stats: options.stats },
    job.samples,
    options.budget,
    core_count(options),
    text => Stdout.write(text),
  ).is_complete
}

fn check_rollout(job: Job, file: cli.File, options: Options) -> Verdict {
  wishes = parse_file(file, text => rollout.parse(text, job.program))
  setup = Setup.new(job.program, options.max_jumps).under(wishes, options.budget) catch _ {
    Stdout.write(verdict.unknown_line)
    return :unknown
  }

  if setup.total.is_zero() {
    fail Refusal { message: "{file}: the rules allow no combination" }
  }

  style = Style { listing: if options.brief { :brief } else { :whole }, has_stats: options.stats }
  verdict.check(
    setup,
    style,
    job.samples,
    options.budget,
    core_count(options),
    text => Stdout.write(text),
  )
}

// What a sample took depends on its budget, so --stats gives each the whole of it.
fn core_count(options: Options) -> Size {
  if options.stats { 1 } else { cores.count() }
}

fn run(options: Options) -> u8 {
  // Diagrams are only made by runners, and to count what the rules allow. Each is given the
  // user's budget.
  claim before allowed.count(_, _, budget) { budget == options.budget }
  claim before Runner.new(_, budget, _) { budget == options.budget }
  claim never uses Store.new except [Runner.run, allowed.count]
  claim never uses Pool.new except [Runner.run]

  job = load(options)
  if options.alone is some(flag_list) {
    if options.stats { Log.line("allflags: --stats has no effect with --alone") }
    run_alone(job, flag_list, options.max_jumps)
    return 0
  }

  if options.rollout is some(file) { return check_rollout(job, file, options).exit_code }
  if run_together(job, options) { 0 } else { 1 }
}

// cli's own `reject_repeats` lets an option with no value through, so this looks at the words. A
// value that starts with two dashes is always joined to its option, so it's never taken for one.
fn read_options() -> Options {
  var given = Set<Text>()
  for word in Env.args() {
    if word == "--" { break }
    if not word.starts_with("--") { continue }
    (option, _) = word.cut('=')
    if given.has(option) {
      fail cli.invalid("allflags", "{system.unquoted_line(option)} was given twice")
    }

    given.add(option)
  }

  cli.read<Options>("allflags")
}

fn main() -> u8 {
  // It only exits with a verdict if all that it printed was then written out.
  claim if result is 0 | 1 | 3 {
    (after Console.print(_) returned _ { Stdout.flush returned :done })
      and after Stdout.write(_) returned _ { Stdout.flush returned :done }
  }

  options = read_options() catch e { return cli.report(e) }
  code = run(options) catch refusal {
    return io.report(2, "allflags: {system.unquoted_line(refusal.message)}")
  }

  // Left to itself, the runtime would only give 101 in place of 0.
  match Stdout.flush() {
    :done => code
    :failed(:closed) => 141
    :failed(_) => io.report(101, "allflags: couldn't write the whole report")
  }
}
