// The command line: reads the files, runs each sample, and prints what came of it.
import cli
import io
import system
import ./alone
import ./bytecode { Program }
import ./combination
import ./parser
import ./samples { Sample }
import ./source { Mistake, quoted }

// Runs a bytecode program under a combination of its feature flags.
data Options {
  program: cli.File,          // the bytecode
  samples: cli.File?,         // values for its inputs, if it has any
  alone: Text,                // run with just these flags on, as in a,b or - for none
  max_jumps: Size = 100_000,  // how many backward jumps one run may take
}

Options is cli.Cli {
  program as "PROGRAM", samples as "SAMPLES", alone as "--alone FLAGS"
}

// A reason why nothing can be run.
type Refusal { message: Text }

type Job { program: Program, samples: List<Sample> }

fn load(options: Options) -> Job {
  program = parse_file(options.program, text => parser.parse(text))
  if options.samples is some(file) {
    return Job { program, samples: parse_file(file, text => samples.parse(text, program.inputs())) }
  }

  if program.input_count > 0 {
    fail Refusal { message: "the program has inputs, so it needs a file of samples" }
  }

  Job { program, samples: [Sample { name: "main", inputs: [] }] }
}

fn parse_file<T: Owned>(file: cli.File, parse: fn(Str) -> T fails Mistake) -> T {
  text = io.read_text(file.path()) catch e { fail Refusal { message: e.unquoted() } }
  parse(text) catch e { fail Refusal { message: "{file}:{e.line}: {e.message}" } }
}

fn run_alone(job: Job, flag_list: Str, max_jumps: Size) {
  flags = combination.parse(flag_list, job.program.flags) catch e {
    fail Refusal { message: "the program has no flag {quoted(e.name)}" }
  }

  for sample in job.samples {
    outcome = alone.run(job.program, sample.inputs, flags, max_jumps)
    Console.print("{sample.name}: {outcome.describe(job.program)}")
  }
}

fn run(options: Options) -> u8 {
  run_alone(load(options), options.alone, options.max_jumps)
  0
}

fn main() -> u8 {
  options = cli.read<Options>("allflags") catch e { return cli.report(e) }
  run(options) catch refusal {
    io.report(2, "allflags: {system.unquoted_line(refusal.message)}")
  }
}
