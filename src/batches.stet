// Reports all of the samples in order, with batches of them running on several cores.
//
// The cores divide the budget between them, so that the diagrams never hold more in all. A sample
// that outgrows its core's share is run again by itself, with the whole of it.
import cores
import ./diagrams { Budget }
import ./findings { Findings }
import ./reporter { Reporter }
import ./roster { Roster }
import ./setup { Setup }
import ./suspects { Suspects }

// A batch should make about this much text, and is cut short if it makes far more.
const batch_bytes = 1 << 16
const max_batch_bytes = 1 << 23

pub data Summary {
  is_complete: Bool = true,       // No sample outgrew the budget.
  suspects: List<Suspects> = [],  // By sample, if there's a rollout.
}

pub fn report_all(
  setup: Setup,
  samples: Roster,
  budget: Budget,
  core_count: Size,
  write: concurrent fn(Str),
) -> Summary {
  claim before Reporter.new(given, _) { given == budget }

  var next: Size = 0, summary = Summary {}, one_core_samples = 1
  while next < samples.count() {
    var end = samples.count()

    // Starting the cores takes longer than a few small samples do.
    if 1 < core_count <= end - next {
      Progress { reached: stopped_at, suspects } =
        report_side_by_side(setup, samples, next, budget, core_count, write)
      summary.suspects.extend(suspects)

      // If hardly any fit in a share, then trying is wasted work, so it's done less and less often.
      one_core_samples = if stopped_at - next < core_count { 2 * one_core_samples } else { 1 }
      (next, end) = (stopped_at, min(stopped_at + one_core_samples, end))
    }

    report_on_one_core(setup, samples, next, end, budget, edit summary, write)
    next = end
  }

  summary
}

fn report_on_one_core(
  setup: Setup,
  samples: Roster,
  start: Size,
  end: Size,
  budget: Budget,
  edit summary: Summary,
  write: fn(Str),
) {
  var reporter = Reporter.new(budget), out = Findings {}, inputs = List<Int>()
  for index in start..end {
    added = add_sample(edit reporter, setup, samples, index, edit inputs, edit out)
    if not added.is_finished { summary.is_complete = false }

    // The next sample may be slow, and this one's report shouldn't wait for it.
    write(out.text)
    out.text.clear()
  }

  summary.suspects.append(take out.suspects)
}

// `bytes` measures the work, so it's the size of the report even if that was left out.
type Added { is_finished: Bool, bytes: Size }

// `inputs` is only passed in so that its memory is reused.
fn add_sample(
  edit reporter: Reporter,
  setup: Setup,
  samples: Roster,
  index: Size,
  edit inputs: List<Int>,
  edit out: Findings,
) -> Added {
  start = out.mark()
  out.text.add(samples.read(index, edit inputs))
  is_finished = reporter.add_report(setup, inputs, edit out)
  bytes = out.text.size - start.text_size
  setup.listing.end_report(edit out, start, is_last_sample: index + 1 == samples.count())
  Added { is_finished, bytes }
}

type Batch { start: Size, end: Size }

// The findings are those of the batch's samples up to `reached`, and `bytes` is the sum of theirs.
type Reports { batch: Batch, reached: Size, findings: Findings, bytes: Size }

// Hands out batches, and keeps the reporters that aren't in use.
type Dispatcher {
  next: Size,
  end: Size,
  core_count: Size,
  batch_size: Size = 1,
  idle: List<Box<Reporter>> = [],
}

locked port Dispatch = Dispatcher { next_batch, borrow_reporter, finish_batch }

fn Dispatcher.next_batch(edit self) -> Batch? {
  if @next >= @end { return none }

  // Batches get smaller toward the end, so that the cores finish together.
  start = @next
  @next += min(@batch_size, (@end - start).ceil_div(2 * @core_count))
  Batch { start, end: @next }
}

fn Dispatcher.borrow_reporter(edit self) -> Box<Reporter>? { @idle.pop() }

fn Dispatcher.finish_batch(
  edit self,
  take reporter: Box<Reporter>,
  batch: Batch,
  reached: Size,
  bytes: Size,
) {
  @idle.push(reporter)
  if reached < batch.end {
    @end = min(@end, reached)
  } else {
    size = batch.end - batch.start
    @batch_size = min(2 * @batch_size, batch_bytes * size / bytes + 1)
  }
}

// `reached` is the first sample that hasn't been reported.
type Progress { reached: Size, suspects: List<Suspects> = [] }

fn report_side_by_side(
  setup: Setup,
  samples: Roster,
  start: Size,
  budget: Budget,
  core_count: Size,
  write: concurrent fn(Str),
) -> Progress {
  claim before Reporter.new(_, sharers) { sharers == core_count }

  with Dispatch = Dispatcher { next: start, end: samples.count(), core_count } {
    (reported, _) = cores.fold_stream(
      0,
      (edit _) => Dispatch.next_batch(),
      :in_order,
      Progress { reached: start },
      (take batch) => {
        var reporter = Dispatch.borrow_reporter() else Box.of(Reporter.new(budget, core_count))
        reports = report_batch(setup, samples, batch, edit reporter.value)
        Dispatch.finish_batch(reporter, batch, reports.reached, reports.bytes)
        reports
      },
      (edit reported, take reports) => {
        // Once a batch has been cut short, those after it are dropped.
        if reports.batch.start != reported.reached { return }
        write(reports.findings.text)
        reported.reached = reports.reached
        reported.suspects.append(take reports.findings.suspects)
      },
    )

    reported
  }
}

fn report_batch(setup: Setup, samples: Roster, batch: Batch, edit reporter: Reporter) -> Reports {
  var findings = Findings {}, inputs = List<Int>(), reached = batch.start, bytes: Size = 0
  findings.text.reserve(batch_bytes + batch_bytes / 4)
  while reached < batch.end and findings.text.size < max_batch_bytes {
    start = findings.mark()
    added = add_sample(edit reporter, setup, samples, reached, edit inputs, edit findings)
    if not added.is_finished {
      findings.truncate(start)
      break
    }

    bytes += added.bytes
    reached += 1
  }

  Reports { batch, reached, findings, bytes }
}
