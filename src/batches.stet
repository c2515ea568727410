// Reports or searches all of the samples in order, with batches of them running on several cores.
//
// The cores divide the budget between them, so that the diagrams never hold more in all. A sample
// that outgrows its core's share is run again by itself, with the whole of it.
import cores
import ./diagrams { Budget }
import ./findings { Findings }
import ./goal { Goal, Style }
import ./roster { Roster }
import ./runner { Runner }
import ./setup { Setup }
import ./suspects { Search, Suspects }

// A batch should make about this much text, and is cut short if it makes far more.
const batch_bytes = 1 << 16
const max_batch_bytes = 1 << 23

// A search makes no text, so each of its samples counts as this much.
const search_bytes = 10

pub data Summary {
  is_complete: Bool = true,       // No sample outgrew the budget.
  suspects: List<Suspects> = [],  // By sample, if a verdict will follow.
}

pub fn report_all(
  setup: Setup,
  style: Style,
  samples: Roster,
  budget: Budget,
  core_count: Size,
  write: concurrent fn(Str),
) -> Summary {
  claim before Runner.new(_, given, _) { given == budget }

  work = Work { setup, goal: :report(style), samples, budget, core_count }
  work.fold(Summary {}, (edit summary, edit findings, is_finished) => {
    write(findings.text)
    findings.move_suspects_to(edit summary.suspects)
    if not is_finished { summary.is_complete = false }
  })
}

// Returns each sample's answer, which says itself whether it outgrew the budget.
pub fn search_all(
  setup: Setup,
  search: Search,
  samples: Roster,
  budget: Budget,
  core_count: Size,
) -> List<Suspects> {
  claim before Runner.new(_, given, _) { given == budget }

  work = Work { setup, goal: :search(search), samples, budget, core_count }
  work.fold(List<Suspects>(), (edit all, edit findings, _) => findings.move_suspects_to(edit all))
}

type Work { setup: read Setup, goal: Goal, samples: read Roster, budget: Budget, core_count: Size }

// Passes all the findings to `receive` in order, a few samples' at a time, and says whether those
// samples were finished.
fn Work.fold<T: Owned>(
  self,
  take total: T,
  receive: concurrent fn(edit T, edit Findings, Bool),
) -> T {
  var progress = Progress { reached: 0, total }, one_core_samples = 1
  while progress.reached < @samples.count() {
    start = progress.reached
    var end = @samples.count()

    // Starting the cores takes longer than a few small samples do.
    if 1 < @core_count <= end - start {
      progress = @run_side_by_side(progress, receive)

      // If hardly any fit in a share, then trying is wasted work, so it's done less and less often.
      fitted = progress.reached - start
      one_core_samples = if fitted < @core_count { 2 * one_core_samples } else { 1 }
      end = min(progress.reached + one_core_samples, end)
    }

    @run_on_one_core(edit progress, end, receive)
  }

  take progress.total
}

// `reached` is the first sample whose findings haven't been received into `total`.
type Progress<T> { reached: Size, total: T }

fn Work.run_on_one_core<T>(
  self,
  edit progress: Progress<T>,
  end: Size,
  receive: fn(edit T, edit Findings, Bool),
) {
  var runner = Runner.new(@goal, @budget), findings = Findings {}, inputs = List<Int>()
  while progress.reached < end {
    added = @add_sample(edit runner, progress.reached, edit inputs, edit findings)

    // The next sample may be slow, and this one's report shouldn't wait for it.
    receive(edit progress.total, edit findings, added.is_finished)
    findings.clear()
    progress.reached += 1
  }
}

// `bytes` measures the work, so it counts a report even if that was left out.
type Added { is_finished: Bool, bytes: Size }

// `inputs` is only passed in so that its memory is reused.
inline fn Work.add_sample(
  self,
  edit runner: Runner,
  index: Size,
  edit inputs: List<Int>,
  edit out: Findings,
) -> Added {
  name = @samples.read(index, edit inputs)
  match @goal {
    :report(style) => {
      start = out.mark()
      out.text.add(name)
      is_finished = runner.run(@setup, inputs, edit out)
      bytes = out.text.size - start.text_size
      style.listing.end_report(edit out, start, is_last_sample: index + 1 == @samples.count())
      Added { is_finished, bytes }
    }
    :search(_) => Added { is_finished: runner.run(@setup, inputs, edit out), bytes: search_bytes }
  }
}

type Batch { start: Size, end: Size }

// The findings are those of the batch's samples up to `reached`, and `bytes` is the sum of theirs.
type BatchResult { batch: Batch, reached: Size, findings: Findings, bytes: Size }

// Hands out batches, and keeps the runners that aren't in use.
type Dispatcher {
  next: Size,
  end: Size,
  core_count: Size,
  batch_size: Size = 1,
  idle: List<Box<Runner>> = [],
}

locked port Dispatch = Dispatcher { next_batch, borrow_runner, finish_batch }

fn Dispatcher.next_batch(edit self) -> Batch? {
  if @next >= @end { return none }

  // Batches get smaller toward the end, so that the cores finish together.
  start = @next
  @next += min(@batch_size, (@end - start).ceil_div(2 * @core_count))
  Batch { start, end: @next }
}

fn Dispatcher.borrow_runner(edit self) -> Box<Runner>? { @idle.pop() }

fn Dispatcher.finish_batch(
  edit self,
  take runner: Box<Runner>,
  batch: Batch,
  reached: Size,
  bytes: Size,
) {
  @idle.push(runner)
  if reached < batch.end {
    @end = min(@end, reached)
  } else {
    size = batch.end - batch.start
    @batch_size = min(2 * @batch_size, batch_bytes * size / bytes + 1)
  }
}

// Stops at the first sample that a batch doesn't finish.
fn Work.run_side_by_side<T: Owned>(
  self,
  take start: Progress<T>,
  receive: concurrent fn(edit T, edit Findings, Bool),
) -> Progress<T> {
  claim before Runner.new(_, _, sharers) { sharers == @core_count }

  dispatcher = Dispatcher { next: start.reached, end: @samples.count(), core_count: @core_count }
  with Dispatch = take dispatcher {
    (end, _) = cores.fold_stream(
      0,
      (edit _) => Dispatch.next_batch(),
      :in_order,
      start,
      (take batch) => {
        var runner = Dispatch.borrow_runner() else Box.of(Runner.new(@goal, @budget, @core_count))
        done = @run_batch(batch, edit runner.value)
        Dispatch.finish_batch(runner, batch, done.reached, done.bytes)
        done
      },
      (edit progress, take done) => {
        // Once a batch has been cut short, those after it are dropped.
        if done.batch.start != progress.reached { return }
        receive(edit progress.total, edit done.findings, true)
        progress.reached = done.reached
      },
    )

    end
  }
}

fn Work.run_batch(self, batch: Batch, edit runner: Runner) -> BatchResult {
  var findings = Findings {}, inputs = List<Int>(), reached = batch.start, bytes: Size = 0
  findings.text.reserve(batch_bytes + batch_bytes / 4)
  while reached < batch.end and findings.text.size < max_batch_bytes {
    start = findings.mark()
    added = @add_sample(edit runner, reached, edit inputs, edit findings)
    if not added.is_finished {
      findings.truncate(start)
      break
    }

    bytes += added.bytes
    reached += 1
  }

  BatchResult { batch, reached, findings, bytes }
}
