// Makes a batch of the fast simulation's runs, and shares the work among the computer's cores.
//
// A seed gives the same requests at every rate, apart from their pace. So a few runs travel in a
// *convoy*, which draws the requests a chunk at a time, and drops a chunk when they've all had it.
// A job takes one run through one chunk, so the cores stay busy however the runs' lengths differ.
import cores
import parallel
import ../kernel { Policy }
import ../report { Summary }
import ../service { Count, Service }
import ../simulation { Arrival, TooLong }
import ../traffic { Draw, Rate, Source }
import ./machine { OutOfRange }
import ./queues { Queues }
import ./run { Run, fast_policies }

// One scheduler at one rate.
pub data Trial { policy: Policy, rate: Rate }

// More runs in a convoy would share more of the drawing, but hold more backlogs at once.
const convoy_size = 5

// The most chunks that a convoy holds.
const window = 4

// What every job needs to know.
type Batch { service: read Service, requests: Count, chunk_size: Count }

// A run's `id` is its position among the trials. It has no machine until it gets its first chunk.
type Member { id: Size, trial: Trial, chunks_had: Size = 0, run: Run? = none }

// A job takes its source or its member away from the convoy, and gives it back when it's done.
type Convoy {
  source: Source?,
  members: List<Member>,
  progress: Map<Size, Size>,  // By id, how many chunks each run has had, until it's over.
  chunks: Deque<Frozen<List<Draw>>> = Deque(),
  chunks_dropped: Size = 0,
}

type Agenda {
  convoys: List<Convoy>,
  chunk_count: Size,
  summaries: List<Summary?>,  // By id. One stays none if its run is beyond the fast simulation.

  // The queues of runs that are over. If they were freed, the runtime would clear all of their
  // memory for the next run, though it may need little of it.
  spares: List<Queues> = [],
}

type Job { convoy: Size, work: Work }
type Work = draw(Source) | advance(Member, Frozen<List<Draw>>, spare: Queues?)

type Done { convoy: Size, result: Result }
type Result = drawn(Source, List<Draw>) | advanced(Member) | over(id: Size, (Summary, Queues)?)

// Returns each trial's summary, or none for one that's beyond the fast simulation.
pub fn summarize(
  service: Service,
  trials: [Trial],
  requests: Count,
  seed: Int,
  chunk_size: Count,
) -> List<Summary?> {
  batch = Batch { service, requests, chunk_size }
  finished = parallel.work_through(
    Agenda(batch, trials, seed),
    at_once: cores.count(),
    next: (edit agenda) => agenda.take_job(),
    run: (take job) => batch.perform(job),
    finish: (edit agenda, take done) => agenda.add(done),
  )

  take finished.summaries
}

// Round robin goes first, so that its long backlogs drain while there's other work to do.
fn Agenda.new(batch: Batch, trials: [Trial], seed: Int) -> Agenda {
  var convoys = List<Convoy>()
  for policy in fast_policies {
    var members = List<Member>()
    for id, trial in trials {
      if trial.policy == policy { members.push(Member { id, trial }) }
    }

    for group in members.chunks(convoy_size) {
      convoys.push(Convoy {
        source: Source(batch.service, batch.requests, seed),
        members: group,
        progress: Map.of(group, member => (member.id, 0)),
      })
    }
  }

  Agenda { convoys, chunk_count: batch.chunk_count(), summaries: List.filled(trials.size, none) }
}

// A convoy only gets the cores that those before it can't use. Its hindmost run goes first.
fn Agenda.take_job(edit self) -> Job? {
  for id, edit convoy in @convoys {
    drawn = convoy.chunks_dropped + convoy.chunks.size
    needs_chunk = convoy.chunks.size < window and drawn < @chunk_count
    if needs_chunk and not convoy.progress.is_empty() and convoy.source.take() is some(source) {
      return Job { convoy: id, work: :draw(source) }
    }

    last = convoy.members.find_min_by(member => member.chunks_had) else continue
    chunk = convoy.chunks.get(convoy.members[last].chunks_had - convoy.chunks_dropped) else continue
    member = convoy.members.swap_remove(last)
    spare = if member.run is none { @spares.pop() } else { none }
    return Job { convoy: id, work: :advance(member, chunk, spare) }
  }

  none
}

fn Agenda.add(edit self, take done: Done) {
  edit convoy = @convoys[done.convoy]
  match take done.result {
    :drawn(source, chunk) => {
      convoy.source = source
      convoy.chunks.push_back(Frozen.of(chunk))
    }
    :advanced(member) => {
      convoy.progress[member.id] = member.chunks_had
      convoy.members.push(member)
    }
    :over(id, ending) => {
      _ = convoy.progress.swap_remove(id)
      if take ending is some((summary, queues)) {
        @summaries[id] = summary
        @spares.push(queues)
      }
    }
  }

  while convoy.progress.all((_, had) => had > convoy.chunks_dropped)
      and convoy.chunks.pop_front() is not none {
    convoy.chunks_dropped += 1
  }
}

fn Batch.chunk_count(self) -> Size { @requests.ceil_div(@chunk_size) }

fn Batch.perform(self, take job: Job) -> Done {
  result: Result = match take job.work {
    :draw(source) => {
      var rest = source
      chunk = rest.draw(@chunk_size)
      :drawn(rest, chunk)
    }
    :advance(member, chunk, spare) => @advance(member, chunk.value, spare)
  }

  Done { convoy: job.convoy, result }
}

// Takes a run through its next chunk, and after the last one, to its end.
fn Batch.advance(self, take member: Member, chunk: [Draw], take spare: Queues?) -> Result {
  var run = member.run.take()
    else Run.of(@service, member.trial.policy, @requests, spare)
    else return :over(member.id, none)
  admit(edit run, chunk, member.trial.rate) catch _ { return :over(member.id, none) }
  member.chunks_had += 1
  if member.chunks_had < @chunk_count() { return :advanced(Member { ..take member, run }) }
  (outcome, queues) = run.finish(@service)
  summary = report.summarize(member.trial.policy, member.trial.rate, @service.cores, outcome)
  :over(member.id, (summary, queues))
}

// It works in small pieces, which stay in the processor's cache.
fn admit(edit run: Run, chunk: [Draw], rate: Rate) fails OutOfRange | TooLong {
  var arrivals = List<Arrival>()
  for draws in chunk.chunks(256) {
    arrivals.clear()
    for draw in draws { arrivals.push(draw.arrival(rate)) }
    run.admit(arrivals)
  }
}
