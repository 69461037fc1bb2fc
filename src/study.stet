// Runs the schedulers at each of several rates. Those that the fast simulation has are run on all
// of the computer's cores.
//
// A seed gives the same requests at every rate, apart from their pace. So a few runs travel in a
// *convoy*, which draws the requests a chunk at a time, and drops a chunk when they've all had it.
// A job takes one run through one chunk, so the cores stay busy however the runs' lengths differ.
import cores
import parallel
import ./fast/machine { OutOfRange }
import ./fast/queues { Queues }
import ./fast/run { Run }
import ./gather_time { GatherTime }
import ./kernel { Policy, usual_policies }
import ./report { Summary }
import ./service { Count, Service }
import ./simulation { Arrival, TooLong }
import ./traffic { Draw, Rate, Source }

// More runs in a convoy would share more of the drawing, but hold more backlogs at once.
const convoy_size = 5

// The most chunks that a convoy holds.
const window = 4

// What every job needs to know.
type Study { service: read Service, requests: Count, chunk_size: Count }

// A run's `row` is its place in the table, not counting the rows that gather. It has no machine
// until it gets its first chunk.
type Member { row: Size, policy: Policy, rate: Rate, chunks_had: Size = 0, run: Run? = none }

// A job takes its source or its member away from the convoy, and gives it back when it's done.
type Convoy {
  source: Source?,
  members: List<Member>,
  progress: Map<Size, Size>,  // By row, how many chunks each run has had, until it's over.
  chunks: Deque<Frozen<List<Draw>>> = Deque(),
  chunks_dropped: Size = 0,
}

type Agenda {
  convoys: List<Convoy>,
  chunk_count: Size,
  rows: List<Summary?>,  // One stays none if its run was beyond the fast simulation.

  // The queues of runs that are over. If they were freed, the runtime would clear all of their
  // memory for the next run, though it may need little of it.
  spares: List<Queues> = [],
}

type Job { convoy: Size, work: Work }
type Work = draw(Source) | advance(Member, Frozen<List<Draw>>, spare: Queues?)

type Done { convoy: Size, result: Result }
type Result = drawn(Source, List<Draw>) | advanced(Member) | over(row: Size, (Summary, Queues)?)

// Returns a summary for each rate, and within that, for each usual scheduler and gather time.
pub fn compare(
  service: Service,
  rates: [Rate],
  requests: Count,
  seed: Int,
  gather_times: [GatherTime] = [],
  chunk_size: Count = 16_384,
) -> List<Summary> {
  // The fast simulation, however it's driven here, changes no figure and refuses no more runs.
  spec plain = plain_compare(service, rates, requests, seed, gather_times)
  tested claim if succeeds { plain succeeds and result == plain } else { plain fails TooLong {} }

  study = Study { service, requests, chunk_size }
  finished = parallel.work_through(
    Agenda(study, rates, seed),
    at_once: cores.count(),
    next: (edit agenda) => agenda.take_job(),
    run: (take job) => study.perform(job),
    finish: (edit agenda, take done) => agenda.add(done),
  )

  var summaries = List<Summary>()
  for at, rate in rates {
    for place, policy in usual_policies {
      row = finished.rows[at * usual_policies.size + place]
      summaries.push(row else plain_summary(service, policy, rate, requests, seed))
    }

    for time in gather_times {
      summaries.push(plain_summary(service, :gather(time), rate, requests, seed))
    }
  }

  summaries
}

fn plain_compare(
  service: Service,
  rates: [Rate],
  requests: Count,
  seed: Int,
  gather_times: [GatherTime] = [],
) -> List<Summary> {
  policies = usual_policies[..] + gather_times.map(time => Policy.gather(time))
  rates.flat_map(
    rate => policies.map(policy => plain_summary(service, policy, rate, requests, seed))
  )
}

// This needs memory for every request, so only one runs at a time.
fn plain_summary(
  service: Service,
  policy: Policy,
  rate: Rate,
  requests: Count,
  seed: Int,
) -> Summary {
  arrivals = traffic.generate(service, rate, requests, seed)
  outcome = simulation.run(service, policy, arrivals, (_, _) => {})
  report.summarize(policy, rate, service.cores, outcome)
}

// Round robin goes first, so that its long backlogs drain while there's other work to do.
fn Agenda.new(study: Study, rates: [Rate], seed: Int) -> Agenda {
  var convoys = List<Convoy>()
  for place, policy in usual_policies {
    members = List.filled_by(rates.size, at => Member {
      row: at * usual_policies.size + place,
      policy,
      rate: rates[at],
    })

    for group in members.chunks(convoy_size) {
      convoys.push(Convoy {
        source: Source(study.service, study.requests, seed),
        members: group,
        progress: Map.of(group, member => (member.row, 0)),
      })
    }
  }

  Agenda {
    convoys,
    chunk_count: study.chunk_count(),
    rows: List.filled(rates.size * usual_policies.size, none),
  }
}

// A convoy only gets the cores that those before it can't use. Its hindmost run goes first.
fn Agenda.take_job(edit self) -> Job? {
  for id, edit convoy in @convoys {
    drawn = convoy.chunks_dropped + convoy.chunks.size
    needs_chunk = convoy.chunks.size < window and drawn < @chunk_count
    if needs_chunk and not convoy.progress.is_empty() and convoy.source.take() is some(source) {
      return Job { convoy: id, work: :draw(source) }
    }

    last = convoy.members.find_min_by(member => member.chunks_had) else continue
    chunk = convoy.chunks.get(convoy.members[last].chunks_had - convoy.chunks_dropped) else continue
    member = convoy.members.swap_remove(last)
    spare = if member.run is none { @spares.pop() } else { none }
    return Job { convoy: id, work: :advance(member, chunk, spare) }
  }

  none
}

fn Agenda.add(edit self, take done: Done) {
  edit convoy = @convoys[done.convoy]
  match take done.result {
    :drawn(source, chunk) => {
      convoy.source = source
      convoy.chunks.push_back(Frozen.of(chunk))
    }
    :advanced(member) => {
      convoy.progress[member.row] = member.chunks_had
      convoy.members.push(member)
    }
    :over(row, ending) => {
      _ = convoy.progress.swap_remove(row)
      if take ending is some((summary, queues)) {
        @rows[row] = summary
        @spares.push(queues)
      }
    }
  }

  while convoy.progress.all((_, had) => had > convoy.chunks_dropped)
      and convoy.chunks.pop_front() is not none {
    convoy.chunks_dropped += 1
  }
}

fn Study.chunk_count(self) -> Size { @requests.ceil_div(@chunk_size) }

fn Study.perform(self, take job: Job) -> Done {
  result: Result = match take job.work {
    :draw(source) => {
      var rest = source
      chunk = rest.draw(@chunk_size)
      :drawn(rest, chunk)
    }
    :advance(member, chunk, spare) => @advance(member, chunk.value, spare)
  }

  Done { convoy: job.convoy, result }
}

// Takes a run through its next chunk, and after the last one, to its end.
fn Study.advance(self, take member: Member, chunk: [Draw], take spare: Queues?) -> Result {
  var run = member.run.take()
    else Run.of(@service, member.policy, @requests, spare)
    else return :over(member.row, none)
  admit(edit run, chunk, member.rate) catch _ { return :over(member.row, none) }
  member.chunks_had += 1
  if member.chunks_had < @chunk_count() { return :advanced(Member { ..take member, run }) }
  (outcome, queues) = run.finish(@service)
  :over(member.row, (report.summarize(member.policy, member.rate, @service.cores, outcome), queues))
}

// It works in small pieces, which stay in the processor's cache.
fn admit(edit run: Run, chunk: [Draw], rate: Rate) fails OutOfRange | TooLong {
  var arrivals = List<Arrival>()
  for draws in chunk.chunks(256) {
    arrivals.clear()
    for draw in draws { arrivals.push(draw.arrival(rate)) }
    run.admit(arrivals)
  }
}
