// Lays out the table's rows, and gets each one's figures from the fast simulation or the plain one.
import ./fast/batch { Trial }
import ./gather_time { GatherTime }
import ./kernel { Policy }
import ./report { Summary }
import ./service { Count, Service }
import ./simulation { TooLong }
import ./traffic { Rate }

// Returns a summary for each row of the table.
pub fn compare(
  service: Service,
  rates: [Rate],
  requests: Count,
  seed: Int,
  gather_times: [GatherTime] = [],
  chunk_size: Count = 16_384,
) -> List<Summary> {
  // The fast simulation, however it's driven here, changes no figure and refuses no more runs.
  spec plain = plain_compare(service, rates, requests, seed, gather_times)
  tested claim if succeeds { plain succeeds and result == plain } else { plain fails TooLong {} }

  rows = lay_out(rates, gather_times)
  fast = batch.summarize(service, rows, requests, seed, chunk_size)
  List.filled_by(rows.size, at => {
    fast[at] else plain_summary(service, rows[at].policy, rows[at].rate, requests, seed)
  })
}

// Each rate has a row for round robin, one for the cohort scheduler, and one for each gather time.
fn lay_out(rates: [Rate], gather_times: [GatherTime]) -> List<Trial> {
  var rows = List<Trial>()
  for rate in rates {
    rows.push(Trial { policy: :round_robin, rate })
    rows.push(Trial { policy: :cohort, rate })
    for time in gather_times { rows.push(Trial { policy: :gather(time), rate }) }
  }

  rows
}

// What `compare` is checked against. It lays out its own rows, so that a slip there would show.
pub fn plain_compare(
  service: Service,
  rates: [Rate],
  requests: Count,
  seed: Int,
  gather_times: [GatherTime] = [],
) -> List<Summary> {
  policies = [Policy.round_robin, :cohort] + gather_times.map(time => Policy.gather(time))
  rates.flat_map(
    rate => policies.map(policy => plain_summary(service, policy, rate, requests, seed))
  )
}

// This needs memory for every request, so only one runs at a time.
fn plain_summary(
  service: Service,
  policy: Policy,
  rate: Rate,
  requests: Count,
  seed: Int,
) -> Summary {
  arrivals = traffic.generate(service, rate, requests, seed)
  outcome = simulation.run(service, policy, arrivals, (_, _) => {})
  report.summarize(policy, rate, service.cores, outcome)
}
