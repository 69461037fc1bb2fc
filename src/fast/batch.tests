import random
import ../samples { random_rates, random_service }
import ../study { plain_compare }

// A test has one thread, so this plays the part of several.
test "jobs may overlap, and finish in any order" (seed: Int) {
  var rng = random.new(seed)
  service = random_service(edit rng)
  rates = random_rates(edit rng, service)
  batch = Batch { service, requests: rng.between(1, 40), chunk_size: rng.between(1, 6) }
  trials = rates.flat_map(rate => fast_policies.map(policy => Trial { policy, rate }))
  var agenda = Agenda(batch, trials, seed), jobs = List<Job>()
  at_once = rng.between(1, 16)
  loop {
    while jobs.size < at_once and agenda.take_job() is some(job) { jobs.push(job) }
    if jobs.is_empty() { break }
    agenda.add(batch.perform(jobs.swap_remove(rng.below(jobs.size))))
    expect agenda.convoys.all(convoy => convoy.chunks.size <= window)
  }

  expect agenda.summaries.filter_map(summary => summary)
    == plain_compare(service, rates, batch.requests, seed)
  expect agenda.convoys.all(convoy => convoy.chunks.is_empty())
}
