import random
import ./samples { four_stages, random_service }
import ./simulation { TooLong }

fn plain_compare(service: Service, rates: [Rate], requests: Count, seed: Int) -> List<Summary> {
  rates.flat_map(
    rate => Policy.all.map(policy => plain_summary(service, policy, rate, requests, seed))
  )
}

fn random_rates(edit rng: random.Rng, service: Service) -> List<Rate> {
  List.filled_by(rng.between(1, 12), _ => Rate((0.1 + 2.0 * rng.float()) * service.ideal_rate()))
}

test "a study has the plain simulation's figures, however it's cut into chunks" (seed: Int) {
  var rng = random.new(seed)
  service = random_service(edit rng)
  (rates, requests) = (random_rates(edit rng, service), rng.between(1, 60))
  expect compare(service, rates, requests, seed, chunk_size: rng.between(1, 20))
    == plain_compare(service, rates, requests, seed)
}

// A test has one thread, so this plays the part of several.
test "jobs may overlap, and finish in any order" (seed: Int) {
  var rng = random.new(seed)
  service = random_service(edit rng)
  rates = random_rates(edit rng, service)
  study = Study { service, requests: rng.between(1, 40), chunk_size: rng.between(1, 6) }
  var agenda = Agenda(study, rates, seed), jobs = List<Job>()
  at_once = rng.between(1, 16)
  loop {
    while jobs.size < at_once and agenda.take_job() is some(job) { jobs.push(job) }
    if jobs.is_empty() { break }
    agenda.add(study.perform(jobs.swap_remove(rng.below(jobs.size))))
    expect agenda.convoys.all(convoy => convoy.chunks.size <= window)
  }

  expect agenda.rows.filter_map(row => row) == plain_compare(service, rates, study.requests, seed)
  expect agenda.convoys.all(convoy => convoy.chunks.is_empty())
}

test "a run that's beyond the fast simulation, from the start or partway, still gets its figures" {
  rates: List<Rate> = [1e7, 1e-4, 2e7]
  service = four_stages(each(2, 300))
  expect compare(service, rates, 100, 1, chunk_size: 7) == plain_compare(service, rates, 100, 1)
}

test "one run that's too long for the clock fails the study" {
  expect compare(four_stages(2), [1e7, 1e-20], 10, 1) fails TooLong {}
}
