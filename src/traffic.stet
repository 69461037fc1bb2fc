// Makes up the requests that a service receives.
import random
import ./service { Count, Service }
import ./simulation { Arrival, TooLong }

// Requests a second.
pub type Rate = F64 where it > 0.0 and it.is_finite(), "must be a number above 0"

// Returns requests that arrive independently of each other, so the gaps between them are
// exponential. A seed gives the same paths at every rate, and only the gaps are scaled.
pub fn generate(service: Service, rate: Rate, count: Count, seed: Int) -> List<Arrival> {
  weights = service.paths.map(path => F64(path.weight))
  var rng = random.new(seed), mean_gaps = 0.0
  List.filled_by(count, _ => {
    mean_gaps -= (1.0 - rng.float()).ln()
    Arrival {
      time: (mean_gaps * 1e9 / rate).to_int() else fail TooLong {},
      path: rng.weighted(weights) else panic("a service has a path, and weights are positive"),
    }
  })
}
