// Makes up the requests that a service receives.
import random
import ./service { Count, PathId, Service }
import ./simulation { Arrival, TooLong }

// Requests a second.
pub type Rate = F64 where it > 0.0 and it.is_finite(), "must be a number above 0"

// A request at no particular rate. It arrives after this many of the mean gap between requests.
pub data Draw { mean_gaps: F64, path: PathId }

pub inline fn Draw.arrival(self, rate: Rate) -> Arrival {
  Arrival { time: (@mean_gaps * 1e9 / rate).to_int() else fail TooLong {}, path: @path }
}

// Requests that arrive independently of each other, so the gaps between them are exponential.
pub type Source { weights: List<F64>, rng: random.Rng, left: Size, mean_gaps: F64 = 0.0 }

pub fn Source.new(service: Service, count: Count, seed: Int) -> Source {
  Source {
    weights: service.paths.map(path => F64(path.weight)),
    rng: random.new(seed),
    left: count,
  }
}

// Returns the next requests, up to this many.
pub fn Source.draw(edit self, most: Count) -> List<Draw> {
  List.filled_by(min(most, @left), _ => @next())
}

inline fn Source.next(edit self) -> Draw {
  @left -= 1
  @mean_gaps -= (1.0 - @rng.float()).ln()
  path = @rng.weighted(@weights) else panic("a service has a path, and weights are positive")
  Draw { mean_gaps: @mean_gaps, path }
}

// A seed gives the same paths at every rate, and only the gaps are scaled.
pub fn generate(service: Service, rate: Rate, count: Count, seed: Int) -> List<Arrival> {
  var source = Source(service, count, seed)
  List.filled_by(count, _ => source.next().arrival(rate))
}
