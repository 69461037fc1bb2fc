// Keeps the best of some cores at hand. Once a core has joined, ranking it never allocates.
//
// Each core that has joined has a node in a binary tree, and each node knows the best rank at or
// below it. So a change only has to be passed up to the root.
import ./service { CoreId, Lines }

// More lines are better. Ties go to the core that has been free longest, and then to the lowest.
pub data Rank { lines: Lines, free_since: Int, core: CoreId }

fn is_better(a: Rank, b: Rank) -> Bool {
  (b.lines, a.free_since, a.core) < (a.lines, b.free_since, b.core)
}

pub inline fn better(a: Rank?, b: Rank?) -> Rank? {
  if (a, b) is (some(x), some(y)) {
    if is_better(y, x) { y } else { x }
  } else {
    a else b
  }
}

// The children of the node at n are at 2n + 1 and 2n + 2.
type Node { core: CoreId, own: Rank? = none, best: Rank? = none }

pub type Ranking { nodes: List<Node> = [], places: Map<CoreId, Size> = Map() }
  claim every at, node in @nodes {
    @places.get(node.core) == at and (node.own is not some(rank) or rank.core == node.core)
  }
  claim every core, at in @places { at < @nodes.size and @nodes[at].core == core }
  claim every at, node in @nodes { node.best == best_from(@nodes, at) }

inline fn best_from(nodes: [Node], at: Size) -> Rank? {
  require at < nodes.size

  better(nodes[at].own, better(nodes.get(2 * at + 1)?.best, nodes.get(2 * at + 2)?.best))
}

pub spec fn Ranking.rank_of(self, core: CoreId) -> Rank? {
  at = try @places.get(core)
  @nodes.get(at)?.own
}

pub fn Ranking.new() -> Ranking {
  claim every core: CoreId { result.rank_of(core) is none }

  Ranking {}
}

// Makes room for a core, unless it has joined already. It has no rank yet.
pub fn Ranking.join(edit self, core: CoreId) {
  claim every other: CoreId { @rank_of(other) == (old self).rank_of(other) }

  if @places.has(core) { return }
  @places[core] = @nodes.size
  @nodes.push(Node { core })
}

pub fn Ranking.set(edit self, core: CoreId, rank: Rank?) {
  proved require rank is not some(given) or given.core == core
  claim never allocates
  claim every other: CoreId {
    @rank_of(other) == if other == core { rank } else { (old self).rank_of(other) }
  }

  var at = @place_of(core)
  @nodes[at].own = rank
  loop {
    invariant every i, node in @nodes { i == at or node.best == best_from(@nodes, i) }

    best = best_from(@nodes, at)
    if best == @nodes[at].best { return }
    @nodes[at].best = best
    if at == 0 { return }
    at = (at - 1) / 2
  }
}

// If the cores have joined in turn, that takes no lookup.
inline fn Ranking.place_of(self, core: CoreId) -> Size {
  if @nodes.first() is some(first) and @nodes.get(core - first.core)?.core == core {
    return core - first.core
  }

  @places.get(core) else panic("only a core that has joined is ranked")
}

pub fn Ranking.best(self) -> Rank? {
  claim if result is some(best) { @rank_of(best.core) == best } by {
    if @nodes.size > 0 { best_is_owned(self, 0) }
  }

  claim every core: CoreId {
    if @rank_of(core) is some(rank) { result is some(best) and not is_better(rank, best) }
  } by {
    if @places.get(core) is some(at) { root_is_best(self, at) }
  }

  @nodes.first()?.best
}

proof fn best_is_owned(ranking: Ranking, at: Size) {
  require at < ranking.nodes.size
  claim if ranking.nodes[at].best is some(best) { ranking.rank_of(best.core) == best }
  decreases ranking.nodes.size - at

  if 2 * at + 1 < ranking.nodes.size { best_is_owned(ranking, 2 * at + 1) }
  if 2 * at + 2 < ranking.nodes.size { best_is_owned(ranking, 2 * at + 2) }
}

proof fn root_is_best(ranking: Ranking, at: Size) {
  require at < ranking.nodes.size
  claim if ranking.nodes[at].best is some(rank) {
    ranking.nodes[0].best is some(best) and not is_better(rank, best)
  }

  if at > 0 { root_is_best(ranking, (at - 1) / 2) }
}
