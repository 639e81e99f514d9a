// Chooses where partitions end, so that a dense stretch doesn't pay for the sparse one beside it.
//
// Trying every cut would take a thousand steps for each value. So this picks a few candidates, on a
// regular grid and wherever the density changes, and finds the cheapest way through those, counting
// each partition's header as well as its bits. A poor choice here can only waste space.
//
// Density changes either at once, at an *edge*, or gradually, on a *slope*.

import ./forms { Shape, max_count, smallest_encoding }
import ./ints { distance }
import ./partitions { header_bytes }

const grid_spacing = 64

// How many gaps on each side a gap is compared with, to see if it's at the edge of a stretch.
const neighbors = 8

// A stretch that's too short to have that many gaps only pays for its header if a cut saves each of
// its values this many bits. So the gaps at its ends are that much wider than those inside it.
const short_stretch_saving = 8 * header_bytes / neighbors

// Each gap on a slope is like its neighbors, so slopes are found by comparing blocks of this many.
const block_size = 16

// Gaps have to grow by more than this factor to make a slope. Blocks of evenly random gaps can be
// two or three times as wide as each other just by chance, and a cut between them would save
// nothing.
const slope_growth = 4

// Why a place is a candidate, which decides what's tried as the start of a partition that ends
// there. Every kind tries the start that was best for the candidate before. It also tries:
//
//   near          this many of the candidates just before it
//   near_slopes   but of those on slopes, only the ones that are this near
//   goes_far      and if this is true, all the earlier ones on the grid
//
// The limits only save time. Erratic gaps can make many places look like edges, and a long search
// for each candidate on a slope could double the time of a build.
table Kind | near: Int | near_slopes: Int | goes_far: Bool {
  grid     | 24        | 3                | true
  edge     | 24        | 24               | true
  slope    | 3         | 3                | false
}

// A place where a cut could go, which is just before `values[at]`. The values from `distinct_from`
// up to there have no repeats. `grid_before` numbers the last earlier candidate that's on the grid.
data Candidate { at: Size, distinct_from: Size, grid_before: Size, kind: Kind }

// The cheapest way to encode all the values before a candidate. It's given by the candidate at
// which its last partition starts.
data Route { bits: Int, previous: Size, ends_with_run: Bool = false }

type Direction = forward | backward

// Returns the index at which each partition after the first starts. The values mustn't decrease. A
// long run is cut into pieces, which `Partitions.add` joins up again.
pub fn choose_cuts(values: [Int]) -> List<Size> {
  claim every i, cut in result { 1 <= cut - (result.get(i - 1) else 0) <= max_count }
  claim values.is_empty() or 1 <= values.size - (result.last() else 0) <= max_count
  claim every cut in result { cut < values.size }
  claim terminates

  candidates = find_candidates(values)
  var routes: List<Route> = [Route { bits: 0, previous: 0 }]
  for done, candidate in candidates[1..] {
    invariant routes.size == done + 1 and are_routes(routes, candidates)

    // This is short enough for `stet add` to see that the next loop ends.
    invariant every i in 1..routes.size { routes[i].previous < i }

    routes.push(cheapest_route(values, candidates, routes, candidate))
  }

  var cuts = List<Size>(), number = routes[routes.size - 1].previous
  while number > 0 {
    invariant every i in 1..cuts.size { 1 <= cuts[i - 1] - cuts[i] <= max_count }
    invariant cuts.is_empty() or 1 <= values.size - cuts[0] <= max_count
    invariant values.is_empty()
      or 1 <= (cuts.last() else values.size) - candidates[number].at <= max_count
    decreases number

    cuts.push(candidates[number].at)
    number = routes[number].previous
  }

  cuts.reverse()
  cuts
}

// The candidates are in order from the start of the values, and never further apart than the grid.
spec fn are_candidates(candidates: [Candidate]) -> Bool {
  (candidates.is_empty() or candidates[0].at == 0)
    and (every j in 0..candidates.size {
      every i in 0..j { candidates[i].at < candidates[j].at }
    })
    and every i in 1..candidates.size {
      candidates[i].at - candidates[i - 1].at <= grid_spacing and candidates[i].grid_before < i
    }
}

// Each route ends with a partition that isn't empty or too long. Its size is far from overflowing.
spec fn are_routes(routes: [Route], candidates: [Candidate]) -> Bool {
  1 <= routes.size <= candidates.size
    and identical(routes[0], Route { bits: 0, previous: 0 })
    and every i in 1..routes.size { is_route_to(routes[i], i, candidates) }
}

spec fn is_route_to(route: Route, end: Int, candidates: [Candidate]) -> Bool {
  route.previous < end < candidates.size
    and candidates[end].at - candidates[route.previous].at <= max_count
    and 0 <= route.bits <= (66 + 8 * header_bytes) * candidates[end].at
}

// The first candidate is at the start of the values, and the last is at their end.
fn find_candidates(values: [Int]) -> List<Candidate> {
  claim are_candidates(result) and result.last()?.at == values.size

  // The claim above says this too, but is too long for `stet add` to see from it that the loop in
  // `cheapest_route` ends.
  claim every i in 1..result.size { result[i].grid_before < i }

  var slope_marks = List.filled(values.size, false)
  mark_slopes(values, :forward, edit slope_marks)
  mark_slopes(values, :backward, edit slope_marks)

  var candidates = List<Candidate>(), distinct_from: Size = 0, grid_before: Size = 0
  for at, value in values {
    // The candidates so far are in order, and reach the last place on the grid.
    invariant are_candidates(candidates) and candidates.is_empty() == (at == 0)
    invariant if candidates.last() is some(last) {
      last.at >= (at - 1) / grid_spacing * grid_spacing
    }

    if at % grid_spacing == 0 {
      candidates.push(Candidate { at, distinct_from, grid_before, kind: :grid })
      grid_before = candidates.size - 1
    } else if is_edge(values, at) {
      candidates.push(Candidate { at, distinct_from, grid_before, kind: :edge })
    } else if slope_marks[at] {
      candidates.push(Candidate { at, distinct_from, grid_before, kind: :slope })
    }

    if at > 0 and value == values[at - 1] { distinct_from = at }
  }

  kind: Kind = if values.size % grid_spacing == 0 { :grid } else { :edge }
  candidates.push(Candidate { at: values.size, distinct_from, grid_before, kind })
  candidates
}

inline fn is_edge(values: [Int], at: Size) -> Bool {
  gap = distance(values[at - 1], values[at])
  at > neighbors and stands_out(gap, values[at - 1 - neighbors..at])
    or at + neighbors < values.size and stands_out(gap, values[at..at + neighbors + 1])
    or gap >> short_stretch_saving > 0 and is_beside_short_stretch(values, at)
    or gap == 0 and is_beside_distinct_stretch(values, at)
}

// Whether a gap is wider than its neighbors on one side together, or breaks the run that they make.
inline fn stands_out(gap: u64, side: [Int]) -> Bool {
  proved require side.size == neighbors + 1

  span = distance(side[0], side[neighbors])
  gap > span or span == neighbors and gap != 1 and are_distinct(side)
}

// If a short stretch has another wide gap at its far end, that hides this one from `stands_out`.
inline fn is_beside_short_stretch(values: [Int], at: Size) -> Bool {
  limit = distance(values[at - 1], values[at]) >> short_stretch_saving
  at > 1 and distance(values[at - 2], values[at - 1]) < limit
    or at + 1 < values.size and distance(values[at], values[at + 1]) < limit
}

// A single repeat rules out a bitmap, so one that has no other near it on a side is worth a cut.
inline fn is_beside_distinct_stretch(values: [Int], at: Size) -> Bool {
  are_distinct(values[..at].last_items(grid_spacing))
    or are_distinct(values[at..].first_items(grid_spacing))
}

inline fn are_distinct(values: [Int]) -> Bool {
  every i in 1..values.size { values[i - 1] != values[i] }
}

// Marks where the gaps have grown much wider than they were. Gaps that narrow are found by reading
// the values backward.
inline fn mark_slopes(values: [Int], direction: Direction, edit marks: [Bool]) {
  proved require marks.size == values.size

  // `narrowest` is the least span of a block since the last mark. The first mark has none before it
  // to keep away from.
  var narrowest = u64.max_value(), marked: Int = -grid_spacing
  for block in 0..(values.size - 1) / block_size {
    (start, end) = (block * block_size, (block + 1) * block_size)
    span = direction.span(values, start, end)

    // A cut has to pay for a header, so the gentler a slope is, the further apart its marks are.
    rise = span.bit_width() - narrowest.bit_width()
    if span / slope_growth > narrowest and rise * (end - marked) >= 8 * header_bytes {
      // The best cut is about where a gap is wider than eight of the narrow ones, which may have
      // happened in the block before.
      limit = narrowest / (block_size / 8)
      marked = start + 1
      if block > 0 and direction.span(values, start - 1, start) > limit { marked -= block_size }
      while marked < end and direction.span(values, marked - 1, marked) <= limit { marked += 1 }

      marks[if direction is :forward { marked } else { values.size - marked }] = true
      narrowest = span
    }

    // Repeats are hardly cheaper than gaps of 1, so they count as those.
    narrowest = min(narrowest, max(span, block_size))
  }
}

// Returns the distance between two values, whose indexes count from where the reading starts.
inline fn Direction.span(self, values: [Int], start: Size, end: Size) -> u64 {
  proved require start <= end < values.size

  match self {
    :forward => distance(values[start], values[end])
    :backward => distance(values[values.size - 1 - end], values[values.size - 1 - start])
  }
}

// `routes` has a route to each candidate that comes before `end`.
inline fn cheapest_route(
  values: [Int],
  candidates: [Candidate],
  routes: [Route],
  end: Candidate,
) -> Route {
  proved require are_candidates(candidates) and are_routes(routes, candidates)
  proved require candidates.get(routes.size) == end and end.at <= values.size
  claim is_route_to(result, routes.size, candidates)

  var best = Route { bits: Int.max_value(), previous: routes.size - 1 }
  last_best = routes[routes.size - 1].previous
  var previous = routes.size
  while next_start(candidates, routes.size, end.kind, last_best, previous) is some(next) {
    invariant if previous == routes.size {
      best.bits == Int.max_value()
    } else {
      is_route_to(best, routes.size, candidates)
    }

    decreases previous

    previous = next
    route = routes[previous]
    start = candidates[previous].at
    if end.at - start > max_count { break }

    span = distance(values[start], values[end.at - 1])
    shape = Shape { count: end.at - start, span, has_repeats: start < end.distinct_from }
    encoding = smallest_encoding(shape)
    var bits = route.bits + encoding.bits

    // Starting further back would save one header at most, so it can't make up for more than that.
    // That only follows if this start's own route came from a search that went that far back.
    if bits > best.bits and candidates[previous].kind.goes_far { break }

    // A run that carries on from another shares its header.
    is_run = encoding.form is :run
    if not (is_run and route.ends_with_run and distance(values[start - 1], values[start]) == 1) {
      bits += 8 * header_bytes
    }

    // A tie goes to the longer partition.
    if bits <= best.bits { best = Route { bits, previous, ends_with_run: is_run } }
  }

  best
}

// Returns the next candidate before `tried` to try as a start, for the one numbered `end`. The
// table of Kinds says which those are. `last_best` was the best start for the one before `end`.
inline fn next_start(
  candidates: [Candidate],
  end: Size,
  kind: Kind,
  last_best: Size,
  tried: Size,
) -> Size? {
  proved require tried <= end < candidates.size
  proved require every i in 1..candidates.size { candidates[i].grid_before < i }
  claim if result is some(start) { start < tried }

  // The nearest is always tried, so every candidate gets a route.
  claim if tried == end > 0 { result == end - 1 }

  var start = tried
  while start > max(end - kind.near, 0) {
    start -= 1
    is_near_enough = start >= end - kind.near_slopes or candidates[start].kind is not :slope
    if is_near_enough or start == last_best { return start }
  }

  if start == 0 { return none }
  if not kind.goes_far {
    return if last_best < start { last_best } else { none }
  }

  on_grid = candidates[start].grid_before
  if on_grid < last_best < start { last_best } else { on_grid }
}
