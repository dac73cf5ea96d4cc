// Chooses the knots, as the cheapest path of exactly fifteen spans through the candidates.
//
// A span that stays within the tolerance costs its squared error. One that misses costs far more,
// and more again the wider it is. So the path fits the curve if any path does, and otherwise the
// spans that miss close in on the readings that are in the way, or now and then on good ones.
part search_facts

import parallel
import ./candidates { candidates, is_candidate, max_candidates }
import ./cone { Cone }
import ./controller { Knot, Line, Registers, is_writable, knot_count, level_count, span_count }
import ./curve { Curve, Target }

// Returns the best registers that it can find, which still have to be approved.
pub fn propose(curve: Curve) -> Registers {
  claim never panics

  Registers.of(cheapest_path(curve.targets)) else never
}

// This is more than all the spans that fit can cost together, which is under 2 for each level.
fn miss_cost(width: Int) -> F32 { F32(16 * level_count * width * width) }

// Lane n has the cheapest way that's been found to the top level with n spans to go, and the
// candidate that it goes through. All the lanes are worked on at once, as a vector.
type Routes { cost: Costs, via: [u32; knot_count] }
type Costs = [F32; knot_count]

const no_routes = Routes { cost: [F32.infinity(); knot_count], via: [0; knot_count] }

// Keeps the cheaper route in each lane, where the other routes cost `extra` to get to.
inline fn Routes.merge(edit self, extra: F32, cost: Costs, via: [u32; knot_count]) {
  claim every lane in 0..16 {
    (identical(@cost[lane], (old @cost)[lane]) and @via[lane] == (old @via)[lane])
      or (cost[lane] < F32.infinity() and @via[lane] == via[lane])
  }

  for lane in 0..knot_count {
    total = extra + cost[lane]
    @via[lane] = if total < @cost[lane] { via[lane] } else { @via[lane] }
    @cost[lane] = if total < @cost[lane] { total } else { @cost[lane] }
  }
}

// Whether `merge` would change anything.
inline fn Routes.would_gain(self, extra: F32, cost: Costs) -> Bool {
  var gains: u32 = 0
  for lane in 0..knot_count {
    gains |= if extra + cost[lane] < @cost[lane] { 1 } else { 0 }
  }

  gains != 0
}

// The same costs as seen from the knot before, which has one more span to go.
fn one_span_earlier(cost: Costs) -> Costs {
  claim result[0] == F32.infinity()
    and every lane in 1..16 { identical(result[lane], cost[lane - 1]) }

  var earlier = no_routes.cost
  earlier[1..].copy_from(cost[..span_count])
  earlier
}

// One level's candidates, which have the indexes `first..end`.
type Stage {
  first: Size = 0,
  end: Size = 0,
  best: Routes = no_routes,  // Each lane goes through the cheapest of these candidates.
  least_onward: Costs = no_routes.cost,
}

// The candidates of the levels that are done, which are added from the top level down.
type Graph {
  stages: List<Stage>,  // This is by level, and the other lists are by candidate.
  knots: List<Knot> = [],
  onward: List<Costs> = [],  // These are already `one_span_earlier`.
  next: List<[u32; knot_count]> = [],
  levels: ProofOnly<List<Int>> = proof_only([]),
}

fn cheapest_path(targets: [Target]) -> [Knot; knot_count] {
  require knot_count <= targets.size <= level_count

  claim result[0].input.to_f32() == 0.0 and result[15].input.to_f32() == F32(targets.size - 1)
  claim every i in 0..15 { result[i].input.to_f32() < result[i + 1].input.to_f32() }
  claim every knot in result { is_writable(knot.input) and is_writable(knot.output) }

  var graph = Graph.of_top_level(targets)
  for level in reverse 0..targets.size - 1 {
    // Each candidate that's been added leads on to the top level, which the walk below relies on.
    invariant graph.stages.size == targets.size and graph.is_built_from(level)

    graph.add_level(targets, level)
  }

  var index = graph.stages[0].best.via[span_count]
  var path = [graph.knots[index]; knot_count]
  for span in 0..span_count {
    invariant index < graph.levels.size and can_finish(graph.top() - graph.levels[index], 15 - span)
    invariant path[0].input.to_f32() == 0.0 and is_candidate(path[span], graph.levels[index])
    invariant every i in 0..span { path[i].input.to_f32() < path[i + 1].input.to_f32() }
    invariant every knot in path { is_writable(knot.input) and is_writable(knot.output) }

    spec previous = index
    index = graph.next[index][span_count - span]
    prove is_step(graph.levels, graph.top(), graph.levels[previous], index, 14 - span)
    proof inputs_rise(path[span], graph.levels[previous], graph.knots[index], graph.levels[index])
    path[span + 1] = graph.knots[index]
  }

  path
}

// Returns a graph that has only the top level, where every route ends.
//
// A knot there has no spans to go, so it only has a cost in lane 0, which is its own squared error.
// At any other level, a knot is judged with the span that starts on it. None starts here, so these
// are judged with the span that ends on them, and one that's out of tolerance makes that a miss.
// Spans that fit go by `onward` and those that miss by `best`, so such a knot is left out of the
// first and kept in the second.
fn Graph.of_top_level(targets: [Target]) -> Graph {
  proved require 1 <= targets.size <= level_count
  claim result.stages.size == targets.size and result.is_built_from(targets.size - 1)

  top = targets.size - 1
  knots = candidates(top, targets[top])
  all_routes = knots.map(knot => {
    var ending = no_routes
    ending.cost[0] = Cone.new(knot.output.to_f32(), targets[top]).least_squared_error()
    ending
  })

  var graph = Graph { stages: List.filled(targets.size, Stage {}) }
  graph.add_stage(top, knots, all_routes)
  for index, knot in graph.knots {
    if not targets[top].accepts(knot.output.to_f32()) { graph.onward[index] = no_routes.cost }
  }

  graph
}

fn Graph.add_level(edit self, targets: [Target], level: Size) {
  proved require @stages.size == targets.size and level < @top() and @is_built_from(level + 1)
  claim @stages.size == targets.size and @is_built_from(level)

  fallback = @routes_that_miss(level)

  // Spans only lead to later levels, so one level's candidates don't depend on each other.
  knots = candidates(level, targets[level])
  all_routes =
    parallel.map(knots, knot => @cheapest_routes(level, knot, fallback, targets[level..]))
  @add_stage(level, knots, all_routes)
}

fn Graph.add_stage(edit self, level: Size, take knots: List<Knot>, all_routes: [Routes]) {
  proved require @is_built_from(level + 1)
    and 1 <= knots.size <= max_candidates
    and all_routes.size == knots.size
  proved require every knot in knots { is_candidate(knot, level) }
  proved require every routes in all_routes { @starts_at(routes, level) }
  claim @stages.size == old @stages.size and @is_built_from(level)

  var stage = Stage { first: @knots.size, end: @knots.size + knots.size }
  stage.best.via = [u32(stage.first); knot_count]
  for offset, routes in all_routes {
    invariant every index in stage.first..@onward.size {
      are_feasible(@onward[index], @top() - level, 1)
        and are_steps(@next[index], @levels, @top(), level)
    }

    stage.best.merge(0.0, routes.cost, [u32(stage.first + offset); knot_count])
    @onward.push(one_span_earlier(routes.cost))
    @next.push(routes.via)
  }

  stage.least_onward = one_span_earlier(stage.best.cost)
  @levels = proof_only(@levels + knots.map(_ => Int(level)))
  @knots.append(knots)
  @stages[level] = stage
}

// A span that's allowed to miss can end on any later level, so there's always some route.
simd fn Graph.routes_that_miss(self, level: Size) -> Routes {
  proved require level < @top() and @is_built_from(level + 1)
  claim @starts_at(result, level)

  // Until a lane has a cost, it goes to the nearest level from which it could finish. That's the
  // next one, or the top if it has no spans to go from there.
  var routes = Routes { ..no_routes, via: @stages[level + 1].best.via }
  routes.via[0] = @stages[@stages.size - 1].best.via[0]
  for width in 1..@stages.size - level {
    invariant every lane in 0..16 {
      if routes.cost[lane] < F32.infinity() { lane < @top() - level }
    }

    invariant every lane in 0..16 {
      if lane < @top() - level { is_step(@levels, @top(), level, routes.via[lane], lane) }
    }

    best = @stages[level + width].best
    routes.merge(miss_cost(width), best.cost, best.via)
  }

  var earlier = Routes { ..no_routes, cost: one_span_earlier(routes.cost) }
  earlier.via[1..].copy_from(routes.via[..span_count])
  earlier
}

// This is the hot loop. The targets begin at the level of `start`. The slow part is to
// run the controller over a span, so that's left until the span is known to be worth having.
simd fn Graph.cheapest_routes(
  self,
  level: Size,
  start: Knot,
  fallback: Routes,
  targets: [Target],
) -> Routes {
  proved require @is_built_from(level + 1) and targets.size == @stages.size - level
  proved require @starts_at(fallback, level)
  claim @starts_at(result, level)

  stages = @stages[level..]
  var cone = Cone.new(start.output.to_f32(), targets[0])
  var routes = Routes { ..no_routes, via: fallback.via }

  // So far the cone covers one level, so a span that misses still prefers to start on the curve.
  routes.merge(cone.least_squared_error(), fallback.cost, fallback.via)

  for width in 1..targets.size {
    invariant @starts_at(routes, level)

    stage = stages[width]
    if routes.would_gain(cone.least_squared_error(), stage.least_onward) {
      for index in stage.first..stage.end {
        end = @knots[index]
        if not cone.might_fit(end.output.to_f32()) { continue }
        cost = cone.squared_error(end.output.to_f32())
        if not routes.would_gain(cost, @onward[index]) { continue }
        if fits(start, end, targets[..width]) {
          routes.merge(cost, @onward[index], [u32(index); knot_count])
        }
      }
    }

    cone.extend(targets[width])
    if cone.is_empty() { break }
  }

  routes
}

// Whether the controller is within the tolerance of each target, from the level of `start` on.
inline fn fits(start: Knot, end: Knot, targets: [Target]) -> Bool {
  require targets.size <= level_count

  line = Line.between(start, end)
  first = start.input.to_f32()
  var misses: u32 = 0  // With no early exit, the loop is vectorized.
  for offset, target in targets {
    misses |= if target.accepts(line.at(first + F32(i32(offset)))) { 0 } else { 1 }
  }

  misses == 0
}
