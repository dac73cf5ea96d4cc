// What the search keeps true, so that its path is well formed whatever the costs turn out to be.
// Nothing here says that the path is the cheapest.
part of search

// Whether exactly this many spans, each a level wide at least, can cover the levels that are left.
spec fn can_finish(levels_left: Int, spans: Int) -> Bool {
  if spans == 0 { levels_left == 0 } else { 0 < spans <= levels_left }
}

// Whether each lane that has a route could finish, once `taken` of its spans are behind it.
spec fn are_feasible(cost: Costs, levels_left: Int, taken: Int) -> Bool {
  every lane in 0..16 {
    if cost[lane] < F32.infinity() { can_finish(levels_left, lane - taken) }
  }
}

// Whether this candidate is past the level, and can finish in so many spans.
spec fn is_step(levels: [Int], top: Int, level: Int, index: Int, spans: Int) -> Bool {
  0 <= index < levels.size and levels[index] > level and can_finish(top - levels[index], spans)
}

// Whether each lane that could finish from this level names a candidate that still can.
spec fn are_steps(via: [u32; knot_count], levels: [Int], top: Int, level: Int) -> Bool {
  every lane in 1..16 {
    if lane <= top - level { is_step(levels, top, level, via[lane], lane - 1) }
  }
}

spec fn is_stage(stage: Stage, levels: [Int], top: Int, level: Int) -> Bool {
  stage.first < stage.end <= levels.size
    and (every index in stage.first..stage.end { levels[index] == level })
    and (every lane in 0..16 { stage.first <= stage.best.via[lane] < stage.end })
    and are_feasible(stage.best.cost, top - level, 0)
}

spec fn Graph.top(self) -> Int { @stages.size - 1 }

spec fn Graph.starts_at(self, routes: Routes, level: Int) -> Bool {
  are_feasible(routes.cost, @top() - level, 0) and are_steps(routes.via, @levels, @top(), level)
}

// Whether the levels from `lowest` up have been added.
spec fn Graph.is_built_from(self, lowest: Int) -> Bool {
  0 <= lowest <= @stages.size <= 1024
    and @knots.size == @onward.size == @next.size == @levels.size
    and @levels.size <= max_candidates * (@stages.size - lowest)
    and (every level in lowest..@stages.size { is_stage(@stages[level], @levels, @top(), level) })
    and (every index in 0..@levels.size { is_candidate(@knots[index], @levels[index]) })
    and (every index in 0..@levels.size {
      are_feasible(@onward[index], @top() - @levels[index], 1)
    })
    and (every index in 0..@levels.size {
      are_steps(@next[index], @levels, @top(), @levels[index])
    })
}

proof fn inputs_rise(start: Knot, first: Int, end: Knot, last: Int) {
  require is_candidate(start, first), is_candidate(end, last), first < last
  claim start.input.to_f32() < end.input.to_f32()
}
