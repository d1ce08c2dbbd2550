// Makes one split of a feature at all the sites together, and judges each kit against its own
// site's share of the groups. So what differs only from site to site scores nothing, while a leak
// that's too small to see at any one site adds up.
import ./assignments { Site }
import ./batches { Batch, Lanes, larger, zeros }
import ./by_site { View }
import ./splits { Reading, Scored }

// One feature's readings at the sites that have a view, sorted by level. Kits and levels are
// numbered as in the whole trial.
pub type Pool { readings: List<Reading>, steps: List<Step>, lacks_some: Bool, log_values: F64 }

// The kits with one level. A split's spread is the sum over the sites of picked × left ÷ (kits −
// 1), which is at least four times the variance of how many it picks from the first group.
data Step {
  level: Size,
  count: Size,
  expected: F64,  // how many of them a shuffle puts in the first group, on average
  spread: F64,
  spread_up_to: F64,  // of the split that picks this level and those below
  spread_from: F64,   // and of the one that picks it and those above
}

// A reading, and the position of its site's view.
data Placed { reading: Reading, view: Size }

pub fn Pool.new(views: [View], sites: [Site]) -> Pool {
  var placed = List<Placed>()
  for at, view in views {
    for own in view.column.readings {
      reading = Reading { kit: sites[view.site].kits[own.kit], level: view.levels[own.level] }
      placed.push(Placed { reading, view: at })
    }
  }

  placed.sort_by_int(each => each.reading.level)
  var alone = Picks(views), up_to = Picks(views), from = Picks(views), steps = List<Step>()
  levels = placed.chunks_by(each => each.reading.level)
  for level in levels {
    up_to.add(level, views)
    alone.add(level, views)
    steps.push(Step {
      level: level[0].reading.level,
      count: level.size,
      expected: level.sum(each => share_of_firsts(views[each.view])),
      spread: alone.spread,
      spread_up_to: up_to.spread,
      spread_from: 0.0,
    })

    for each in level { alone.counts[each.view] = 0 }
    alone.spread = 0.0
  }

  for at, level in reverse levels {
    from.add(level, views)
    steps[at].spread_from = from.spread
  }

  lacks_some = views.any(view => view.column.readings.size < view.column.kit_count)
  Pool {
    readings: placed.map(each => each.reading),
    steps,
    lacks_some,
    log_values: F64(max(steps.size + if lacks_some { 1 } else { 0 }, 1)).ln(),
  }
}

fn share_of_firsts(view: View) -> F64 {
  F64(view.real.size_of(:first)) / F64(view.column.kit_count)
}

// How many kits a split picks in each view, and its spread.
data Picks { counts: List<Int>, spread: F64 = 0.0 }

fn Picks.new(views: [View]) -> Picks { Picks { counts: List.filled(views.size, 0) } }

fn Picks.add(edit self, more: [Placed], views: [View]) {
  for each in more {
    others = views[each.view].column.kit_count - 1
    @spread += F64(others - 2 * @counts[each.view]) / F64(others)
    @counts[each.view] += 1
  }
}

// The best split so far in each lane, as a range of steps.
data BestRanges { scores: Lanes = zeros, lows: Steps = first_steps, highs: Steps = first_steps }
type Steps = [Int; batches.width]

const first_steps: Steps = [0; batches.width]

// A lean is how many more of the picked kits are in the first group than expected. By Hoeffding's
// bound, minus the logarithm of its chance is about 2 × lean² ÷ spread. The true variance would
// make too much of a few kits from a site's rare group. A spread that isn't 0 is at least 1.
inline fn BestRanges.improve(edit self, lane: Int, low: Int, high: Int, lean: F64, spread: F64) {
  score = 2.0 * lean * lean / larger(spread, 1.0)
  is_better = score > @scores[lane]
  @scores[lane] = if is_better { score } else { @scores[lane] }
  @lows[lane] = if is_better { low } else { @lows[lane] }
  @highs[lane] = if is_better { high } else { @highs[lane] }
}

// Tries the same ranges as `splits.strongest_split`. A run's spread is the sum of its levels', so
// a value can score more alone than in its run.
simd fn Pool.best_ranges(self, batch: Batch) -> BestRanges {
  var best = BestRanges {}, all_leans = zeros
  if @lacks_some {
    (firsts, expected) = (batch.firsts_among(@readings), @steps.sum(step => step.expected))
    for lane in 0..batches.width { all_leans[lane] = firsts[lane] - expected }
  }

  var below = zeros, run = zeros, run_firsts = zeros, run_lean = zeros, run_spread = zeros
  var run_low = first_steps, start = 0
  for at, step in @steps {
    (count, firsts) = (F64(step.count), batch.firsts_among(@readings[start..start + step.count]))
    start += step.count

    // If every kit has a reading, then the levels from here up only mirror those below.
    if @lacks_some {
      for lane in 0..batches.width {
        best.improve(lane, at, @steps.size - 1, all_leans[lane] - below[lane], step.spread_from)
      }
    }

    for lane in 0..batches.width {
      lean = firsts[lane] - step.expected
      below[lane] += lean
      best.improve(lane, 0, at, below[lane], step.spread_up_to)
      best.improve(lane, at, at, lean, step.spread)

      goes_on = batches.mixed_pairs(run[lane] + count, run_firsts[lane] + firsts[lane]) == 0.0
      run[lane] = count + if goes_on { run[lane] } else { 0.0 }
      run_firsts[lane] = firsts[lane] + if goes_on { run_firsts[lane] } else { 0.0 }
      run_lean[lane] = lean + if goes_on { run_lean[lane] } else { 0.0 }
      run_spread[lane] = step.spread + if goes_on { run_spread[lane] } else { 0.0 }
      run_low[lane] = if goes_on { run_low[lane] } else { at }
      best.improve(lane, run_low[lane], at, run_lean[lane], run_spread[lane])
    }
  }

  best
}

// More values give more splits to try, though neighbors are much alike.
fn Pool.marked_down(self, score: F64) -> F64 {
  claim result >= 0.0  // So it's never NaN, which would upset the ranking.

  larger(0.0, score - @log_values / 2.0)
}

pub fn Pool.scores(self, batch: Batch) -> Lanes {
  var scores = @best_ranges(batch).scores
  for edit score in scores { score = @marked_down(score) }
  scores
}

// Returns the split that has the best score in the batch's first lane.
pub fn Pool.strongest_split(self, batch: Batch) -> Scored {
  claim result.strength >= 0.0

  if @steps.is_empty() { return Scored { split: :range(0, 0), strength: 0.0 } }
  best = @best_ranges(batch)
  Scored {
    split: :range(@steps[best.lows[0]].level, @steps[best.highs[0]].level),
    strength: @marked_down(best.scores[0]),
  }
}
