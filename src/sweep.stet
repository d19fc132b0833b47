// Sweeps one run, halving each stretch of it until it's settled. This file has the verdicts and the
// sweep past an obstacle. passing_sweep.stet has the sweep past the wagons of another track.
part passing_sweep

import ./gap { Approach, Gap, Leg, gap_between }
import ./interval { Interval }
import ./plane { Shape }
import ./run { Pose, Run }
import ./other_track { Meeting, Query, Rival, OtherTrack, is_on, nearer }

// These are in order, from best to worst.
pub table Verdict | label: Str {
  clear           | "clear"
  uncertain       | "uncertain"
  too_close       | "too close"
  collision       | "collision"
}

pub fn worst(verdicts: [Verdict]) -> Verdict {
  claim (result == :clear) == every verdict in verdicts { verdict == :clear }
  claim every verdict in verdicts { Int(verdict) <= Int(result) }
  claim result == :clear or verdicts.has(result)
  claim if verdicts.has(:collision) { result == :collision }
  claim if verdicts.has(:too_close) { result != :uncertain }

  verdicts.max_by(verdict => Int(verdict)) else :clear
}

// The required gap is an interval, since a float can't hold most decimals.
pub fn judge(gap: Gap, required: Interval) -> Verdict {
  claim (result == :clear) == keeps_gap(gap, required)
  claim if result == :collision { gap.high <= 0.0 }
  claim if result == :too_close { gap.high < required.low }

  // It's never vaguer than the bounds are.
  claim if gap.low <= gap.high <= 0.0 { result == :collision }
  claim if result == :uncertain { not gap.high < required.low }

  if gap.low >= required.high and gap.low > 0.0 { return :clear }
  if gap.high <= 0.0 { return :collision }
  if gap.high < required.low { return :too_close }
  :uncertain
}

// Touching is never clear, even if no gap is required.
spec fn keeps_gap(gap: Gap, required: Interval) -> Bool {
  gap.low >= required.high and gap.low > 0.0
}

// Bounds that are this near to each other, in millimeters, aren't worth improving.
const precision = 0.0005

// The most stretches that one sweep may divide its run into.
pub type Limit = Int where it >= 1

data Stretch { start: Pose, end: Pose, gap: Gap }

// The stretches go from the start of the run to its end, and each begins where the last one ended.
spec fn covers(stretches: [Stretch], end_tick: Int) -> Bool {
  stretches.size > 0
    and stretches[0].start.tick == 0
    and stretches[stretches.size - 1].end.tick == end_tick
    and (every i in 1..stretches.size { stretches[i - 1].end.tick == stretches[i].start.tick })
    and every stretch in stretches { stretch.start.tick < stretch.end.tick }
}

// The stretch has the bounds for its own part of this run, and for this obstacle.
spec fn is_measured(stretch: Stretch, run: Run, obstacle: Shape) -> Bool {
  identical(stretch.start, run.pose(stretch.start.tick))
    and identical(stretch.end, run.pose(stretch.end.tick))
    and identical(stretch.gap, gap_between(run, obstacle, stretch.start, stretch.end))
}

fn measure(run: Run, obstacle: Shape, start: Pose, end: Pose) -> Stretch {
  Stretch { start, end, gap: gap_between(run, obstacle, start, end) }
}

// `smallest` is a gap that the run is known to come down to.
fn Stretch.needs_halving(self, required: Interval, smallest: F64) -> Bool {
  if @end.tick - @start.tick < 2 { return false }
  verdict = judge(@gap, required)
  if verdict == :collision { return false }
  if @gap.low <= 0.0 { return true }  // It may hide a collision.

  margin = precision + 2.0 * @gap.slack
  @gap.low < (if verdict == :uncertain { @gap.high } else { smallest }) - margin
}

// Halving can't be expected to settle it: it's a single tick, or its bounds have all but met.
spec fn is_as_fine_as_needed(stretch: Stretch, required: Interval) -> Bool {
  gap = stretch.gap
  stretch.end.tick - stretch.start.tick == 1
    or judge(gap, required) == :collision
    or (not gap.low <= 0.0
      and (judge(gap, required) != :uncertain
        or not gap.low < gap.high - (0.0005 + 2.0 * gap.slack)))
}

// Each round halves stretches all along the run, so the limit can't be spent on just one part of
// it.
fn subdivide(run: Run, obstacle: Shape, required: Interval, limit: Limit) -> List<Stretch> {
  claim covers(result, run.last_tick)
  claim every stretch in result { is_measured(stretch, run, obstacle) }
  claim result.size <= limit
  claim result.size == limit or every stretch in result { is_as_fine_as_needed(stretch, required) }

  var stretches: List<Stretch> = [measure(run, obstacle, run.pose(0), run.pose(run.last_tick))]
  loop {
    halved = halve_unsettled(run, obstacle, required, limit, stretches)
    if halved.size == stretches.size { return stretches }
    stretches = halved
  }
}

fn halve_unsettled(
  run: Run,
  obstacle: Shape,
  required: Interval,
  limit: Limit,
  stretches: [Stretch],
) -> List<Stretch> {
  proved require covers(stretches, run.last_tick)
  proved require every stretch in stretches { is_measured(stretch, run, obstacle) }
  claim covers(result, run.last_tick)
  claim every stretch in result { is_measured(stretch, run, obstacle) }
  claim stretches.size <= result.size <= max(stretches.size, limit)
  claim if result.size == stretches.size < limit {
    every stretch in stretches { is_as_fine_as_needed(stretch, required) }
  }

  smallest = closest(stretches).gap.high
  var halved = List<Stretch>(), count = stretches.size
  for index, stretch in stretches {
    invariant if index == 0 {
      halved.is_empty()
    } else {
      covers(halved, stretches[index - 1].end.tick)
    }

    // Each half is measured afresh, and the rest keep their bounds.
    invariant every done in halved { is_measured(done, run, obstacle) }
    invariant halved.size + stretches.size - index == count <= max(stretches.size, limit)
    invariant stretches.size <= count
    invariant if count == stretches.size < limit {
      every done in stretches[..index] { is_as_fine_as_needed(done, required) }
    }

    if count < limit and stretch.needs_halving(required, smallest) {
      middle = run.pose(stretch.start.tick + (stretch.end.tick - stretch.start.tick) / 2)
      halved.push(measure(run, obstacle, stretch.start, middle))
      halved.push(measure(run, obstacle, middle, stretch.end))
      count += 1
    } else {
      halved.push(stretch)
    }
  }

  halved
}

fn closest(stretches: [Stretch]) -> Stretch {
  claim any stretch in stretches { identical(stretch, result) }
  claim every stretch in stretches {
    result.gap.high <= stretch.gap.high or stretch.gap.high.is_nan()
  }

  stretches.min_by(stretch => stretch.gap.high) else panic("a run has at least one stretch")
}

// Neighboring stretches that have the same verdict, from one tick to another.
pub data Span { from: Int, to: Int, verdict: Verdict }

spec fn are_joined(spans: [Span], end_tick: Int) -> Bool {
  spans.size > 0
    and spans[0].from == 0
    and spans[spans.size - 1].to == end_tick
    and (every i in 1..spans.size { spans[i - 1].to == spans[i].from })
    and every span in spans { span.from < span.to }
}

// The stretch is inside a span that has its verdict.
spec fn is_reported(stretch: Stretch, required: Interval, spans: [Span]) -> Bool {
  any span in spans {
    span.from <= stretch.start.tick
      and stretch.end.tick <= span.to
      and span.verdict == judge(stretch.gap, required)
  }
}

fn spans_of(stretches: [Stretch], required: Interval) -> List<Span> {
  proved require stretches.size > 0 and covers(stretches, stretches[stretches.size - 1].end.tick)
  claim every stretch in stretches { is_reported(stretch, required, result) }
  claim every span in result {
    any stretch in stretches { judge(stretch.gap, required) == span.verdict }
  }

  claim are_joined(result, stretches[stretches.size - 1].end.tick)

  var spans = List<Span>()
  for index, stretch in stretches {
    invariant every done in stretches[..index] { is_reported(done, required, spans) }

    invariant if index == 0 {
      spans.is_empty()
    } else {
      are_joined(spans, stretches[index - 1].end.tick)
    }

    verdict = judge(stretch.gap, required)
    if spans.size > 0 and spans[spans.size - 1].verdict == verdict {
      spans[spans.size - 1].to = stretch.end.tick
    } else {
      spans.push(Span { from: stretch.start.tick, to: stretch.end.tick, verdict })
    }
  }

  spans
}

pub type Sweep {
  pub readonly verdict: Verdict,
  pub readonly spans: List<Span>,
  pub readonly smallest_gap: Interval,
  pub readonly closest_tick: Int,  // Here, the gap is no more than the high end of `smallest_gap`.
  pub readonly reached_limit: Bool,
}
  claim every span in @spans { Int(span.verdict) <= Int(@verdict) }
  claim @verdict == :clear or any span in @spans { span.verdict == @verdict }

pub fn sweep(run: Run, obstacle: Shape, required: Interval, limit: Limit) -> Sweep {
  spec divided = subdivide(run, obstacle, required, limit)
  claim (result.verdict == :clear) == every stretch in divided { keeps_gap(stretch.gap, required) }
  claim are_joined(result.spans, run.last_tick)
  claim every stretch in divided { is_reported(stretch, required, result.spans) }
  claim every stretch in divided { not stretch.gap.low < result.smallest_gap.low }
  claim any stretch in divided {
    stretch.start.tick == result.closest_tick
      and identical(stretch.gap.high, result.smallest_gap.high)
  }

  claim every stretch in divided {
    result.smallest_gap.high <= stretch.gap.high or stretch.gap.high.is_nan()
  }

  stretches = subdivide(run, obstacle, required, limit)
  spans = spans_of(stretches, required)
  nearest = closest(stretches)
  low = stretches.map(stretch => stretch.gap.low).min() else panic("a run has at least one stretch")
  Sweep {
    verdict: worst(spans.map(span => span.verdict)),
    spans,
    smallest_gap: Interval { low, high: nearest.gap.high },
    closest_tick: nearest.start.tick,
    reached_limit: stretches.any(stretch => stretch.needs_halving(required, nearest.gap.high)),
  }
}
