// What's found about one obstacle, and what the sweeps for an obstacle or a passing add up to.
import cores
import ./interval { Interval }
import ./layout { Obstacle }
import ./run { Run }
import ./sweep { Limit, Sweep, Verdict }

// The sweeps are in the same order as the survey's runs.
pub data Finding { obstacle: Obstacle, sweeps: Sweeps }

pub spec fn is_examined(
  finding: Finding,
  obstacle: Obstacle,
  runs: [Run],
  required: Interval,
  limit: Limit,
) -> Bool {
  identical(finding.obstacle, obstacle)
    and finding.sweeps.by_run.size == runs.size
    and every i, run in runs {
      identical(finding.sweeps.by_run[i], sweep.sweep(run, obstacle.shape, required, limit))
    }
}

pub fn examine(obstacle: Obstacle, runs: [Run], required: Interval, limit: Limit) -> Finding {
  claim is_examined(result, obstacle, runs, required, limit)

  by_run = cores.map(runs, run => sweep.sweep(run, obstacle.shape, required, limit))
  Finding { obstacle, sweeps: Sweeps { by_run } }
}

// One sweep for each run that goes past an obstacle, or that's in a passing.
pub data Sweeps { by_run: List<Sweep> }

pub fn Sweeps.verdict(self) -> Verdict {
  claim (result == :clear) == every swept in @by_run { swept.verdict == :clear }
  claim every swept in @by_run { Int(swept.verdict) <= Int(result) }
  claim result == :clear or any swept in @by_run { swept.verdict == result }

  sweep.worst(@by_run.map(swept => swept.verdict))
}

// Returns the index of the run that's known to come closest.
pub fn Sweeps.closest_run(self) -> Int {
  claim 0 <= result < @by_run.size
  claim every swept in @by_run {
    @by_run[result].smallest_gap.high <= swept.smallest_gap.high or swept.smallest_gap.high.is_nan()
  }

  @by_run.find_min_by(swept => swept.smallest_gap.high) else panic("there's at least one run")
}

pub fn Sweeps.smallest_gap(self) -> Interval {
  claim every swept in @by_run { not swept.smallest_gap.low < result.low }
  claim any swept in @by_run { identical(swept.smallest_gap.high, result.high) }
  claim every swept in @by_run { not swept.smallest_gap.high < result.high }

  low = @by_run.map(swept => swept.smallest_gap.low).min() else panic("there's at least one run")
  Interval { low, high: @by_run[@closest_run()].smallest_gap.high }
}
