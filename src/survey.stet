// Sweeps every wagon, facing each way, along every track and past every obstacle.
import cores
import ./interval { Interval, around, exactly }
import ./layout { Layout, Obstacle }
import ./plane { Shape }
import ./run { Misfit, Run, Wagon }
import ./sweep { Limit, Sweep, Verdict }
import ./track { Track }

pub type Refusal = missing(Text) | misfit(wagon: Text, track: Text, Misfit)

// There's one sweep for each of the survey's runs, in the same order.
pub data Finding { obstacle: Obstacle, sweeps: List<Sweep> }

pub data Survey { required_gap: F64, runs: List<Run>, findings: List<Finding> }

pub fn survey(layout: Layout, limit: Limit) -> Survey {
  // A file that was left off the command line mustn't look like a layout that's clear.
  required_gap = layout.required_gap else fail Refusal.missing("gap")
  if layout.tracks.is_empty() { fail Refusal.missing("track") }
  if layout.wagons.is_empty() { fail Refusal.missing("wagon") }
  if layout.obstacles.is_empty() { fail Refusal.missing("post, wall or area") }

  runs = runs_of(layout.tracks, layout.wagons)
  findings = layout.obstacles.map(obstacle => examine(obstacle, runs, around(required_gap), limit))
  Survey { required_gap, runs, findings }
}

fn runs_of(tracks: [Track], wagons: [Wagon]) -> List<Run> {
  var runs = List<Run>()
  for track in tracks {
    for wagon in wagons {
      runs.push(start_run(track, wagon, false))
      if not is_same_reversed(wagon.outline) { runs.push(start_run(track, wagon, true)) }
    }
  }

  runs
}

fn start_run(track: Track, wagon: Wagon, is_reversed: Bool) -> Run {
  Run.new(track, wagon, is_reversed) catch misfit {
    fail Refusal.misfit(wagon.name, track.name, misfit)
  }
}

// Returns true if half a turn takes each corner to the one that's halfway round the outline.
fn is_same_reversed(outline: Shape) -> Bool {
  count = outline.points.size
  count % 2 == 0 and every i in 0..count / 2 { outline.points[i] == -outline.points[i + count / 2] }
}

fn examine(obstacle: Obstacle, runs: [Run], required: Interval, limit: Limit) -> Finding {
  sweeps = cores.map(runs, run => sweep.sweep(run, obstacle.shape, required, limit))
  Finding { obstacle, sweeps }
}

pub fn Finding.verdict(self) -> Verdict { sweep.worst(@sweeps.map(swept => swept.verdict)) }

pub fn Survey.verdict(self) -> Verdict { sweep.worst(@findings.map(finding => finding.verdict())) }

// Returns the index of the run that's known to come closest.
pub fn Finding.closest_run(self) -> Int {
  @sweeps.find_min_by(swept => swept.smallest_gap.high) else panic("a survey has at least one run")
}

pub fn Finding.smallest_gap(self) -> Interval {
  low = @sweeps.map(swept => swept.smallest_gap.low).min()
    else panic("a survey has at least one run")
  Interval { low, high: @sweeps[@closest_run()].smallest_gap.high }
}
