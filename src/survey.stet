// Checks a whole layout. It's either refused, or every run is swept past every obstacle, and the
// runs of each passing are swept past each other.
import ./finding { Finding, examine, is_examined }
import ./interval { around }
import ./joint { are_run_over, check_joints, has_swept_joints }
import ./keep { Access, access_to, check_bans, has_known_names, is_access_to, may_use }
import ./layout { Layout }
import ./passing { PassingFinding, check_names, sides_of }
import ./refusal { Refusal }
import ./run { Run }
import ./run_list { has_both_ways, is_asked_for, runs_of }
import ./sweep { Limit, Verdict }

pub data Survey {
  required_gap: F64,
  tracks: List<Access>,
  runs: List<Run>,
  findings: List<Finding>,
  passings: List<PassingFinding>,
}

pub fn survey(layout: Layout, limit: Limit) -> Survey {
  claim if succeeds {
    layout.required_gap is some(gap) and identical(gap, result.required_gap)
  }

  claim if succeeds { result.tracks.size == layout.tracks.size }
  claim if succeeds {
    every i, access in result.tracks { is_access_to(access, layout.tracks[i], layout) }
  }

  claim if succeeds { result.findings.size == layout.obstacles.size }
  claim if succeeds {
    every i, finding in result.findings {
      is_examined(finding, layout.obstacles[i], result.runs, around(result.required_gap), limit)
    }
  }

  claim if succeeds {
    every track in layout.tracks {
      every wagon in layout.wagons {
        if may_use(wagon.name, track, layout.bans) { has_both_ways(result.runs, track, wagon) }
      }
    }
  }

  claim if succeeds {
    every run in result.runs { is_asked_for(run, layout.tracks, layout.wagons, layout.bans) }
  }

  claim if succeeds { has_swept_joints(result.runs, layout.tracks) }
  claim if succeeds { are_run_over(result.runs, layout.tracks, layout.bans) }

  claim if succeeds { result.passings.size == layout.passings.size }
  claim if succeeds {
    every i, finding in result.passings { finding.sides.name == layout.passings[i].name }
  }

  // A file that was left off the command line mustn't look like a layout that's clear.
  claim if layout.tracks.is_empty() or layout.wagons.is_empty() { fails }
  claim if layout.obstacles.is_empty() and layout.passings.is_empty() { fails }

  // Nor may scenery or a passing that no wagon was run past.
  claim if succeeds { not result.runs.is_empty() }
  claim if succeeds {
    every finding in result.passings { finding.sides.has_wagons() }
  }

  claim if succeeds {
    every ban in layout.bans { has_known_names(ban, layout) }
  }

  // Only the first refusal is reported, so the order of these checks is part of what a user sees.
  // After the gap, it goes from causes to their effects. command/refusals.tests holds it still.
  required_gap = layout.required_gap else fail Refusal.missing("gap")

  // A misspelled keep leaves its wagon on the track, which could trip any of the later checks.
  check_bans(layout)

  // A passing's mistakes come with a file and a line, which says more than that there's no track,
  // or that some track is too short.
  check_names(layout)
  passing_sides = layout.passings.map(passing => sides_of(passing, layout))

  if layout.tracks.is_empty() { fail Refusal.missing("track") }
  if layout.wagons.is_empty() { fail Refusal.missing("wagon") }
  if layout.obstacles.is_empty() and layout.passings.is_empty() {
    fail Refusal.missing("post, wall or area")
  }

  // Keeps are only blamed once there are known to be wagons and tracks, and one passing is only
  // blamed if the layout has some run.
  runs = runs_of(layout.tracks, layout.wagons, layout.bans) catch bad { fail Refusal.misfit(bad) }
  if runs.is_empty() { fail Refusal.nothing_to_run }
  for index, sides in passing_sides { sides.check_wagons(layout.passings[index]) }

  // An overlap is measured with the wagon standing at the track's end, so it has to fit first.
  check_joints(runs, layout.tracks, layout.bans)

  // Nothing is refused from here on, so a mistake never has to wait for the slow part.
  findings = layout.obstacles.map(obstacle => examine(obstacle, runs, around(required_gap), limit))
  passings = passing_sides.map(sides => sides.examine(around(required_gap), limit))
  tracks = layout.tracks.map(track => access_to(track, layout))
  Survey { required_gap, tracks, runs, findings, passings }
}

pub fn Survey.verdict(self) -> Verdict {
  claim (result == :clear)
    == ((every finding in @findings {
      every swept in finding.sweeps.by_run { swept.verdict == :clear }
    })
      and every finding in @passings {
        every swept in finding.sweeps.by_run { swept.verdict == :clear }
      })

  claim every finding in @findings { Int(finding.sweeps.verdict()) <= Int(result) }
  claim every finding in @passings { Int(finding.sweeps.verdict()) <= Int(result) }
  claim result == :clear
    or (any finding in @findings { finding.sweeps.verdict() == result })
    or any finding in @passings { finding.sweeps.verdict() == result }

  scenery = sweep.worst(@findings.map(finding => finding.sweeps.verdict()))
  sweep.worst([scenery, sweep.worst(@passings.map(finding => finding.sweeps.verdict()))])
}
