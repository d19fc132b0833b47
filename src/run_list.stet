// Lists the runs on some tracks: every wagon that may use each one, facing each way.
import ./keep { is_kept_off, may_use }
import ./layout { Ban }
import ./run { Misfit, Run, Wagon }
import ./symmetry { is_same_reversed, is_symmetric }
import ./track { Track }

// A wagon that can't stand on a track that it may use.
pub data BadFit { wagon: Text, track: Text, misfit: Misfit }

// The run was made from this track and this wagon alone. So no ban can change it, or its sweeps.
spec fn is_made_of(run: Run, track: Track, wagon: Wagon, is_reversed: Bool) -> Bool {
  opaque
  run.is_of(track, wagon, is_reversed)
    and Run.new(track, wagon, is_reversed) returns made
    and identical(run, made)
}

spec fn has_run(runs: [Run], track: Track, wagon: Wagon, is_reversed: Bool) -> Bool {
  any run in runs { is_made_of(run, track, wagon, is_reversed) }
}

pub spec fn is_asked_for(run: Run, tracks: [Track], wagons: [Wagon], bans: [Ban]) -> Bool {
  any track in tracks {
    any wagon in wagons {
      may_use(wagon.name, track, bans)
        and (is_made_of(run, track, wagon, false) or is_made_of(run, track, wagon, true))
    }
  }
}

pub spec fn has_both_ways(runs: [Run], track: Track, wagon: Wagon) -> Bool {
  has_run(runs, track, wagon, false)
    and (is_symmetric(wagon.outline) or has_run(runs, track, wagon, true))
}

pub fn runs_of(tracks: [Track], wagons: [Wagon], bans: [Ban]) -> List<Run> {
  claim if succeeds {
    every track in tracks {
      every wagon in wagons {
        if may_use(wagon.name, track, bans) { has_both_ways(result, track, wagon) }
      }
    }
  }

  claim if succeeds {
    every run in result { is_asked_for(run, tracks, wagons, bans) }
  }

  var runs = List<Run>()
  for track in tracks {
    for wagon in wagons {
      if is_kept_off(wagon.name, track, bans) { continue }
      runs.push(start_run(track, wagon, false))
      if not is_same_reversed(wagon.outline) { runs.push(start_run(track, wagon, true)) }
    }
  }

  runs
}

fn start_run(track: Track, wagon: Wagon, is_reversed: Bool) -> Run {
  claim if succeeds { is_made_of(result, track, wagon, is_reversed) }

  Run.new(track, wagon, is_reversed) catch misfit {
    fail BadFit { wagon: wagon.name, track: track.name, misfit }
  }
}
