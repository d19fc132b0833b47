// The reasons for refusing a layout that was read without a mistake, and how each is worded.
import ./joint { Joint }
import ./layout { Ban, Passing }
import ./plane { coordinates }
import ./run_list { BadFit }

pub type Refusal =
  | missing(Text)
  | misfit(BadFit)
  | joint(Joint)            // The end overlaps no track that it leads onto.
  | joint_for_wagon(Joint)  // It overlaps one, but none that this wagon may use.
  | passing(Passing, problem: Text)
  | ban(Ban, problem: Text)
  | nothing_to_run

pub fn explain(refusal: Refusal) -> Text {
  match refusal {
    :missing(what) => "the files have no {what}"
    :misfit(bad) => explain_misfit(bad)
    :joint(joint) => explain_joint(joint, "no wagon would")
    :joint_for_wagon(joint) => explain_joint(joint, "wagon {joint.wagon} wouldn't")
    :passing(passing, problem) => "{passing.file}:{passing.line}: passing {passing.name}: {problem}"
    :ban(ban, problem) => "{ban.file}:{ban.line}: keep {ban.wagon} off {ban.track}: {problem}"
    :nothing_to_run => "every wagon is kept off every track, so there's nothing to check"
  }
}

fn explain_misfit(bad: BadFit) -> Text {
  match bad.misfit {
    :curve_too_tight => "the pivots of wagon {bad.wagon} must be nearer together than the diameter "
      + "of the tightest curve on track {bad.track}"
    :track_too_short => "track {bad.track} must be longer than the pivots of wagon {bad.wagon} "
      + "need to stand on it"
  }
}

fn explain_joint(joint: Joint, who: Str) -> Text {
  remedy = if joint.onto == joint.track {
    "Close the loop, or overlap the track with itself"
  } else {
    "Overlap the tracks"
  }

  "the {joint.end.name} of track {joint.track}, at {coordinates(joint.at, 3)}, leads onto track "
    + "{joint.onto}, and {who} be run over that joint. {remedy} by "
    + "{joint.spacing.round_to(3)} mm, measured in a straight line from there"
}
