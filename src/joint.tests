// Lays tracks that meet, and checks which layouts are refused.
import random
import ./checks { survey_of }
import ./layout { Layout, Obstacle }
import ./model { Spot }
import ./run { Wagon }
import ./samples { Route, Site, between, part_of, random_rails, rectangle }
import ./survey

// The wagon with the longest pivot spacing is neither the first nor the last.
fn layout_of(routes: [Route], spacing: F64, post: Spot) -> Layout {
  Layout {
    required_gap: 0.0,
    tracks: List.filled_by(
      routes.size,
      i => samples.track_of(routes[i].rails, routes[i].site, "t{i}"),
    ),
    wagons: [0.5, 1.0, 0.7].map(part => Wagon {
      ..samples.wagon_of(part * spacing, rectangle(part * spacing, 4)),
      name: "w{part}",
    }),
    obstacles: [Obstacle { name: "post", shape: samples.shape_of(samples.post(post.x, post.y)) }],
  }
}

// Returns a length that's often near the one that's needed, or near zero.
fn random_overlap(edit rng: random.Rng, spacing: F64) -> F64 {
  match rng.below(4) {
    0 => between(edit rng, -10, 5)
    1 => spacing + between(edit rng, -10, 10)
    else => between(edit rng, 0, 2.0 * spacing)
  }
}

// Returns a track that follows another for a while, though perhaps beside it or at an angle. It
// then turns off, or goes on from that one's end.
fn random_branch(edit rng: random.Rng, main: Route, spacing: F64) -> Route {
  length = model.total_length(main.rails)
  parting = if rng.chance(0.4) { length } else { between(edit rng, 0, length) }
  from = max(parting - random_overlap(edit rng, spacing), 0.0)
  var site = main.site_at(from)
  match rng.below(8) {
    0 => site.origin = site.place(Spot { x: 0, y: between(edit rng, -0.02, 0.02) })
    1 => site.origin = site.place(Spot { x: 0, y: between(edit rng, -3, 3) })
    2 => site.heading += between(edit rng, -15, 15).to_radians()
    else => {}
  }

  Route { rails: part_of(main.rails, from, parting) + random_rails(edit rng), site }
}

// Returns a plain track, a loop, or one that stops short of closing or goes past its start.
fn random_main(edit rng: random.Rng, spacing: F64) -> Route {
  (rails, site) = (random_rails(edit rng), samples.random_site(edit rng))
  lap = samples.closed(rails)
  excess = random_overlap(edit rng, spacing)
  match rng.below(4) {
    0 => Route { rails: lap, site, is_loop: true }
    1 if excess.abs() > 0.02 => Route {
      rails: part_of(lap + lap, 0, model.total_length(lap) + excess),
      site,
    }
    else => Route { rails, site }
  }
}

test "a layout is refused exactly when the model finds a joint with no overlap" (seed: u32) {
  check_random_joints(seed, 0)
}

test "the model's joints are also refused when wagons are kept off tracks" (seed: u32) {
  check_random_joints(seed, 0.5)
}

fn check_random_joints(seed: u32, ban_chance: F64) {
  var rng = random.new(seed)
  spacing = between(edit rng, 10, 150)
  var routes: List<Route> = [random_main(edit rng, spacing)]
  for _ in 0..rng.between(0, 2) {
    routes.push(random_branch(edit rng, routes[rng.below(routes.size)], spacing))
  }

  check_against_model(edit rng, routes, spacing, ban_chance)
}

// Returns two tracks that share a route, with an overlap of any length at `cut`. A third follows
// the route over their joint, far enough for any wagon.
fn random_bridged(edit rng: random.Rng, spacing: F64) -> (Route, F64, List<Route>) {
  rails = random_rails(edit rng) + random_rails(edit rng) + random_rails(edit rng)
  through = Route { rails, site: Site {} }
  length = model.total_length(rails)
  cut = between(edit rng, 4.0 * spacing, length - 2.0 * spacing)
  from = cut - max(random_overlap(edit rng, spacing), 0.0)
  parts = [(0.0, cut), (from, length), (from - 1.5 * spacing, cut + 1.5 * spacing)]
  (
    through,
    cut,
    parts.map(((a, b)) => Route { rails: part_of(rails, a, b), site: through.site_at(a) }),
  )
}

test "so are those of a wagon that's kept off the track which bridges them" (seed: u32) {
  var rng = random.new(seed)
  spacing = between(edit rng, 40, 110)
  (_, _, routes) = random_bridged(edit rng, spacing)
  check_against_model(edit rng, routes, spacing, 0.3)
}

fn check_against_model(
  edit rng: random.Rng,
  take routes: List<Route>,
  spacing: F64,
  ban_chance: F64,
) {
  for edit route in routes {
    if rng.chance(0.5) { route = route.reversed() }
  }

  rng.shuffle(edit routes)
  lines = routes.map(route => route.line())
  var layout = layout_of(routes, spacing, Spot { x: 0, y: 0 })
  var spacings = routes.map(_ => List<F64>())
  for index, track in layout.tracks {
    for wagon in layout.wagons {
      if rng.chance(ban_chance) {
        layout.bans.push(Ban { wagon: wagon.name, track: track.name, file: "", line: 1 })
      } else {
        spacings[index].push(wagon.spacing.middle())
      }
    }
  }

  if spacings.all(allowed => allowed.is_empty()) {
    expect survey.survey(layout, 1) fails :nothing_to_run
    return
  }

  _ = survey.survey(layout, 1) catch refusal {
    found = joint_of(refusal)
    (own, onto) = (index_of(found.track, layout), index_of(found.onto, layout))
    expect layout.wagons.any(
      wagon => wagon.name == found.wagon and wagon.spacing.has(found.spacing)
    )
    if refusal is :joint_for_wagon(_) {
      expect not model.has_unswept_joint(lines, index => spacings[index], doubt: -1)
      expect model.strands_wagon(lines, index => spacings[index], found.spacing, doubt: 1)
      expect spacings[own].has(found.spacing) and spacings[onto].has(found.spacing)
    } else {
      expect model.has_unswept_joint(lines, index => spacings[index], doubt: 1)
      expect spacings[own].max() == found.spacing
    }

    return
  }

  expect not model.has_unswept_joint(lines, index => spacings[index], doubt: -1)
  for wagon in layout.wagons {
    expect not model.strands_wagon(
      lines,
      index => spacings[index],
      wagon.spacing.middle(),
      doubt: -1,
    )
  }
}

fn joint_of(refusal: Refusal) -> Joint {
  match refusal {
    :joint(found) | :joint_for_wagon(found) => found
    else => panic("it was refused for another reason")
  }
}

fn index_of(name: Str, layout: Layout) -> Int {
  layout.tracks.find_where(track => track.name == name) else panic("there's no such track")
}

// This says what the rule is for, and uses none of its numbers.
test "a post that's hit by a wagon taking a turnout is never called clear" (seed: u32) {
  var rng = random.new(seed)
  spacing = between(edit rng, 40, 150)
  main = Route { rails: random_rails(edit rng) + random_rails(edit rng), site: Site {} }
  parting = between(edit rng, 400, model.total_length(main.rails))
  from = parting - max(random_overlap(edit rng, spacing), 0.0)
  beyond = random_rails(edit rng)
  branch = Route { rails: part_of(main.rails, from, parting) + beyond, site: main.site_at(from) }

  // The post is just inside the wagon's side, while its pivots are on either side of the parting.
  through = part_of(main.rails, 0, parting) + beyond
  pivots = model.pivots(through, spacing, parting - spacing * rng.float())
  post = pivots.place(Spot { x: 0, y: if rng.chance(0.5) { 1.95 } else { -1.95 } })
  surveyed = survey.survey(layout_of([main, branch], spacing, post), 1000) catch _ { return }
  expect surveyed.verdict() == :collision
}

test "nor is one that's hit over a joint, whatever else the wagon is kept off" (seed: u32) {
  var rng = random.new(seed)
  spacing = between(edit rng, 40, 110)
  (through, cut, routes) = random_bridged(edit rng, spacing)
  hitter = rng.below(3)
  own = [0.5, 1.0, 0.7][hitter] * spacing
  pivots = model.pivots(through.rails, own, cut - own * rng.float())
  post = pivots.place(Spot { x: 0, y: if rng.chance(0.5) { 1.95 } else { -1.95 } })
  var layout = layout_of(routes, spacing, post)

  // A short body can't reach the post from either side of the joint.
  layout.wagons[hitter].outline = samples.wagon_of(own, rectangle(4, 4)).outline
  for index, wagon in layout.wagons {
    for track in if index == hitter { layout.tracks[2..] } else { layout.tracks[..] } {
      if rng.chance(0.5) {
        layout.bans.push(Ban { wagon: wagon.name, track: track.name, file: "", line: 1 })
      }
    }
  }

  surveyed = survey.survey(layout, 1000) catch _ { return }
  expect any index, run in surveyed.runs {
    run.wagon_name == layout.wagons[hitter].name
      and surveyed.findings[0].sweeps.by_run[index].verdict == :collision
  }
}

fn joint_in(tracks: Str, pivots: Str = "280") -> Joint? {
  text = "gap 3 wagon coach pivots {pivots} body 400 30 post far 0,-9000 diameter 1 {tracks}"
  _ = survey_of(text, limit: 1) catch refusal { return joint_of(refusal) }
  none
}

const main_line = "track main from 0,0 heading 0 straight 1500 "

test "an end leads onto track up to exactly 2 mm and 10 degrees, from 5 mm out" {
  (start, is_refused) = each(
    ("1507,0 heading 0", true),
    ("1507.0001,0 heading 0", false),
    ("-7,0 heading 180", true),
    ("-7.0001,0 heading 180", false),
    ("600,2 heading 0", true),
    ("600,2.0001 heading 0", false),
    ("600,-2 heading 180", true),
    ("600,0 heading 10", true),
    ("600,0 heading 10.001", false),
    ("600,0 heading -190", true),
    ("600,0 heading -190.001", false),
    ("3,0 heading 0", true),
    ("2.9999,0 heading 0", false),
  )

  found = joint_in(main_line + "track branch from {start} arc left 500 angle 60")
  expect (found is not none) == is_refused
}

test "an overlap keeps within exactly 0.01 mm, for exactly the pivots' spacing" {
  (branch, is_refused) = each(
    ("300,0.01 heading 0 straight 280 arc left 500 angle 60", false),
    ("300,0.0101 heading 0 straight 280 arc right 500 angle 60", true),
    ("300,0.01 heading 0 straight 279.9 arc left 500 angle 60", true),
    ("300,0 heading 0 straight 276.9 arc left 500 angle 60", false),
    ("300,0 heading 0 straight 276.8 arc left 500 angle 60", true),
    ("1220.01,0 heading 0 straight 900", false),
    ("1220.011,0 heading 0 straight 900", true),
  )

  expect (joint_in(main_line + "track branch from {branch}") is not none) == is_refused
}

test "on a curve, the overlap is measured in a straight line" {
  // A chord of 280 mm spans 32.5204 degrees.
  (angle, is_refused) = each(("32.521", false), ("32.518", true))
  helix = "track helix from 0,0 heading 0 arc left 500 angle 360 arc left 500 angle {angle}"
  expect (joint_in(helix) is not none) == is_refused
}

test "a helix doesn't overlap itself by being next to itself, however short the wagon" {
  expect joint_in("track circle from 0,0 heading 0 arc left 500 angle 359.99", "0.001") is not none
}

test "a short bulge is found anywhere in an overlap, in either track" {
  // These rise by 0.0098 mm and 0.0104 mm.
  (length, is_refused) = each((0.99, false), (1.02, true))
  bulge =
    "arc left 100 length {length} arc right 100 length {2.0 * length} arc left 100 length {length}"
  plain = "straight {each(1..145)}"
  (main, branch) = each((plain, "{plain} {bulge}"), ("{plain} {bulge}", plain))
  found = joint_in(
    "track main from 0,0 heading 0 straight 300 {main} straight 900 "
      + "track branch from 300,0 heading 0 {branch} straight 300 arc left 500 angle 60",
    pivots: "150",
  )

  expect (found is not none) == is_refused
}

test "an end may overlap any track that it leads onto, but no other" {
  branch = "track branch from 300,0 heading 0 straight 300 arc left 500 angle 60 "
  beside = "track beside from 0,1 heading 0 straight 1500 "
  expect joint_in(beside + main_line + branch) is none

  twin = "track twin from 300,0 heading 0 straight 900 "
  expect joint_in(branch + twin + beside) is some(found) and found.onto == "beside"
}

test "tracks that only cross, or set off together, are accepted" {
  other = each(
    "700,-300 heading 90 straight 600",
    "300,-30 heading 5 straight 900",
    "0,0 heading 0 arc left 500 angle 60",
  )
  expect joint_in(main_line + "track other from {other}") is none
}

test "an overlap may run over the joint of a loop" {
  circle = "track circle from 0,0 heading 0 arc left 500 angle 359.9991 loop "
  spur = "track spur from -86.824,7.596 heading -10 arc left 500 angle 40 straight 300"
  expect joint_in(circle + spur) is none
}

test "a reversing loop overlaps its own stem in the opposite direction" {
  balloon = "track balloon from 0,0 heading 0 straight 900 "
    + "arc right 500 angle 60 arc left 500 angle 300 arc right 500 angle 60 "
  expect joint_in(balloon + "straight 280") is none
  expect joint_in(balloon + "straight 270") is some(found) and found.end == :end
}

test "keeping a wagon off the track that an end leads onto doesn't shorten that end's overlap" {
  tracks = main_line + "track branch from 500,0 heading 0 straight 100 arc left 500 angle 60 "
  rest =
    tracks + "wagon van pivots 60 body 100 30 keep coach off main " + each("", "keep van off main")
  expect joint_in(rest) is some(found) and found.track == "branch" and found.spacing == 280.0
}
