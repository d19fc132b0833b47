// Lays tracks that meet, and checks which layouts are refused.
import math { pi }
import random
import ./layout { Layout, Obstacle }
import ./model { Line, Rail, Spot }
import ./samples { Site, between, random_rails, rectangle }
import ./survey

data Route { rails: List<Rail>, site: Site, is_loop: Bool = false }

// Returns the part of a track between two distances, as far as the track goes.
fn part_of(rails: [Rail], from: F64, to: F64) -> List<Rail> {
  var part = List<Rail>(), start = 0.0
  for rail in rails {
    (low, high) = (max(from - start, 0.0), min(to - start, rail.length))
    rate = (rail.to - rail.from) / rail.length
    if low < high {
      part.push(Rail {
        length: high - low,
        from: rail.from + rate * low,
        to: rail.from + rate * high,
      })
    }

    start += rail.length
  }

  part
}

fn Route.site_at(self, distance: F64) -> Site {
  origin = @site.place(model.centerline(@rails, distance))
  Site { origin, heading: @site.heading + model.total_turn(part_of(@rails, 0, distance)) }
}

// Returns the same track, written from its other end.
fn Route.reversed(self) -> Route {
  end = @site_at(model.total_length(@rails))
  rails = @rails.reversed().map(rail => Rail { ..rail, from: -rail.to, to: -rail.from })
  Route { ..self, rails, site: Site { ..end, heading: end.heading + pi } }
}

fn Route.line(self) -> Line {
  var spots: List<Spot> = [@site.origin], site = @site
  for rail in @rails {
    steps = 1 + (2.0 * rail.length).to_int_clamped()
    for step in 1..=steps {
      spots.push(site.place(model.centerline([rail], rail.length * F64(step) / F64(steps))))
    }

    site = Route { rails: [rail], site }.site_at(rail.length)
  }

  Line { spots, is_loop: @is_loop }
}

// The wagon with the longest pivot spacing is neither the first nor the last.
fn layout_of(routes: [Route], spacing: F64, post: Spot) -> Layout {
  Layout {
    required_gap: 0.0,
    tracks: List.filled_by(
      routes.size,
      i => samples.track_of(routes[i].rails, routes[i].site, "t{i}"),
    ),
    wagons: [0.5, 1.0, 0.7].map(
      part => samples.wagon_of(part * spacing, rectangle(part * spacing, 4))
    ),
    obstacles: [Obstacle { name: "post", shape: samples.shape_of(samples.post(post.x, post.y)) }],
  }
}

// Returns a length that's often near the one that's needed, or near zero.
fn random_overlap(edit rng: random.Rng, spacing: F64) -> F64 {
  match rng.below(4) {
    0 => between(edit rng, -10, 5)
    1 => spacing + between(edit rng, -10, 10)
    else => between(edit rng, 0, 2.0 * spacing)
  }
}

// Returns a track that follows another for a while, though perhaps beside it or at an angle. It
// then turns off, or goes on from that one's end.
fn random_branch(edit rng: random.Rng, main: Route, spacing: F64) -> Route {
  length = model.total_length(main.rails)
  parting = if rng.chance(0.4) { length } else { between(edit rng, 0, length) }
  from = max(parting - random_overlap(edit rng, spacing), 0.0)
  var site = main.site_at(from)
  match rng.below(8) {
    0 => site.origin = site.place(Spot { x: 0, y: between(edit rng, -0.02, 0.02) })
    1 => site.origin = site.place(Spot { x: 0, y: between(edit rng, -3, 3) })
    2 => site.heading += between(edit rng, -15, 15).to_radians()
    else => {}
  }

  Route { rails: part_of(main.rails, from, parting) + random_rails(edit rng), site }
}

// Returns a plain track, a loop, or one that stops short of closing or goes past its start.
fn random_main(edit rng: random.Rng, spacing: F64) -> Route {
  (rails, site) = (random_rails(edit rng), samples.random_site(edit rng))
  lap = samples.closed(rails)
  excess = random_overlap(edit rng, spacing)
  match rng.below(4) {
    0 => Route { rails: lap, site, is_loop: true }
    1 if excess.abs() > 0.02 => Route {
      rails: part_of(lap + lap, 0, model.total_length(lap) + excess),
      site,
    }
    else => Route { rails, site }
  }
}

test "a layout is refused exactly when the model finds a joint with no overlap" (seed: u32) {
  var rng = random.new(seed)
  spacing = between(edit rng, 10, 150)
  var routes: List<Route> = [random_main(edit rng, spacing)]
  for _ in 0..rng.between(0, 2) {
    routes.push(random_branch(edit rng, routes[rng.below(routes.size)], spacing))
  }

  for edit route in routes {
    if rng.chance(0.5) { route = route.reversed() }
  }

  rng.shuffle(edit routes)
  lines = routes.map(route => route.line())
  _ = survey.survey(layout_of(routes, spacing, Spot { x: 0, y: 0 }), 1) catch _ {
    expect model.has_unswept_joint(lines, spacing, doubt: 1)
    return
  }

  expect not model.has_unswept_joint(lines, spacing, doubt: -1)
}

// This says what the rule is for, and uses none of its numbers.
test "a post that's hit by a wagon taking a turnout is never called clear" (seed: u32) {
  var rng = random.new(seed)
  spacing = between(edit rng, 40, 150)
  main = Route { rails: random_rails(edit rng) + random_rails(edit rng), site: Site {} }
  parting = between(edit rng, 400, model.total_length(main.rails))
  from = parting - max(random_overlap(edit rng, spacing), 0.0)
  beyond = random_rails(edit rng)
  branch = Route { rails: part_of(main.rails, from, parting) + beyond, site: main.site_at(from) }

  // The post is just inside the wagon's side, while its pivots are on either side of the parting.
  through = part_of(main.rails, 0, parting) + beyond
  pivots = model.pivots(through, spacing, parting - spacing * rng.float())
  post = pivots.place(Spot { x: 0, y: if rng.chance(0.5) { 1.95 } else { -1.95 } })
  surveyed = survey.survey(layout_of([main, branch], spacing, post), 1000) catch _ { return }
  expect surveyed.verdict() == :collision
}
