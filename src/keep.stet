// Says which wagons may use which tracks. Each `keep WAGON off TRACK` in the files is a Ban.
import ./layout { Ban, Layout }
import ./refusal { Refusal }
import ./track { Track }

pub spec fn has_known_names(ban: Ban, layout: Layout) -> Bool {
  (any wagon in layout.wagons { wagon.name == ban.wagon })
    and any track in layout.tracks { track.name == ban.track }
}

pub fn check_bans(layout: Layout) {
  claim succeeds == every ban in layout.bans { has_known_names(ban, layout) }

  for ban in layout.bans {
    if not layout.wagons.any(wagon => wagon.name == ban.wagon) {
      fail Refusal.ban(ban, "there's no wagon {ban.wagon}")
    }

    if not layout.tracks.any(track => track.name == ban.track) {
      fail Refusal.ban(ban, "there's no track {ban.track}")
    }
  }
}

pub spec fn may_use(wagon: Str, track: Track, bans: [Ban]) -> Bool {
  every ban in bans { ban.wagon != wagon or ban.track != track.name }
}

pub fn is_kept_off(wagon: Str, track: Track, bans: [Ban]) -> Bool {
  claim result != may_use(wagon, track, bans)

  bans.any(ban => ban.wagon == wagon and ban.track == track.name)
}

// A track, and the names of the wagons that are kept off it.
pub data Access { track: Track, kept_off: List<Text> }

pub spec fn is_access_to(access: Access, track: Track, layout: Layout) -> Bool {
  identical(access.track, track) and every wagon in layout.wagons {
    access.kept_off.has(wagon.name) != may_use(wagon.name, track, layout.bans)
  }
}

pub fn access_to(track: Track, layout: Layout) -> Access {
  claim is_access_to(result, track, layout)

  kept_off = layout.wagons.filter(wagon => is_kept_off(wagon.name, track, layout.bans))
  Access { track, kept_off: kept_off.map(wagon => wagon.name) }
}
