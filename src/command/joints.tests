// Tracks that meet, with and without wagons kept off them. ../joint.tests tries the rule's exact
// limits, and checks it against the model.
import server/scenarios { CommandResult, read_file, run_command, write_file }
import ../main { coach_and_van, refused, run_layout, run_with, with_tool }

test "a track that leads onto track without overlapping it is refused" with scenarios {
  (tracks, scenery, names) = each(
    (
      "track main from 0,0 heading 0 straight 1500 "
        + "track branch from 600,0 heading 0 arc left 500 angle 60",
      "post signal 600,20 diameter 1",
      "the start of track branch, at 600.000,0.000, leads onto track main",
    ),
    (
      "track eastern from 0,-500 heading 0 arc left 500 angle 90 "
        + "track northern from 0,500 heading 0 arc right 500 angle 90",
      "post signal 470,0 diameter 1",
      "the end of track eastern, at 500.000,0.000, leads onto track northern",
    ),
  )

  with_tool(() => {
    write_file("track", tracks)
    expect run_with(scenery, "--svg plan.svg") == refused(
      "{names}, and no wagon would be run over that joint. Overlap the tracks by 280 mm, measured "
        + "in a straight line from there"
    )
    expect read_file("plan.svg") is none
  })
}

test "a circle that misses closing is refused" with scenarios {
  with_tool(() => {
    write_file("track", "track circle from 500,0 heading 90 arc left 500 angle 359.99")
    expect run_with("post signal 470,0 diameter 1") == refused(
      "the start of track circle, at 500.000,0.000, leads onto track circle, and no wagon would be "
        + "run over that joint. Close the loop, or overlap the track with itself by 280 mm, "
        + "measured in a straight line from there"
    )
  })
}

test "a turnout whose tracks overlap is swept" with scenarios {
  with_tool(() => {
    write_file(
      "track",
      """
        track main from 0,0 heading 0 straight 1500
        track branch from 300,0 heading 0 straight 300 arc left 500 angle 60
        """,
    )
    expect run_with("post signal 600,20 diameter 1") == CommandResult {
      exit_code: 1,
      stdout: """
        Required gap: 3 mm
        Track main: 1500.000 mm, open, ends at 1500.000,0.000 heading 0.000
        Track branch: 823.599 mm, open, ends at 1033.013,250.000 heading 60.000

        Obstacle  Verdict    Smallest gap  Wagon  Track   Position  Near
        signal    collision             0  coach  branch    98.942  600.0,20.0

        signal, passed by coach on branch: smallest gap 0
          uncertain   61.966  to   61.971  near 600.0,20.0
          too close   61.971  to   98.942  near 600.0,20.0
          collision   98.942  to  284.629  near 600.0,20.0
          too close  284.629  to  297.347  near 600.0,20.0
          uncertain  297.347  to  297.348  near 600.0,20.0

        Result: COLLISION (obstacles: 1 collision)

        """,
    }
  })
}

test "an end only overlaps by the longest wagon that may use its own track" with scenarios {
  text = coach_and_van + """
    track main from 0,0 heading 0 straight 1500
    track spur from 500,0 heading 0 straight 100 arc left 250 angle 90 straight 300
    keep coach off spur
    post signal -80,30 diameter 1
    """

  expect run_layout(text) == CommandResult {
    exit_code: 0,
    stdout: """
      Required gap: 3 mm
      Track main: 1500.000 mm, open, ends at 1500.000,0.000 heading 0.000
      Track spur: 792.699 mm, open, ends at 850.000,550.000 heading 90.000; not for coach

      Obstacle  Verdict      Smallest gap  Wagon  Track  Position  Near
      signal    clear    35.084 to 35.086  coach  main      0.000  -80.0,30.0

      Result: CLEAR (obstacles: 1 clear)

      """,
  }

  changed = text.replace("500,0 heading 0 straight 100", "555,0 heading 0 straight 45")

  expect run_layout(changed) == refused(
    "the start of track spur, at 555.000,0.000, leads onto track main, and no wagon would be run "
      + "over that joint. Overlap the tracks by 60 mm, measured in a straight line from there"
  )
}

// Tracks a and b meet end to end, where a coach would hit the signal. The bridge overlaps both.
const bridged = coach_and_van + """
  track a from 0,0 heading 0 straight 600 arc left 400 angle 10
  track b from 669.459271,6.076899 heading 10 arc left 400 angle 10 straight 600
  track bridge from 300,0 heading 0 straight 300 arc left 400 angle 20 straight 300
  post signal 664.6,33.6 diameter 1
  keep coach off bridge

  """

test "a track that a wagon is kept off doesn't carry it over a joint" with scenarios {
  with_tool(() => {
    write_file("layout.txt", bridged)
    expect run_command("layout.txt --svg plan.svg") == refused(
      "the end of track a, at 669.459,6.077, leads onto track b, and wagon coach wouldn't be run "
        + "over that joint. Overlap the tracks by 210 mm, measured in a straight line from there"
    )
    expect read_file("plan.svg") is none
  })
}

test "a later end that overlaps nothing is named before such a joint" with scenarios {
  ran = run_layout(bridged + "track circle from 0,900 heading 0 arc left 500 angle 359.99")
  expect ran.exit_code == 2 and ran.stderr.contains("the start of track circle")
}

test "a wagon needs no overlap if it's kept off all that an end leads onto" with scenarios {
  expect run_layout(bridged + "keep coach off b\n") == CommandResult {
    exit_code: 0,
    stdout: """
      Required gap: 3 mm
      Track a: 669.813 mm, open, ends at 669.459,6.077 heading 10.000
      Track b: 669.813 mm, open, ends at 1300.624,229.335 heading 20.000; not for coach
      Track bridge: 739.626 mm, open, ends at 1018.716,126.729 heading 20.000; not for coach

      Obstacle  Verdict    Smallest gap  Wagon  Track   Position  Near
      signal    clear    8.822 to 8.823  van    bridge   339.481  664.6,33.6

      Result: CLEAR (obstacles: 1 clear)

      """,
  }
}

test "a wagon's own tracks only overlap by its own pivot spacing" with scenarios {
  text = coach_and_van + """
    track a from 0,0 heading 0 straight 600
    track b from 535,0 heading 0 straight 65 arc left 400 angle 20 straight 600
    track bridge from 300,0 heading 0 straight 300 arc left 400 angle 20 straight 300
    keep van off bridge
    post signal -80,30 diameter 1
    """

  expect run_layout(text) == CommandResult {
    exit_code: 0,
    stdout: """
      Required gap: 3 mm
      Track a: 600.000 mm, open, ends at 600.000,0.000 heading 0.000
      Track b: 804.626 mm, open, ends at 1300.624,229.335 heading 20.000
      Track bridge: 739.626 mm, open, ends at 1018.716,126.729 heading 20.000; not for van

      Obstacle  Verdict      Smallest gap  Wagon  Track  Position  Near
      signal    clear    35.084 to 35.086  coach  a         0.000  -80.0,30.0

      Result: CLEAR (obstacles: 1 clear)

      """,
  }

  changed = text.replace("535,0 heading 0 straight 65", "545,0 heading 0 straight 55")

  expect run_layout(changed) == refused(
    "the end of track a, at 600.000,0.000, leads onto track b, and wagon van wouldn't be run over "
      + "that joint. Overlap the tracks by 60 mm, measured in a straight line from there"
  )
}
