import ./samples { homeward, steep, two_valleys }

test "a sign has a row for each village and a column for each level" {
  expect text(two_valleys()) == """
    ========================================================================
    East chair: East to Peak, closes at 16:00

    To ride this lift and still get home, join the queue no later than:

    Home village  ● green     ■ blue  ▲ red  ◆ black
    West          don't ride  15:49   15:49  15:49
    East          15:49       15:49   15:49  15:49

    These times are for a day with every run open.

    ========================================================================
    West chair: West to Peak, closes at 16:30

    To ride this lift and still get home, join the queue no later than:

    Home village  ● green     ■ blue  ▲ red  ◆ black
    West          don't ride  16:24   16:24  16:24
    East          16:24       16:24   16:24  16:24

    These times are for a day with every run open.

    """
}

test "each sign allows for the closed runs, and names them" {
  signs =
    text(two_valleys().with_run(homeward, is_open: false).with_run(steep, is_open: false)) else ""
  expect signs.count("Closed runs: Homeward, Steep.") == 2
  expect signs.count("West          don't ride  don't ride  don't ride  don't ride") == 2
}

test "there are no signs without both a lift and a village" {
  expect text(Area.new()) is none

  var area = two_valleys()
  for _ in 0..2 { area.remove_link(0) }
  expect text(area) is none
}
