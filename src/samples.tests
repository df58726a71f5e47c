// Small areas for the tests of several modules.
import random
import ./area {
  Altitude, Area, ClockTime, Coordinate, Junction, Level, Lift, Link, Name, QueueMinutes, Run, Spot,
  TravelMinutes,
}

pub fn clock(hour: Int, minute: Int) -> ClockTime { hour * 60 + minute }

pub fn junction(take name: Name, x: Coordinate, y: Coordinate, altitude: Altitude) -> Junction {
  Junction { name, spot: Spot { x, y }, altitude }
}

pub fn lift(
  take name: Name,
  from: Size,
  to: Size,
  closes: ClockTime,
  queue: QueueMinutes,
  ride: TravelMinutes,
) -> Link {
  Link { name, from, to, minutes: ride, kind: :lift(Lift { closes, queue }) }
}

pub fn run(
  take name: Name,
  from: Size,
  to: Size,
  difficulty: Level,
  minutes: TravelMinutes,
) -> Link {
  Link { name, from, to, minutes, kind: :run(Run { difficulty }) }
}

// The junctions of `two_valleys`.
pub const west: Size = 0
pub const peak: Size = 1
pub const ledge: Size = 2
pub const east: Size = 3

// Its links.
pub const west_chair: Size = 0
pub const east_chair: Size = 1
pub const homeward: Size = 2
pub const far_side: Size = 3
pub const gentle: Size = 4
pub const steep: Size = 5

//        Peak
//       /    Ledge
//   West       East
pub fn two_valleys() -> Area {
  var area = Area.new()
  area.add_junction(Junction { ..junction("West", 0, 6, 1000), is_village: true })
  area.add_junction(junction("Peak", 2, 0, 2500))
  area.add_junction(junction("Ledge", 4, 2, 2000))
  area.add_junction(Junction { ..junction("East", 5, 6, 1200), is_village: true })
  area.add_link(lift("West chair", west, peak, closes: clock(16, 30), queue: 5, ride: 12))
  area.add_link(lift("East chair", east, peak, closes: clock(16, 0), queue: 10, ride: 8))
  area.add_link(run("Homeward", peak, west, :blue, 20))
  area.add_link(run("Far side", peak, ledge, :green, 6))
  area.add_link(run("Gentle", ledge, east, :green, 25))
  area.add_link(run("Steep", ledge, east, :red, 9))
  area
}

// Returns an area of six junctions, whose lifts close so near together that they often interfere.
pub fn random_area(seed: u64) -> Area {
  var rng = random.new(seed), area = Area.new()
  for id in 0..6 { area.add_junction(junction("{id}", id, 0, rng.below(5))) }
  first_closing = if rng.below(4) == 0 { 0 } else { clock(16, 0) }
  for _ in 0..rng.below(18) {
    (from, to, minutes) = (rng.below(6), rng.below(6), 1 + rng.below(12))
    link = if rng.below(3) == 0 {
      lift("Lift", from, to, first_closing + rng.below(40), rng.below(6), minutes)
    } else {
      run("Run", from, to, Level.all[rng.below(4)], minutes)
    }

    area.add_link(link) catch _ { continue }
    if link.kind is :run(_) and rng.below(8) == 0 {
      area = area.with_run(area.links.size - 1, is_open: false)
    }
  }

  area
}
