// Small, fixed areas for the tests of several modules. random_samples.tests has the random ones.
import ./area {
  Altitude, Area, ClockTime, Coordinate, EndOfDay, Junction, Level, Lift, Link, MarginMinutes, Name,
  QueueMinutes, Run, Spot, TravelMinutes,
}

pub fn clock(hour: Int, minute: Int) -> ClockTime { hour * 60 + minute }

pub fn junction(take name: Name, x: Coordinate, y: Coordinate, altitude: Altitude) -> Junction {
  Junction { name, spot: Spot { x, y }, altitude }
}

pub fn lift(
  take name: Name,
  from: Size,
  to: Size,
  closes: ClockTime,
  queue: QueueMinutes,
  ride: TravelMinutes,
) -> Link {
  Link { name, from, to, minutes: ride, kind: :lift(Lift { closes, queue }) }
}

pub fn run(
  take name: Name,
  from: Size,
  to: Size,
  difficulty: Level,
  minutes: TravelMinutes,
) -> Link {
  Link { name, from, to, minutes, kind: :run(Run { difficulty }) }
}

// Returns this area with a closing time for one of its runs.
pub fn with_closing(take area: Area, id: Size, closes: ClockTime) -> Area {
  :run(it) = area.links[id].kind else panic("link {id} isn't a run")
  area.change_link(id, Link { ..area.links[id], kind: :run(Run { ..it, closes }) })
  area
}

pub fn with_end_of_day(
  take area: Area,
  dusk: ClockTime? = none,
  margin: MarginMinutes = 0,
) -> Area {
  area.set_end_of_day(EndOfDay { dusk, margin })
  area
}

// The junctions of `two_valleys`.
pub const west: Size = 0
pub const peak: Size = 1
pub const ledge: Size = 2
pub const east: Size = 3

// Its links.
pub const west_chair: Size = 0
pub const east_chair: Size = 1
pub const homeward: Size = 2
pub const far_side: Size = 3
pub const gentle: Size = 4
pub const steep: Size = 5

//        Peak
//       /    Ledge
//   West       East
pub fn two_valleys() -> Area {
  var area = Area.new()
  area.add_junction(Junction { ..junction("West", 0, 6, 1000), is_village: true })
  area.add_junction(junction("Peak", 2, 0, 2500))
  area.add_junction(junction("Ledge", 4, 2, 2000))
  area.add_junction(Junction { ..junction("East", 5, 6, 1200), is_village: true })
  area.add_link(lift("West chair", west, peak, closes: clock(16, 30), queue: 5, ride: 12))
  area.add_link(lift("East chair", east, peak, closes: clock(16, 0), queue: 10, ride: 8))
  area.add_link(run("Homeward", peak, west, :blue, 20))
  area.add_link(run("Far side", peak, ledge, :green, 6))
  area.add_link(run("Gentle", ledge, east, :green, 25))
  area.add_link(run("Steep", ledge, east, :red, 9))
  area
}

// Returns `two_valleys` with a drag from Peak to Spur, where each level has its own run to East.
// The harder the run, the quicker it is, and a green skier can get back to West too.
pub fn four_levels() -> Area {
  var area = two_valleys()
  area.add_junction(junction("Spur", 4, 0, 2800))
  area.add_link(lift("Spur drag", peak, spur, closes: clock(17, 0), queue: 2, ride: 5))
  area.add_link(run("Road", spur, east, :green, 40))
  area.add_link(run("Bowl", spur, east, :blue, 30))
  area.add_link(run("Face", spur, east, :red, 20))
  area.add_link(run("Gully", spur, east, :black, 10))
  area.add_link(run("Track", peak, west, :green, 50))
  area
}

pub const spur: Size = 4

// The junctions of `long_and_short` and `one_chair`, and their runs.
pub const top: Size = 0
pub const vale: Size = 1
pub const low: Size = 2
pub const long: Size = 1
pub const short: Size = 2

//      Top
//   Vale
//        Low
fn top_vale_and_low(links: [Link]) -> Area {
  var area = Area.new()
  area.add_junction(junction("Top", 2, 0, 2000))
  area.add_junction(Junction { ..junction("Vale", 1, 3, 1000), is_village: true })
  area.add_junction(junction("Low", 3, 4, 800))
  for link in links { area.add_link(link) }
  area
}

// Every level can get home here, and a blue skier has two runs to choose from.
pub fn long_and_short() -> Area {
  top_vale_and_low([
    lift("Chair", low, top, closes: clock(16, 0), queue: 5, ride: 10),
    run("Long", top, vale, :green, 55),
    run("Short", top, vale, :blue, 9),
  ])
}

// Returns `long_and_short` with a lift from Top to Vale, which is quicker than either run.
pub fn with_gondola(closes: ClockTime) -> Area {
  var area = long_and_short()
  area.add_link(lift("Gondola", top, vale, closes, queue: 0, ride: 5))
  area
}

// This is for trying one gate's times. A green skier can't get home here, and the other levels can.
pub fn one_chair(closes: ClockTime = clock(16, 0), queue: QueueMinutes = 7) -> Area {
  top_vale_and_low([
    lift("Chair", low, top, closes, queue, ride: 10),
    run("Long", top, vale, :blue, 33),
    run("Short", top, vale, :red, 9),
  ])
}
