// The last safe departure from every junction, and the route that goes with it.
import ./area { Area, ClockTime, Level, Link, minutes_in_day }

// Who is skiing: the junction that they have to get back to, and the hardest run that they can
// take.
pub data Skier { home: Size, level: Level }

// How late a skier may set off. It's `any_time` if they don't need a lift.
pub type Departure = no_way | by(ClockTime) | any_time

// Returns the last minute of the day that's safe, which orders departures from earliest to latest.
// It's before the day for `no_way`, and after it for `any_time`.
pub fn Departure.lateness(self) -> Int {
  match self {
    :no_way => -1
    :by(time) => time
    :any_time => minutes_in_day
  }
}

// Both lists have an item for each junction.
pub type Timetable {
  pub readonly latest: List<Departure>,
  // It's none at home, and where there's no way home.
  first_link: List<Size?>,
}

// Works back from home, and moves departures later until no link improves on one.
pub fn solve(area: Area, skier: Skier) -> Timetable {
  require skier.home < area.junctions.size

  var timetable = Timetable {
    latest: List.filled(area.junctions.size, Departure.no_way),
    first_link: List<Size?>.filled(area.junctions.size, none),
  }

  timetable.latest[skier.home] = :any_time
  while timetable.improve(area, skier) {}
  timetable
}

// Tries each link once, and returns whether any departure became later.
fn Timetable.improve(edit self, area: Area, skier: Skier) -> Bool {
  var has_improved = false
  for id, link in area.links {
    departure = latest_start(link, skier.level, @latest[link.to])
    if departure.lateness() > @latest[link.from].lateness() {
      @latest[link.from] = departure
      @first_link[link.from] = id
      has_improved = true
    }
  }

  has_improved
}

// Returns how late a skier can start along this link, and still be at its far end in time to leave
// by `onward`. For a lift, that's the time to join its queue.
pub fn latest_start(link: Link, level: Level, onward: Departure) -> Departure {
  match link.kind {
    :run(run) => {
      if not run.is_open or Int(run.difficulty) > Int(level) { return :no_way }
      if onward is :by(time) { by_or_no_way(time - link.minutes) } else { onward }
    }
    :lift(lift) => {
      last_boarding = lift.closes - 1
      match onward {
        :no_way => :no_way
        :by(time) => by_or_no_way(min(last_boarding, time - link.minutes) - lift.queue)
        :any_time => by_or_no_way(last_boarding - lift.queue)
      }
    }
  }
}

fn by_or_no_way(time: Int) -> Departure {
  if time < 0 { :no_way } else { :by(time) }
}

// Returns the links to follow from this junction. It's empty at home, or if there's no way there.
pub fn Timetable.route(self, area: Area, start: Size) -> List<Size> {
  var route = List<Size>(), at = start
  while @first_link[at] is some(id) {
    route.push(id)
    at = area.links[id].to
  }

  route
}
