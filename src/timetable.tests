import random
import ./area { Lift }
import ./model
import ./random_samples { random_area }
import ./samples {
  clock, east_chair, gentle, homeward, junction, ledge, lift, long, long_and_short, low, short,
  steep, top, two_valleys, vale, west, with_closing, with_end_of_day, with_gondola,
}
import ./wording { departure_text }

test "each level has its own times" {
  area = two_valleys()

  // East chair closes at 16:00, so its last rider boards at 15:59, after 10 minutes in the queue.
  expect solve(area, Skier { home: west, level: :blue }).latest
    == [Departure.any_time, :any_time, :by(clock(15, 24)), :by(clock(15, 49))]
  expect solve(area, Skier { home: west, level: :red }).latest
    == [Departure.any_time, :any_time, :by(clock(15, 40)), :by(clock(15, 49))]
  expect solve(area, Skier { home: west, level: :green }).latest
    == [Departure.any_time, :no_way, :no_way, :no_way]
}

test "the route is the one that allows the latest start" {
  area = two_valleys()
  blue = Skier { home: west, level: :blue }
  red = Skier { home: west, level: :red }
  expect solve(area, blue).route(area, blue, ledge) == [gentle, east_chair, homeward]
  expect solve(area, red).route(area, red, ledge) == [steep, east_chair, homeward]
  expect solve(area, red).route(area, red, west).is_empty()
}

test "closing a run brings times forward, or cuts places off" {
  skier = Skier { home: west, level: :red }
  expect solve(two_valleys().with_run(steep, is_open: false), skier).latest[ledge]
    == :by(clock(15, 24))
  expect solve(two_valleys().with_run(homeward, is_open: false), skier).latest[ledge] == :no_way
}

// Three junctions, with a lift from each to the next. The last is home.
fn two_lifts(first_closes: ClockTime, second_closes: ClockTime, margin: u8 = 0) -> Departure {
  var area = Area.new()
  for id in 0..3 { area.add_junction(junction("{id}", id, 0, 1000)) }
  area.add_link(lift("First", 0, 1, first_closes, queue: 3, ride: 10))
  area.add_link(lift("Second", 1, 2, second_closes, queue: 5, ride: 10))
  solve(with_end_of_day(area, margin: margin), Skier { home: 2, level: :green }).latest[0]
}

test "whichever lift is tighter sets the time, and both queues count" {
  expect two_lifts(clock(15, 0), clock(17, 0)) == :by(clock(14, 56))
  expect two_lifts(clock(17, 0), clock(15, 0)) == :by(clock(14, 41))
}

test "the margin counts once, however many lifts there are" {
  expect two_lifts(clock(15, 0), clock(17, 0), margin: 10) == :by(clock(14, 46))
  expect two_lifts(clock(17, 0), clock(15, 0), margin: 10) == :by(clock(14, 31))
  expect two_lifts(clock(15, 0), clock(15, 15), margin: 120) == :by(clock(12, 56))
}

test "times don't run over either end of the day" {
  expect two_lifts(clock(23, 59), clock(23, 59)) == :by(clock(23, 40))
  expect two_lifts(clock(23, 59), clock(0, 19)) == :by(0)
  expect two_lifts(clock(23, 59), clock(0, 18)) == :no_way
  expect two_lifts(clock(0, 0), clock(23, 59)) == :no_way
}

// Returns the times of Top and Low, in an area like `long_and_short`.
fn top_and_low(area: Area, level: Level) -> List<Text> {
  latest = solve(area, Skier { home: vale, level }).latest
  [departure_text(latest[top]), departure_text(latest[low])]
}

test "a run has to be started before it closes, and may be finished after" {
  area = with_closing(with_closing(long_and_short(), long, clock(15, 30)), short, clock(16, 5))
  expect top_and_low(area, :blue) == ["16:04", "15:49"]
  expect top_and_low(area, :green) == ["15:29", "15:14"]
}

test "a run can close at either end of the day" {
  expect top_and_low(with_closing(long_and_short(), long, 0), :green) == ["no way", "no way"]
  expect top_and_low(with_closing(long_and_short(), long, 1), :green) == ["00:00", "no way"]
  expect top_and_low(with_closing(long_and_short(), long, clock(23, 59)), :green)
    == ["23:58", "15:54"]
}

test "every run has to be finished by dusk, but not every lift" {
  area = with_end_of_day(long_and_short(), dusk: clock(16, 30))
  expect top_and_low(area, :blue) == ["16:21", "15:54"]
  expect top_and_low(area, :green) == ["15:35", "15:20"]

  with_lift = with_end_of_day(with_gondola(clock(17, 0)), dusk: clock(16, 30))
  expect top_and_low(with_lift, each(:green, :blue)) == ["16:59", "15:54"]
}

test "dusk can be at either end of the day" {
  (dusk, time) = each((0, "no way"), (8, "no way"), (9, "00:00"), (clock(23, 59), "23:50"))
  expect top_and_low(with_end_of_day(long_and_short(), dusk), :blue)[0] == time
}

test "the time shown works by the route shown, and a minute later nothing does" (
  seed: u64,
  level: Level,
) {
  area = random_area(seed)
  for home in 0..6 {
    skier = Skier { home, level }
    timetable = solve(area, skier)
    for start, departure in timetable.latest {
      if departure is not :any_time {
        expect not model.gets_home(
          area,
          skier,
          start,
          model.delayed(area, departure.lateness() + 1),
        )
      }

      if departure is :no_way { continue }
      var at: Size = start, now = model.delayed(area, departure.lateness())
      for id in timetable.route(area, skier, start) {
        expect area.links[id].from == at
        now = model.arrival(area, area.links[id], level, now) else panic("stuck at {at}")
        at = area.links[id].to
      }

      expect at == home
    }
  }
}

test "a skier who loses the margin bit by bit, anywhere on the way, gets home" (
  seed: u64,
  level: Level,
) {
  (area, skier) = (random_area(seed), Skier { home: 0, level })
  timetable = solve(area, skier)
  var rng = random.new(seed)
  for start, departure in timetable.latest {
    if departure is :no_way { continue }
    var now = departure.lateness(), left: Int = area.end_of_day.margin
    for id in timetable.route(area, skier, start) {
      // Some time is lost before the link or in its queue, and some on the link itself.
      before = rng.below(left + 1)
      during = rng.below(left - before + 1)
      left -= before + during
      link = area.links[id]
      now += before
      match link.kind {
        :lift(Lift { closes, queue }) => {
          now += queue
          expect now < closes
        }
        :run(it) => expect it.closes is none or (it.closes is some(closes) and now < closes)
      }

      now += link.minutes + during
      if link.kind is :run(_) and area.end_of_day.dusk is some(dusk) { expect now <= dusk }
    }
  }
}

test "no route gets home sooner than the one shown, however the lifts interfere" (
  seed: u64,
  level: Level,
) {
  area = random_area(seed)
  for home in 0..6 {
    skier = Skier { home, level }
    timetable = solve(area, skier)
    for start, departure in timetable.latest {
      var now = model.delayed(area, if departure is :by(time) { time } else { 0 })
      soonest = model.soonest_home(area, skier, start, now, is_any_time: departure is :any_time)
      route = timetable.route(area, skier, start)
      for id in route {
        now = model.arrival(area, area.links[id], level, now) else panic("link {id} can't be taken")
      }

      expect if departure is :no_way { route.is_empty() } else { soonest == now }
    }
  }
}

test "closing any run makes no time later" (seed: u64, level: Level) {
  area = random_area(seed)
  skier = Skier { home: 0, level }
  before = solve(area, skier).latest
  for id, link in area.links {
    if link.kind is :lift(_) { continue }
    for at, after in solve(area.with_run(id, is_open: false), skier).latest {
      expect after.lateness() <= before[at].lateness()
    }
  }
}

test "a new or an earlier closing time or dusk, or more margin, makes no time later" (
  seed: u64,
  level: Level,
) {
  (area, skier) = (random_area(seed), Skier { home: 0, level })
  EndOfDay { dusk, margin } = area.end_of_day
  var rng = random.new(seed)
  time: ClockTime = [0, clock(16, 0)][rng.below(2)] + rng.below(90)
  var stricter: List<Area> = [
    with_end_of_day(area, min(time, dusk else time), margin),
    with_end_of_day(area, dusk, margin + rng.below(121 - margin)),
  ]
  for id, link in area.links {
    if link.kind is :run(it) {
      stricter.push(with_closing(area, id, min(time, it.closes else time)))
    }
  }

  before = solve(area, skier).latest
  for changed in stricter {
    for at, after in solve(changed, skier).latest {
      expect after.lateness() <= before[at].lateness()
    }
  }
}
