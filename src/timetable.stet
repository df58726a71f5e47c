// The last safe departure from every junction, and the quickest route home at that time.
part proofs/timetable

import ./area { Area, ClockTime, EndOfDay, Level, Link, minutes_in_day }
import ./journey {
  Delay, arrival, can_take, duration, gets_home, gets_home_despite, is_as_strict, keeps_margin,
  minutes_lost, never_closes,
}
import ./quickest

// Who is skiing: the junction that they have to get back to, and the hardest run that they can
// take.
pub data Skier { home: Size, level: Level }

// How late a skier may set off. It's `any_time` if neither a closing time nor dusk can stop them.
pub type Departure = no_way | by(ClockTime) | any_time

// Returns the last minute of the day that's safe, which orders departures from earliest to latest.
// It's before the day for `no_way`, and after it for `any_time`.
pub fn Departure.lateness(self) -> Int {
  match self {
    :no_way => -1
    :by(time) => time
    :any_time => minutes_in_day
  }
}

// Says whether setting off at this minute is in time.
pub spec fn allows(departure: Departure, now: Int) -> Bool {
  now >= 0 and match departure {
    :no_way => false
    :by(time) => now <= time
    :any_time => true
  }
}

// `latest` has an item for each junction.
pub type Timetable { pub readonly latest: List<Departure> }

// Works back from home, and moves departures later until no link improves on one.
pub fn solve(area: Area, skier: Skier) -> Timetable {
  require skier.home < area.junctions.size

  claim is_solved(area, skier, result)
  claim terminates

  var timetable = Timetable { latest: List.filled(area.junctions.size, Departure.no_way) }
  timetable.latest[skier.home] = :any_time
  loop {
    // Each time is already safe, and the rounds only make it later.
    invariant is_backed(area, skier, timetable)
    decreases room_to_improve(timetable.latest)

    if not timetable.improve(area, skier) { return timetable }
  }
}

// Tries each link once, and returns whether any departure became later.
fn Timetable.improve(edit self, area: Area, skier: Skier) -> Bool {
  proved require is_backed(area, skier, self)

  claim is_backed(area, skier, self)
  claim if result { room_to_improve(@latest) < room_to_improve(old @latest) }
  claim result or every link in area.links { is_no_better(area, link, skier.level, @latest) }

  var has_improved = false
  for link in area.links {
    invariant room_to_improve(@latest) + (if has_improved { 1 } else { 0 })
      <= room_to_improve(old @latest)

    // A link never allows a later time than its far end has. This rules out most of them quickly.
    if @latest[link.to].lateness() <= @latest[link.from].lateness() { continue }

    departure = latest_start(link, skier.level, area.end_of_day, @latest[link.to])
    if departure.lateness() > @latest[link.from].lateness() {
      @latest[link.from] = departure
      has_improved = true
    }
  }

  has_improved
}

// Returns how late a skier can start along this link, and still be at its far end in time to leave
// by `onward`. For a lift, that's the time to join its queue.
//
// The margin comes off each closing time and off dusk. It's already in `onward`, and so it only
// counts once.
pub fn latest_start(
  link: Link,
  level: Level,
  end_of_day: EndOfDay,
  onward: Departure,
) -> Departure {
  EndOfDay { dusk, margin } = end_of_day
  match link.kind {
    :run(run) => {
      if not run.suits(level) { return :no_way }
      finish = if dusk is some(time) { onward.no_later_than(time - margin) } else { onward }
      start = finish.earlier_by(link.minutes)
      if run.closes is some(closes) { start.no_later_than(closes - 1 - margin) } else { start }
    }
    :lift(lift) => {
      boarding = onward.earlier_by(link.minutes).no_later_than(lift.closes - 1 - margin)
      boarding.earlier_by(lift.queue)
    }
  }
}

fn Departure.earlier_by(self, minutes: Size) -> Departure {
  if self is :by(time) { by_or_no_way(time - minutes) } else { self }
}

fn Departure.no_later_than(self, last_minute: Int) -> Departure {
  by_or_no_way(min(@lateness(), last_minute))
}

fn by_or_no_way(time: Int) -> Departure {
  if time < 0 { :no_way } else { :by(time) }
}

// Returns the links that get the skier home soonest with the whole margin kept, if they leave this
// junction at its time. It's empty at home, or if there's no way there.
pub fn Timetable.route(self, area: Area, skier: Skier, start: Size) -> List<Size> {
  proved require is_backed(area, skier, self) and start < area.junctions.size

  spec time = @latest[start].lateness()
  claim if time < 0 {
    result.is_empty()
  } else {
    keeps_margin(area, skier.home, skier.level, start, time, result)
  }

  claim every other: [Size] {
    if time >= 0 and keeps_margin(area, skier.home, skier.level, start, time, other) {
      duration(area, result) <= duration(area, other)
    }
  }

  claim if @latest[start] is :any_time { never_closes(area, result) }
  claim every id in result { id < area.links.size }
  claim terminates

  if @latest[start] is :no_way { return [] }

  proof way_home_works(area, skier, self, start, time)

  // The routes that keep the margin are those that still work for a skier who sets off that late.
  // For `any_time` this is after every closing time, so the route is on runs that have none.
  now = @latest[start].lateness() + area.end_of_day.margin
  route = quickest.route(area, skier.home, skier.level, start, now)
  if now >= minutes_in_day {
    proof only_runs_stay_open(area, skier, start, now, route)
  }

  route
}

// The rules, for every area, skier and junction.

// Leaving at the time shown, or earlier, gets the skier home by the route shown, with the whole
// margin kept.
pub proof fn leaving_in_time_gets_home(area: Area, skier: Skier, start: Size, now: Int) {
  require skier.home < area.junctions.size and start < area.junctions.size
  require allows(solve(area, skier).latest[start], now)

  claim if solve(area, skier).route(area, skier, start) returns route {
    keeps_margin(area, skier.home, skier.level, start, now, route)
  }

  if solve(area, skier).route(area, skier, start) returns route {
    works_whenever_allowed(area, skier, start, solve(area, skier).latest[start], now, route)
  }
}

// A skier who leaves in time still gets home if they lose up to the margin in total, however that's
// spread along the way.
pub proof fn no_delay_within_the_margin_strands_them(
  area: Area,
  skier: Skier,
  start: Size,
  now: Int,
  delays: [Delay],
) {
  require skier.home < area.junctions.size and start < area.junctions.size
  require allows(solve(area, skier).latest[start], now)
  require minutes_lost(delays) <= area.end_of_day.margin

  claim if solve(area, skier).route(area, skier, start) returns route
      and delays.size == route.size {
    gets_home_despite(area, skier.home, skier.level, start, now, route, delays)
  }

  leaving_in_time_gets_home(area, skier, start, now)
  if solve(area, skier).route(area, skier, start) returns route and delays.size == route.size {
    delays_fit_in(area, skier, start, now, area.end_of_day.margin, route, delays)
  }
}

// For a skier who leaves at the time shown, no other route that keeps the margin gets home sooner
// than the one shown.
pub proof fn no_route_is_sooner(
  area: Area,
  skier: Skier,
  start: Size,
  time: ClockTime,
  other: [Size],
) {
  require skier.home < area.junctions.size and start < area.junctions.size
  require solve(area, skier).latest[start] == :by(time)
  require keeps_margin(area, skier.home, skier.level, start, time, other)

  claim duration(area, solve(area, skier).route(area, skier, start)) <= duration(area, other)
}

// From an "any time" junction, no route on runs that never close is quicker than the one shown.
pub proof fn no_runs_are_quicker(area: Area, skier: Skier, start: Size, now: Int, other: [Size]) {
  require skier.home < area.junctions.size and start < area.junctions.size
  require solve(area, skier).latest[start] is :any_time
  require never_closes(area, other) and gets_home(area, skier.home, skier.level, start, now, other)

  claim duration(area, solve(area, skier).route(area, skier, start)) <= duration(area, other)

  if start != skier.home {
    runs_work_at_any_time(area, skier, start, now, minutes_in_day + area.end_of_day.margin, other)
  }
}

// After the time shown, no route keeps the margin. Where there's no way, none ever does.
pub proof fn leaving_later_never_does(
  area: Area,
  skier: Skier,
  start: Size,
  now: Int,
  route: [Size],
) {
  require skier.home < area.junctions.size and start < area.junctions.size
  require now >= 0 and not allows(solve(area, skier).latest[start], now)

  claim not keeps_margin(area, skier.home, skier.level, start, now, route)

  // No link improves on a time, so no route does either.
  no_route_is_missed(area, skier, solve(area, skier), start, now, route)
}

pub proof fn closing_a_run_makes_no_time_later(area: Area, skier: Skier, run: Size, start: Size) {
  require skier.home < area.junctions.size and start < area.junctions.size
  require run < area.links.size and area.links[run].kind is :run(_)

  claim solve(area.with_run(run, is_open: false), skier).latest[start].lateness()
    <= solve(area, skier).latest[start].lateness()

  being_stricter_makes_no_time_later(area.with_run(run, is_open: false), area, skier, start)
}

// No time is made later by closed runs, a closing time or a dusk that's new or earlier, more
// margin, or any mix of these.
pub proof fn being_stricter_makes_no_time_later(
  strict: Area,
  lax: Area,
  skier: Skier,
  start: Size,
) {
  require is_as_strict(strict, lax)
  require skier.home < strict.junctions.size and start < strict.junctions.size

  claim solve(strict, skier).latest[start].lateness() <= solve(lax, skier).latest[start].lateness()

  timetable = solve(strict, skier)
  now = timetable.latest[start].lateness()
  if now >= 0 {
    route = way_home(strict, skier, timetable, start)
    way_home_works(strict, skier, timetable, start, now)
    route_survives_relaxing(strict, lax, skier, start, now, route)
    no_route_is_missed(lax, skier, solve(lax, skier), start, now, route)
  }
}
