// Why the timetable's rules hold. Each time is backed by a link, so it's safe, and no link improves
// on it, so it's the last. The lemmas carry those two facts along a whole route.
part of timetable

pub spec fn is_solved(area: Area, skier: Skier, timetable: Timetable) -> Bool {
  is_backed(area, skier, timetable)
    and every link in area.links { is_no_better(link, skier.level, timetable.latest) }
}

// Away from home, each junction that has a time also has a first link that allows that time.
pub spec fn is_backed(area: Area, skier: Skier, timetable: Timetable) -> Bool {
  timetable.latest.size == area.junctions.size
    and timetable.first_link.size == area.junctions.size
    and skier.home < area.junctions.size
    and timetable.latest[skier.home] is :any_time
    and every at in 0..area.junctions.size {
      departure = timetable.latest[at]
      if timetable.first_link[at] is some(id) {
        id < area.links.size
          and area.links[id].from == at
          and 0 <= departure.lateness()
          and departure.lateness()
            <= latest_start(area.links[id], skier.level, timetable.latest[area.links[id].to])
              .lateness()
      } else {
        at == skier.home or departure is :no_way
      }
    }
}

spec fn is_no_better(link: Link, level: Level, latest: [Departure]) -> Bool {
  link.from < latest.size
    and link.to < latest.size
    and latest_start(link, level, latest[link.to]).lateness() <= latest[link.from].lateness()
}

// This falls with each round of the search, so the search ends.
spec fn room_to_improve(latest: [Departure]) -> Int {
  claim result >= 0

  latest.sum(departure => minutes_in_day - departure.lateness())
}

// This falls with each link of a route, so a route can't go in a circle. While there are lifts
// ahead, the departures get later. After the last lift, the junctions get lower.
spec fn distance(area: Area, timetable: Timetable, at: Size) -> Int {
  require at < area.junctions.size and at < timetable.latest.size

  if timetable.latest[at] is :any_time {
    area.junctions[at].altitude + 500
  } else {
    20_000 - timetable.latest[at].lateness()
  }
}

pub spec fn way_home(area: Area, skier: Skier, timetable: Timetable, at: Size) -> [Size] {
  require is_backed(area, skier, timetable) and at < area.junctions.size
  decreases distance(area, timetable, at)

  id = timetable.first_link[at] else return []
  [id] + way_home(area, skier, timetable, area.links[id].to)
}

pub proof fn way_home_works(area: Area, skier: Skier, timetable: Timetable, at: Size, now: Int) {
  require is_backed(area, skier, timetable) and at < area.junctions.size
  require allows(timetable.latest[at], now)
  decreases distance(area, timetable, at)

  claim gets_home(area, skier.home, skier.level, at, now, way_home(area, skier, timetable, at))

  if timetable.first_link[at] is some(id) {
    way_home_works(area, skier, timetable, area.links[id].to, arrival(area, now, id))
  }
}

pub proof fn no_route_is_missed(
  area: Area,
  skier: Skier,
  timetable: Timetable,
  at: Size,
  now: Int,
  route: [Size],
) {
  require is_solved(area, skier, timetable) and at < area.junctions.size and now >= 0

  claim if gets_home(area, skier.home, skier.level, at, now, route) {
    allows(timetable.latest[at], now)
  }

  if route.size > 0 and can_take(area, skier.level, at, now, route[0]) {
    id = route[0]
    no_route_is_missed(
      area,
      skier,
      timetable,
      area.links[id].to,
      arrival(area, now, id),
      route[1..],
    )
  }
}

// Says whether two areas are the same, except that some runs may be open in the second alone.
pub spec fn only_opens_runs(before: Area, after: Area) -> Bool {
  after.junctions == before.junctions
    and after.links.size == before.links.size
    and every id, link in before.links {
      after.links[id] == link
        or (link.kind is :run(run)
          and after.links[id] == Link { ..link, kind: :run(Run { ..run, is_open: true }) })
    }
}

pub proof fn opening_runs_makes_no_time_earlier(
  before: Area,
  after: Area,
  skier: Skier,
  start: Size,
) {
  require only_opens_runs(before, after)
  require skier.home < before.junctions.size and start < before.junctions.size

  claim solve(before, skier).latest[start].lateness()
    <= solve(after, skier).latest[start].lateness()

  timetable = solve(before, skier)
  now = timetable.latest[start].lateness()
  if now >= 0 {
    route = way_home(before, skier, timetable, start)
    way_home_works(before, skier, timetable, start, now)
    route_survives_opening(before, after, skier, start, now, route)
    no_route_is_missed(after, skier, solve(after, skier), start, now, route)
  }
}

proof fn route_survives_opening(
  before: Area,
  after: Area,
  skier: Skier,
  at: Int,
  now: Int,
  route: [Size],
) {
  require only_opens_runs(before, after)

  claim if gets_home(before, skier.home, skier.level, at, now, route) {
    gets_home(after, skier.home, skier.level, at, now, route)
  }

  if route.size > 0 and can_take(before, skier.level, at, now, route[0]) {
    id = route[0]
    route_survives_opening(
      before,
      after,
      skier,
      before.links[id].to,
      arrival(before, now, id),
      route[1..],
    )
  }
}
