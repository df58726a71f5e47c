// Why the timetable's rules hold. Each time is backed by a link, so it's safe, and no link improves
// on it, so it's the last. The lemmas carry those two facts along a whole route.
part of timetable

pub spec fn is_solved(area: Area, skier: Skier, timetable: Timetable) -> Bool {
  is_backed(area, skier, timetable)
    and every link in area.links { is_no_better(area, link, skier.level, timetable.latest) }
}

// Away from home, each junction that has a time also has a link that allows that time.
pub spec fn is_backed(area: Area, skier: Skier, timetable: Timetable) -> Bool {
  timetable.latest.size == area.junctions.size
    and skier.home < area.junctions.size
    and timetable.latest[skier.home] is :any_time
    and every at in 0..area.junctions.size {
      at == skier.home
        or timetable.latest[at] is :no_way
        or any link in area.links { backs(area, link, skier.level, timetable.latest, at) }
    }
}

spec fn backs(area: Area, link: Link, level: Level, latest: [Departure], at: Int) -> Bool {
  link.from == at
    and link.from < latest.size
    and link.to < latest.size
    and 0
      <= latest[at].lateness()
      <= latest_start(link, level, area.end_of_day, latest[link.to]).lateness()
}

spec fn first_link(area: Area, skier: Skier, timetable: Timetable, at: Size) -> Size? {
  if at == skier.home { return none }
  area.links.find_where(link => backs(area, link, skier.level, timetable.latest, at))
}

spec fn is_no_better(area: Area, link: Link, level: Level, latest: [Departure]) -> Bool {
  link.from < latest.size
    and link.to < latest.size
    and latest_start(link, level, area.end_of_day, latest[link.to]).lateness()
      <= latest[link.from].lateness()
}

// This falls with each round of the search, so the search ends.
spec fn room_to_improve(latest: [Departure]) -> Int {
  claim result >= 0

  latest.sum(departure => minutes_in_day - departure.lateness())
}

// This falls with each link of a route, so a route can't go in a circle. While there's a
// deadline ahead, the departures get later. After the last one, the junctions get lower.
spec fn distance(area: Area, timetable: Timetable, at: Size) -> Int {
  require at < area.junctions.size and at < timetable.latest.size

  if timetable.latest[at] is :any_time {
    area.junctions[at].altitude + 500
  } else {
    20_000 - timetable.latest[at].lateness()
  }
}

// This is some route that works at a junction's time, which shows that there's a quickest one.
spec fn way_home(area: Area, skier: Skier, timetable: Timetable, at: Size) -> [Size] {
  require is_backed(area, skier, timetable) and at < area.junctions.size
  decreases distance(area, timetable, at)

  claim result.size <= distance(area, timetable, at) + 1

  id = first_link(area, skier, timetable, at) else return []
  [id] + way_home(area, skier, timetable, area.links[id].to)
}

proof fn way_home_works(area: Area, skier: Skier, timetable: Timetable, at: Size, now: Int) {
  require is_backed(area, skier, timetable) and at < area.junctions.size
  require allows(timetable.latest[at], now)
  decreases distance(area, timetable, at)

  claim keeps_margin(area, skier.home, skier.level, at, now, way_home(area, skier, timetable, at))

  if first_link(area, skier, timetable, at) is some(id) {
    way_home_works(area, skier, timetable, area.links[id].to, arrival(area, now, id))
  }
}

pub proof fn no_route_is_missed(
  area: Area,
  skier: Skier,
  timetable: Timetable,
  at: Size,
  now: Int,
  route: [Size],
) {
  require is_solved(area, skier, timetable) and at < area.junctions.size and now >= 0

  claim if keeps_margin(area, skier.home, skier.level, at, now, route) {
    allows(timetable.latest[at], now)
  }

  if route.size > 0 and can_take(area, skier.level, at, now + area.end_of_day.margin, route[0]) {
    id = route[0]
    no_route_is_missed(
      area,
      skier,
      timetable,
      area.links[id].to,
      arrival(area, now, id),
      route[1..],
    )
  }
}

// A route that works at a departure's last minute works at every minute that it allows.
proof fn works_whenever_allowed(
  area: Area,
  skier: Skier,
  at: Size,
  departure: Departure,
  now: Int,
  route: [Size],
) {
  require allows(departure, now)

  claim if keeps_margin(area, skier.home, skier.level, at, departure.lateness(), route) {
    keeps_margin(area, skier.home, skier.level, at, now, route)
  }

  (last, then) = (departure.lateness() + area.end_of_day.margin, now + area.end_of_day.margin)
  if then <= last {
    earlier_works_too(area, skier, at, last, then, route)
  } else {
    only_runs_stay_open(area, skier, at, last, route)
    if area.end_of_day.dusk is none { runs_work_at_any_time(area, skier, at, last, then, route) }
  }
}

// Nothing has an opening time, so a route that works at one time works at any earlier one.
proof fn earlier_works_too(
  area: Area,
  skier: Skier,
  at: Int,
  now: Int,
  earlier: Int,
  route: [Size],
) {
  require earlier <= now

  claim if gets_home(area, skier.home, skier.level, at, now, route) {
    gets_home(area, skier.home, skier.level, at, earlier, route)
  }

  if route.size > 0 and can_take(area, skier.level, at, now, route[0]) {
    id = route[0]
    earlier_works_too(
      area,
      skier,
      area.links[id].to,
      arrival(area, now, id),
      arrival(area, earlier, id),
      route[1..],
    )
  }
}

// Whatever has a closing time has closed by midnight.
proof fn only_runs_stay_open(area: Area, skier: Skier, at: Int, now: Int, route: [Size]) {
  require now >= minutes_in_day

  claim if gets_home(area, skier.home, skier.level, at, now, route) { never_closes(area, route) }

  if route.size > 0 and can_take(area, skier.level, at, now, route[0]) {
    id = route[0]
    only_runs_stay_open(area, skier, area.links[id].to, arrival(area, now, id), route[1..])
  }
}

proof fn runs_work_at_any_time(
  area: Area,
  skier: Skier,
  at: Int,
  now: Int,
  then: Int,
  route: [Size],
) {
  require area.end_of_day.dusk is none

  claim if never_closes(area, route) and gets_home(area, skier.home, skier.level, at, now, route) {
    gets_home(area, skier.home, skier.level, at, then, route)
  }

  if route.size > 0 and can_take(area, skier.level, at, now, route[0]) {
    id = route[0]
    runs_work_at_any_time(
      area,
      skier,
      area.links[id].to,
      arrival(area, now, id),
      arrival(area, then, id),
      route[1..],
    )
  }
}

// Wherever a skier loses their spare minutes, they're never later than one who lost them all at the
// start.
pub proof fn delays_fit_in(
  area: Area,
  skier: Skier,
  at: Int,
  now: Int,
  spare: Int,
  route: [Size],
  delays: [Delay],
) {
  require delays.size == route.size and minutes_lost(delays) <= spare

  claim if gets_home(area, skier.home, skier.level, at, now + spare, route) {
    gets_home_despite(area, skier.home, skier.level, at, now, route, delays)
  }

  if route.size > 0 and can_take(area, skier.level, at, now + spare, route[0]) {
    (id, lost) = (route[0], delays[0].before + delays[0].during)
    end = arrival(area, now, id) + lost
    delays_fit_in(area, skier, area.links[id].to, end, spare - lost, route[1..], delays[1..])
  }
}

proof fn route_survives_relaxing(
  strict: Area,
  lax: Area,
  skier: Skier,
  at: Int,
  now: Int,
  route: [Size],
) {
  require is_as_strict(strict, lax)

  claim if keeps_margin(strict, skier.home, skier.level, at, now, route) {
    keeps_margin(lax, skier.home, skier.level, at, now, route)
  }

  if route.size > 0
      and can_take(strict, skier.level, at, now + strict.end_of_day.margin, route[0]) {
    id = route[0]
    route_survives_relaxing(
      strict,
      lax,
      skier,
      strict.links[id].to,
      arrival(strict, now, id),
      route[1..],
    )
  }
}
