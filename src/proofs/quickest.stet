// Why the route is the quickest. Each visit is backed by a link, so a route leads to it, and no
// link improves on one, so no route does.
part of quickest

// The start is visited as the skier sets off, and each other junction by a link that they can take
// in time.
spec fn is_backed(area: Area, level: Level, start: Size, now: Size, visits: [Visit?]) -> Bool {
  visits.size == area.junctions.size
    and start < visits.size
    and is_reached_by(visits, start, now)
    and every at in 0..visits.size {
      if visits[at] is some(visit) {
        if visit.last_link is some(id) {
          id < area.links.size
            and area.links[id].to == at
            and visits[area.links[id].from] is some(before)
            and can_take(area, level, area.links[id].from, before.time, id)
            and arrival(area, before.time, id) <= visit.time
        } else {
          at == start and visit.time == now
        }
      }
    }
}

spec fn is_reached_by(visits: [Visit?], at: Int, time: Int) -> Bool {
  0 <= at < visits.size and visits[at] is some(visit) and visit.time <= time
}

// Says whether this link would get the skier to its end no sooner than they've been there.
spec fn is_no_sooner(area: Area, level: Level, visits: [Visit?], id: Size) -> Bool {
  require id < area.links.size and visits.size == area.junctions.size

  link = area.links[id]
  if visits[link.from] is some(visit) and can_take(area, level, link.from, visit.time, id) {
    is_reached_by(visits, link.to, arrival(area, visit.time, id))
  } else {
    true
  }
}

// Says whether the search has yet to go on from its soonest visit to this junction.
spec fn is_waiting(visits: [Visit?], waiting: [(Size, Size)], at: Size) -> Bool {
  at < visits.size and visits[at] is some(visit) and waiting.has((visit.time, at))
}

// This falls with each visit that's made or brought forward, so the search ends. No time is as late
// as 2^57.
spec fn room_to_improve(visits: [Visit?]) -> Int {
  claim result >= 0

  visits.sum(visit => if visit is some(it) { Int(it.time) } else { 1 << 57 })
}

// Once no link improves on a visit, the search has reached home as soon as any route can.
proof fn no_route_beats_the_search(
  area: Area,
  home: Size,
  level: Level,
  visits: [Visit?],
  at: Int,
  now: Int,
  route: [Size],
) {
  require visits.size == area.junctions.size and is_reached_by(visits, at, now)
  require every id in 0..area.links.size { is_no_sooner(area, level, visits, id) }

  claim if gets_home(area, home, level, at, now, route) {
    is_reached_by(visits, home, now + duration(area, route))
  }

  if route.size > 0 and can_take(area, level, at, now, route[0]) {
    id = route[0]
    no_route_beats_the_search(
      area,
      home,
      level,
      visits,
      area.links[id].to,
      arrival(area, now, id),
      route[1..],
    )
  }
}
