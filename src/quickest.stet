// The quickest route home for a skier who sets off at a given minute. It searches forward in time,
// since which lifts and runs are still open depends on when the skier gets to them.
part proofs/quickest

import ./area { Area, ClockTime, Level, Link }
import ./journey { arrival, can_take, duration, gets_home }

// The soonest that the skier has got to a junction so far, and by which link. That's none at the
// start.
data Visit { time: Size, last_link: Size? }

// Returns the links to follow. It's empty at home, or if no route gets the skier there.
pub fn route(area: Area, home: Size, level: Level, start: Size, now: Size) -> List<Size> {
  require home < area.junctions.size and start < area.junctions.size

  claim every other: [Size] {
    if gets_home(area, home, level, start, now, other) {
      gets_home(area, home, level, start, now, result)
        and duration(area, result) <= duration(area, other)
    }
  }

  claim every id in result { id < area.links.size }
  claim terminates

  visits = search(area, level, start, now)
  prove every other: [Size] {
    if gets_home(area, home, level, start, now, other) {
      is_reached_by(visits, home, now + duration(area, other))
    }
  } by {
    no_route_beats_the_search(area, home, level, visits, start, now, other)
  }

  var route = List<Size>(), at = home
  while visits[at] is some(visit) and visit.last_link is some(id) {
    // The links so far lead home from `at`, as soon as the search got there.
    invariant at < visits.size
    invariant if visits[home] is some(end) {
      visits[at] is some(here)
        and gets_home(area, home, level, at, here.time, route)
        and here.time + duration(area, route) <= end.time
    } else {
      at == home
    }

    decreases visits[at]?.time else 0

    route.insert(0, id)
    at = area.links[id].from
  }

  route
}

// This is Dijkstra's search. Getting somewhere sooner never rules out a way on, so only the soonest
// visit to each junction matters. Returns an item for each junction.
fn search(area: Area, level: Level, start: Size, now: Size) -> List<Visit?> {
  require start < area.junctions.size

  claim is_backed(area, level, start, now, result)
  claim every id in 0..area.links.size { is_no_sooner(area, level, result, id) }
  claim terminates

  ways_out = links_by_start(area)
  var visits = List<Visit?>.filled(area.junctions.size, none), waiting = Heap<(Size, Size)>()
  visits[start] = Visit { time: now, last_link: none }
  waiting.push((now, start), is_sooner)
  loop {
    // Each visit can really be made, and only links from a waiting junction can improve on one.
    invariant is_backed(area, level, start, now, visits)
    invariant every id in 0..area.links.size {
      is_no_sooner(area, level, visits, id)
        or is_waiting(visits, waiting.items(), area.links[id].from)
    }

    decreases room_to_improve(visits) + waiting.size

    (time, at) = waiting.pop(is_sooner) else return visits
    if visits[at]?.time != some(time) { continue }

    spec left = room_to_improve(visits) + waiting.size
    for done, id in ways_out[at] {
      invariant is_backed(area, level, start, now, visits) and visits[at]?.time == some(time)
      invariant room_to_improve(visits) + waiting.size <= left
      invariant every other in 0..area.links.size {
        is_no_sooner(area, level, visits, other)
          or is_waiting(visits, waiting.items(), area.links[other].from)
          or ways_out[at][done..].has(other)
      }

      link = area.links[id]
      then = end_time(link, level, area.end_of_day.dusk, time) else continue
      if visits[link.to] is some(earlier) and earlier.time <= then { continue }

      visits[link.to] = Visit { time: then, last_link: id }
      waiting.push((then, link.to), is_sooner)
    }
  }
}

fn is_sooner(a: (Size, Size), b: (Size, Size)) -> Bool { a.0 < b.0 }

// Returns when a skier who comes to this link at `now` gets to its end, or none if they can't take
// it.
fn end_time(link: Link, level: Level, dusk: ClockTime?, now: Size) -> Size? {
  match link.kind {
    :run(run) if run.suits(level) => {
      if run.closes is some(closes) and now >= closes { return none }
      if dusk is some(time) and now + link.minutes > time { return none }
      now + link.minutes
    }
    :lift(lift) if now + lift.queue < lift.closes => now + lift.queue + link.minutes
    else => none
  }
}

// Returns, for each junction, the links that leave it.
fn links_by_start(area: Area) -> List<List<Size>> {
  claim result.size == area.junctions.size
  claim every id, link in area.links { result[link.from].has(id) }
  claim every at, ids in result {
    every id in ids { id < area.links.size and area.links[id].from == at }
  }

  var ways_out = List.filled(area.junctions.size, List<Size>())
  for id, link in area.links { ways_out[link.from].push(id) }
  ways_out
}
