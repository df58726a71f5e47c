// The warning times for each lift's gate, to the minute. signs.stet rounds them for printing.
import ./area { Area, Level, Lift, Link }
import ./journey { Delay, arrival, gets_home_despite, is_as_strict, keeps_margin, minutes_lost }
import ./timetable { Departure, Skier, allows, latest_start, solve }

// Returns, for each link, how late the skier can take it and still get home. For a lift, that's the
// time to join its queue. It can be earlier than its junction's time, which may use another way
// out.
pub fn last_starts(area: Area, skier: Skier) -> List<Departure> {
  require skier.home < area.junctions.size

  claim result.size == area.links.size

  latest = solve(area, skier).latest
  area.links.map(link => latest_start(link, skier.level, area.end_of_day, latest[link.to]))
}

// `id` is the lift's position in the area's links. `times` has an item for each level, the easiest
// first.
pub data Gate { id: Size, link: Link, lift: Lift, times: List<Departure> }

// Says whether this is the gate of one of the area's lifts, with each level's own time.
pub spec fn is_right(area: Area, home: Size, gate: Gate) -> Bool {
  home < area.junctions.size
    and gate.id < area.links.size
    and gate.link == area.links[gate.id]
    and gate.link.kind == :lift(gate.lift)
    and gate.times.size == 4
    and every level: Level {
      gate.times[Int(level)] == last_starts(area, Skier { home, level })[gate.id]
    }
}

// Returns the gates in order of their lifts' names, with the times for getting to this village.
pub fn for_village(area: Area, home: Size) -> List<Gate> {
  require home < area.junctions.size

  claim every gate in result { is_right(area, home, gate) }
  claim result.map(gate => gate.id) == lifts_by_name(area)

  by_level = Level.all.map(level => last_starts(area, Skier { home, level }))
  lifts_by_name(area).map(id => {
    link = area.links[id]
    :lift(lift) = link.kind else panic("only lifts are listed")
    Gate { id, link, lift, times: by_level.map(times => times[id]) }
  })
}

// Returns the lifts' positions in the area's links.
pub fn lifts_by_name(area: Area) -> List<Size> {
  claim every id in result { id < area.links.size and area.links[id].kind is :lift(_) }
  claim every id in 0..area.links.size { area.links[id].kind is :run(_) or result.has(id) }

  var lifts = List<Size>()
  for id, link in area.links {
    if link.kind is :lift(_) { lifts.push(id) }
  }

  lifts.sort_by(id => area.links[id].name[..])
  lifts
}

// Joining the queue by the exact warning time gets the skier onto the lift, and home from its far
// end.
pub proof fn queuing_in_time_gets_home(area: Area, skier: Skier, id: Size, now: Int) {
  require skier.home < area.junctions.size and id < area.links.size
  require allows(last_starts(area, skier)[id], now)

  claim if solve(area, skier).route(area, skier, area.links[id].to) returns route {
    keeps_margin(area, skier.home, skier.level, area.links[id].from, now, [id] + route)
  }

  timetable.leaving_in_time_gets_home(area, skier, area.links[id].to, arrival(area, now, id))
}

// A skier who joins the queue in time still gets home if they lose up to the margin in total, in
// that queue or anywhere after it.
pub proof fn no_delay_within_the_margin_strands_a_rider(
  area: Area,
  skier: Skier,
  id: Size,
  now: Int,
  delays: [Delay],
) {
  require skier.home < area.junctions.size and id < area.links.size
  require allows(last_starts(area, skier)[id], now)
  require minutes_lost(delays) <= area.end_of_day.margin

  claim if solve(area, skier).route(area, skier, area.links[id].to) returns route
      and delays.size == route.size + 1 {
    gets_home_despite(area, skier.home, skier.level, area.links[id].from, now, [id] + route, delays)
  }

  queuing_in_time_gets_home(area, skier, id, now)
  if solve(area, skier).route(area, skier, area.links[id].to) returns route
      and delays.size == route.size + 1 {
    timetable.delays_fit_in(
      area,
      skier,
      area.links[id].from,
      now,
      area.end_of_day.margin,
      [id] + route,
      delays,
    )
  }
}

// After the warning time, no route that begins with this lift keeps the margin.
pub proof fn riding_later_never_does(area: Area, skier: Skier, id: Size, now: Int, onward: [Size]) {
  require skier.home < area.junctions.size and id < area.links.size
  require now >= 0 and not allows(last_starts(area, skier)[id], now)

  claim not keeps_margin(area, skier.home, skier.level, area.links[id].from, now, [id] + onward)

  (end, then) = (area.links[id].to, arrival(area, now, id))
  if not allows(solve(area, skier).latest[end], then) {
    timetable.leaving_later_never_does(area, skier, end, then, onward)
  }
}

pub proof fn closing_a_run_makes_no_warning_later(area: Area, skier: Skier, run: Size, id: Size) {
  require skier.home < area.junctions.size and id < area.links.size
  require run < area.links.size and area.links[run].kind is :run(_)

  claim last_starts(area.with_run(run, is_open: false), skier)[id].lateness()
    <= last_starts(area, skier)[id].lateness()

  timetable.closing_a_run_makes_no_time_later(area, skier, run, area.links[id].to)
}

pub proof fn being_stricter_makes_no_warning_later(
  strict: Area,
  lax: Area,
  skier: Skier,
  id: Size,
) {
  require is_as_strict(strict, lax)
    and skier.home < strict.junctions.size
    and id < strict.links.size

  claim last_starts(strict, skier)[id].lateness() <= last_starts(lax, skier)[id].lateness()

  timetable.being_stricter_makes_no_time_later(strict, lax, skier, strict.links[id].to)
}

// Joining the queue by the time that a gate lists under the skier's level gets them home with the
// whole margin kept. After that time, no route that begins with this lift does.
pub proof fn a_gate_gives_the_last_safe_time(
  area: Area,
  skier: Skier,
  gate: Gate,
  now: Int,
  onward: [Size],
) {
  require is_right(area, skier.home, gate) and now >= 0

  claim if allows(gate.times[Int(skier.level)], now) {
    if solve(area, skier).route(area, skier, gate.link.to) returns route {
      keeps_margin(area, skier.home, skier.level, gate.link.from, now, [gate.id] + route)
    }
  } else {
    not keeps_margin(area, skier.home, skier.level, gate.link.from, now, [gate.id] + onward)
  }

  if allows(gate.times[Int(skier.level)], now) {
    queuing_in_time_gets_home(area, skier, gate.id, now)
  } else {
    riding_later_never_does(area, skier, gate.id, now, onward)
  }
}
