// What it means to get home, in the spec's terms. Only claims use this. It follows a skier forward
// in time, and shares no code with the timetable, which works back from home.
import ./area { Area, ClockTime, Level, Link }

// Says whether a skier who sets off from junction `at` at minute `now`, and takes these links
// without a break, ends up at `home`.
pub spec fn gets_home(
  area: Area,
  home: Int,
  level: Level,
  at: Int,
  now: Int,
  route: [Size],
) -> Bool {
  if route.size == 0 { return at == home }
  can_take(area, level, at, now, route[0])
    and gets_home(
      area,
      home,
      level,
      area.links[route[0]].to,
      arrival(area, now, route[0]),
      route[1..],
    )
}

// Says whether they still do if they lose the whole margin before they set off.
pub spec fn keeps_margin(
  area: Area,
  home: Int,
  level: Level,
  at: Int,
  now: Int,
  route: [Size],
) -> Bool {
  gets_home(area, home, level, at, now + area.end_of_day.margin, route)
}

// The minutes that a skier loses before a link or in its queue, and then on the link itself.
pub data Delay { before: Size, during: Size }

pub spec fn minutes_lost(delays: [Delay]) -> Int {
  claim result >= 0

  if delays.size == 0 { return 0 }
  delays[0].before + delays[0].during + minutes_lost(delays[1..])
}

// Says whether a skier gets home who is held up by these delays, one for each link. Time that's
// lost on a run can still keep them on it after dusk.
pub spec fn gets_home_despite(
  area: Area,
  home: Int,
  level: Level,
  at: Int,
  now: Int,
  route: [Size],
  delays: [Delay],
) -> Bool {
  if route.size == 0 { return at == home }
  if delays.size == 0 or not can_take(area, level, at, now + delays[0].before, route[0]) {
    return false
  }

  link = area.links[route[0]]
  end = arrival(area, now + delays[0].before, route[0]) + delays[0].during
  (if link.kind is :run(_) and area.end_of_day.dusk is some(dusk) { end <= dusk })
    and gets_home_despite(area, home, level, link.to, end, route[1..], delays[1..])
}

// A run has to be open, downhill and within the skier's level, started before it closes, and
// finished by dusk. A lift has to be boarded, after its queue, before it closes.
pub spec fn can_take(area: Area, level: Level, at: Int, now: Int, id: Size) -> Bool {
  if id >= area.links.size { return false }
  link = area.links[id]
  link.from == at and match link.kind {
    :run(run) => run.is_open
      and area.junctions[link.to].altitude < area.junctions[link.from].altitude
      and is_within(run.difficulty, level)
      and (if run.closes is some(closes) { now < closes })
      and (if area.end_of_day.dusk is some(dusk) { now + link.minutes <= dusk })
    :lift(lift) => now + lift.queue < lift.closes
  }
}

spec fn is_within(difficulty: Level, level: Level) -> Bool {
  match level {
    :green => difficulty is :green
    :blue => difficulty is :green | :blue
    :red => difficulty is not :black
    :black => true
  }
}

// When a skier who comes to this link at `now` gets to its far end.
pub spec fn arrival(area: Area, now: Int, id: Size) -> Int {
  require id < area.links.size

  link = area.links[id]
  match link.kind {
    :run(_) => now + link.minutes
    :lift(lift) => now + lift.queue + link.minutes
  }
}

// How many minutes these links take, with their queues.
pub spec fn duration(area: Area, route: [Size]) -> Int {
  if route.size == 0 or route[0] >= area.links.size { return 0 }
  arrival(area, 0, route[0]) + duration(area, route[1..])
}

// Says whether the route has no lift, and no run with a closing time.
pub spec fn never_closes(area: Area, route: [Size]) -> Bool {
  if route.size == 0 { return true }
  route[0] < area.links.size
    and area.links[route[0]].kind is :run(run)
    and run.closes is none
    and never_closes(area, route[1..])
}

// Says whether two areas are the same, except that the first may have more runs closed, a closing
// time or a dusk that's new or earlier, and more margin.
pub spec fn is_as_strict(strict: Area, lax: Area) -> Bool {
  strict.junctions == lax.junctions
    and is_no_later(strict.end_of_day.dusk, lax.end_of_day.dusk)
    and strict.end_of_day.margin >= lax.end_of_day.margin
    and strict.links.size == lax.links.size
    and every id, link in strict.links { closes_as_soon(link, lax.links[id]) }
}

spec fn closes_as_soon(strict: Link, lax: Link) -> Bool {
  strict == Link { ..lax, kind: strict.kind } and match (strict.kind, lax.kind) {
    (:run(it), :run(other)) => it.difficulty == other.difficulty
      and (other.is_open or not it.is_open)
      and is_no_later(it.closes, other.closes)
    (:lift(it), :lift(other)) => it.queue == other.queue and it.closes <= other.closes
    else => false
  }
}

// A deadline that's none never comes.
spec fn is_no_later(deadline: ClockTime?, other: ClockTime?) -> Bool {
  if other is some(later) { deadline is some(time) and time <= later } else { true }
}
