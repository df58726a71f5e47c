// What it means to get home, in the spec's terms. Only claims use this. It follows a skier forward
// in time, and shares no code with the timetable, which works back from home.
import ./area { Area, Level }

// Says whether a skier who sets off from junction `at` at minute `now`, and takes these links
// without a break, ends up at `home`.
pub spec fn gets_home(
  area: Area,
  home: Int,
  level: Level,
  at: Int,
  now: Int,
  route: [Size],
) -> Bool {
  if route.size == 0 { return at == home }
  can_take(area, level, at, now, route[0])
    and gets_home(
      area,
      home,
      level,
      area.links[route[0]].to,
      arrival(area, now, route[0]),
      route[1..],
    )
}

// Says whether they still do if they lose the whole margin before they set off.
pub spec fn keeps_margin(
  area: Area,
  home: Int,
  level: Level,
  at: Int,
  now: Int,
  route: [Size],
) -> Bool {
  gets_home(area, home, level, at, now + area.end_of_day.margin, route)
}

// A run has to be open, downhill and within the skier's level, started before it closes, and
// finished by dusk. A lift has to be boarded, after its queue, before it closes.
pub spec fn can_take(area: Area, level: Level, at: Int, now: Int, id: Size) -> Bool {
  if id >= area.links.size { return false }
  link = area.links[id]
  link.from == at and match link.kind {
    :run(run) => run.is_open
      and area.junctions[link.to].altitude < area.junctions[link.from].altitude
      and is_within(run.difficulty, level)
      and (if run.closes is some(closes) { now < closes })
      and (if area.end_of_day.dusk is some(dusk) { now + link.minutes <= dusk })
    :lift(lift) => now + lift.queue < lift.closes
  }
}

spec fn is_within(difficulty: Level, level: Level) -> Bool {
  match level {
    :green => difficulty is :green
    :blue => difficulty is :green | :blue
    :red => difficulty is not :black
    :black => true
  }
}

// When a skier who comes to this link at `now` gets to its far end.
pub spec fn arrival(area: Area, now: Int, id: Size) -> Int {
  require id < area.links.size

  link = area.links[id]
  match link.kind {
    :run(_) => now + link.minutes
    :lift(lift) => now + lift.queue + link.minutes
  }
}

// How many minutes these links take, with their queues.
pub spec fn duration(area: Area, route: [Size]) -> Int {
  if route.size == 0 or route[0] >= area.links.size { return 0 }
  arrival(area, 0, route[0]) + duration(area, route[1..])
}

// Says whether the route has no lift, and no run with a closing time.
pub spec fn never_closes(area: Area, route: [Size]) -> Bool {
  if route.size == 0 { return true }
  route[0] < area.links.size
    and area.links[route[0]].kind is :run(run)
    and run.closes is none
    and never_closes(area, route[1..])
}
