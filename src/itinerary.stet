// The way home from one junction, step by step, for a skier who leaves at the last safe minute.
import ./area { Area, ClockTime, Link }
import ./clock_text
import ./journey { arrival, can_take, keeps_margin }
import ./timetable { Skier, solve }
import ./wording { closing_note, link_title }

// When the skier comes to link `id`, is through its queue if it has one, and gets to its far end.
data Step { id: Size, starts: Size, boards: Size, ends: Size }

// Times each link of a route, for a skier who sets off at `departure`.
fn steps(area: Area, route: [Size], departure: ClockTime) -> List<Step> {
  require every id in route { id < area.links.size }

  claim is_timed(area, route, departure, result)

  var steps = List<Step>(), now: Size = departure
  for at, id in route {
    // The steps so far are right, and the next one starts as the last of them ends.
    invariant is_timed(area, route[..at], departure, steps)
    invariant now == if at == 0 { departure } else { steps[at - 1].ends }

    link = area.links[id]
    boards = if link.kind is :lift(lift) { now + lift.queue } else { now }
    steps.push(Step { id, starts: now, boards, ends: boards + link.minutes })
    now = boards + link.minutes
  }

  steps
}

// Each step starts as the one before it ends, and takes as long as its queue and its ride.
spec fn is_timed(area: Area, route: [Size], departure: Int, steps: [Step]) -> Bool {
  steps.size == route.size and every at, step in steps {
    step.id == route[at]
      and step.id < area.links.size
      and step.starts == (if at == 0 { departure } else { steps[at - 1].ends })
      and step.ends == arrival(area, step.starts, step.id)
      and step.boards == step.ends - area.links[step.id].minutes
  }
}

pub fn lines(area: Area, skier: Skier, start: Size) -> List<Text> {
  require skier.home < area.junctions.size and start < area.junctions.size

  (here, home) = (area.junctions[start].name, area.junctions[skier.home].name)
  if start == skier.home { return ["{home} is home."] }

  timetable = solve(area, skier)
  route = timetable.route(area, skier, start)
  margin = area.end_of_day.margin
  match timetable.latest[start] {
    :no_way => {
      in_hand = if margin > 0 { " with {margin} min in hand" } else { "" }
      ["No {skier.level.name} skier can get from {here} to {home}{in_hand}, at any time of day."]
    }
    :any_time => {
      var lines: List<Text> = ["Leave {here} at any time. No lift is needed."]
      for id in route { lines.push("  {describe(area, area.links[id])}") }
      lines + ["Home at {home} after {route.sum(id => Int(area.links[id].minutes))} min."]
    }
    :by(departure) => {
      timed = steps(area, route, departure)
      last = timed.last() else panic("a route from anywhere but home has a step")
      in_hand = if margin > 0 { ", with {margin} min in hand" } else { "" }
      ["Leave {here} by {clock_text.format(departure)}{in_hand}."]
        + timed.flat_map(step => step_lines(area, step))
        + ["{clock_text.format(last.ends)}  Home at {home}."]
    }
  }
}

fn step_lines(area: Area, step: Step) -> List<Text> {
  link = area.links[step.id]
  first = "{clock_text.format(step.starts)}  {describe(area, link)}"
  :lift(lift) = link.kind else return [first]
  (boards, closes) = (clock_text.format(step.boards), clock_text.format(lift.closes))
  [first, "         queue {lift.queue} min, board at {boards}, closes {closes}"]
}

fn describe(area: Area, link: Link) -> Text {
  closing = if link.kind is :run(run) { closing_note(run) } else { "" }
  "{link_title(link)} to {area.junctions[link.to].name}, {link.minutes} min{closing}"
}

// A skier who keeps to the steps' times can take each one, and boards each lift before it closes.
// So can one who is the whole margin behind them.
pub proof fn every_step_can_be_taken(
  area: Area,
  skier: Skier,
  start: Size,
  departure: ClockTime,
  at: Size,
) {
  require skier.home < area.junctions.size and start < area.junctions.size
  require solve(area, skier).latest[start] == :by(departure)

  claim if steps(area, solve(area, skier).route(area, skier, start), departure).get(at)
      is some(step) {
    link = area.links[step.id]
    margin = area.end_of_day.margin
    can_take(area, skier.level, link.from, step.starts, step.id)
      and can_take(area, skier.level, link.from, step.starts + margin, step.id)
      and (if link.kind is :lift(lift) { step.boards + margin < lift.closes })
  }

  route = solve(area, skier).route(area, skier, start)
  if at < route.size {
    the_rest_gets_home(area, skier, start, departure, route, steps(area, route, departure), at)
  }
}

// From any step, at its time, the rest of the route still keeps the margin.
proof fn the_rest_gets_home(
  area: Area,
  skier: Skier,
  start: Size,
  departure: Int,
  route: [Size],
  steps: [Step],
  at: Size,
) {
  require is_timed(area, route, departure, steps) and at < route.size
  require keeps_margin(area, skier.home, skier.level, start, departure, route)

  claim keeps_margin(
    area,
    skier.home,
    skier.level,
    area.links[route[at]].from,
    steps[at].starts,
    route[at..],
  )

  if at > 0 {
    the_rest_gets_home(area, skier, start, departure, route, steps, at - 1)
  }
}
