// The way home from one junction, step by step, for a skier who leaves at the last safe minute.
import ./area { Area, Link }
import ./clock_text
import ./timetable { Skier, solve }
import ./wording { link_title }

pub fn lines(area: Area, skier: Skier, start: Size) -> List<Text> {
  require skier.home < area.junctions.size and start < area.junctions.size

  (here, home) = (area.junctions[start].name, area.junctions[skier.home].name)
  if start == skier.home { return ["{home} is home."] }

  timetable = solve(area, skier)
  route = timetable.route(area, skier, start).map(id => area.links[id])
  match timetable.latest[start] {
    :no_way => ["No {skier.level.name} skier can get from {here} to {home}, at any time of day."]
    :any_time => {
      var lines: List<Text> = ["Leave {here} at any time. No lift is needed."]
      for link in route { lines.push("  {step(area, link)}, {link.minutes} min") }
      lines + ["Home at {home} after {route.sum(link => Int(link.minutes))} min."]
    }
    :by(departure) => {
      var lines: List<Text> = ["Leave {here} by {clock_text.format(departure)}."]
      var now: Size = departure
      for link in route {
        lines.push("{clock_text.format(now)}  {step(area, link)}, {link.minutes} min")
        if link.kind is :lift(lift) {
          now += lift.queue
          (boards, closes) = (clock_text.format(now), clock_text.format(lift.closes))
          lines.push("         queue {lift.queue} min, board at {boards}, closes {closes}")
        }

        now += link.minutes
      }

      lines + ["{clock_text.format(now)}  Home at {home}."]
    }
  }
}

fn step(area: Area, link: Link) -> Text { "{link_title(link)} to {area.junctions[link.to].name}" }
