import ./area { Level }
import ./model
import ./random_samples { random_area, random_resort }
import ./samples {
  clock, east, four_levels, ledge, lift, long_and_short, low, peak, spur, short, top, two_valleys,
  vale, west, with_closing, with_end_of_day, with_gondola,
}

test "each step has its time, and each lift its queue" {
  expect lines(two_valleys(), Skier { home: west, level: :red }, ledge).join("\n") == """
    Leave Ledge by 15:40.
    15:40  ▲ Steep to East, 9 min
    15:49  ╥ East chair to Peak, 8 min
             queue 10 min, board at 15:59, closes 16:00
    16:07  ■ Homeward to West, 20 min
    16:27  Home at West.
    """
}

test "a way home that needs no lift has no times" {
  expect lines(two_valleys(), Skier { home: west, level: :blue }, peak).join("\n") == """
    Leave Peak at any time. No lift is needed.
      ■ Homeward to West, 20 min
    Home at West after 20 min.
    """
}

test "a route says so if the skier is home already, or has no way there" {
  skier = Skier { home: west, level: :green }
  expect lines(two_valleys(), skier, west).join("\n") == "West is home."
  expect lines(two_valleys(), skier, peak).join("\n")
    == "No green skier can get from Peak to West, at any time of day."
}

test "each lift of a route has its own boarding time" {
  expect lines(four_levels(), Skier { home: spur, level: :blue }, ledge).join("\n") == """
    Leave Ledge by 15:24.
    15:24  ● Gentle to East, 25 min
    15:49  ╥ East chair to Peak, 8 min
             queue 10 min, board at 15:59, closes 16:00
    16:07  ╥ Spur drag to Spur, 5 min
             queue 2 min, board at 16:09, closes 17:00
    16:14  Home at Spur.
    """
}

test "a journey can end after midnight" {
  var area = two_valleys()
  area.add_link(lift("Night bus", east, west, closes: clock(23, 59), queue: 0, ride: 30))
  expect lines(area, Skier { home: west, level: :green }, east).last() == "00:28+1d  Home at West."
}

const blue_to_vale = Skier { home: vale, level: :blue }

const by_chair = """
  Leave Low by 15:54.
  15:54  ╥ Chair to Top, 10 min
           queue 5 min, board at 15:59, closes 16:00
  """

const by_chair_and_short = """
  {by_chair}
  16:09  ■ Short to Vale, 9 min
  16:18  Home at Vale.
  """

const down_short = """
  Leave Top at any time. No lift is needed.
    ■ Short to Vale, 9 min
  Home at Vale after 9 min.
  """

test "the route is the quickest within the skier's level" {
  expect lines(long_and_short(), blue_to_vale, low).join("\n") == by_chair_and_short
  expect lines(long_and_short(), blue_to_vale, top).join("\n") == down_short
  expect lines(long_and_short(), Skier { home: vale, level: :green }, low).join("\n") == """
    {by_chair}
    16:09  ● Long to Vale, 55 min
    17:04  Home at Vale.
    """
}

test "a quicker lift on the way is taken only if it's still open" {
  expect lines(with_gondola(clock(16, 10)), blue_to_vale, low).join("\n") == """
    {by_chair}
    16:09  ╥ Gondola to Vale, 5 min
             queue 0 min, board at 16:09, closes 16:10
    16:14  Home at Vale.
    """
  expect lines(with_gondola(clock(16, 9)), blue_to_vale, low).join("\n") == by_chair_and_short
}

test "a route for any time takes no lift, even a quicker one" {
  area = with_gondola(each(clock(16, 10), clock(23, 59)))
  expect lines(area, blue_to_vale, top).join("\n") == down_short
}

test "a quicker lift that has closed by the time shown is left out" {
  var area = long_and_short()
  area.add_link(lift("Shuttle", low, vale, closes: clock(15, 0), queue: 0, ride: 2))
  expect lines(area, blue_to_vale, low).join("\n") == by_chair_and_short
}

test "a run with a closing time is taken only before then, and never at any time" {
  area = with_closing(long_and_short(), short, clock(16, 10))
  expect lines(area, blue_to_vale, low).join("\n") == """
    {by_chair}
    16:09  ■ Short to Vale, 9 min, closes 16:10
    16:18  Home at Vale.
    """
  expect lines(area, blue_to_vale, top).join("\n") == """
    Leave Top at any time. No lift is needed.
      ● Long to Vale, 55 min
    Home at Vale after 55 min.
    """
  expect lines(with_closing(area, short, clock(16, 9)), blue_to_vale, low).join("\n") == """
    {by_chair}
    16:09  ● Long to Vale, 55 min
    17:04  Home at Vale.
    """
}

test "a run may end in the minute of dusk" {
  area = with_end_of_day(long_and_short(), dusk: clock(16, 30))
  steps = lines(area, Skier { home: vale, level: :green }, each(top, low))
  expect steps.last_items(2).join("\n") == "15:35  ● Long to Vale, 55 min\n16:30  Home at Vale."
  expect lines(area, blue_to_vale, vale).join("\n") == "Vale is home."
}

test "a lift is still ridden after dusk" {
  area = with_end_of_day(with_gondola(clock(17, 0)), dusk: clock(16, 30))
  expect lines(area, Skier { home: vale, level: each(:green, :blue) }, top).join("\n") == """
    Leave Top by 16:59.
    16:59  ╥ Gondola to Vale, 5 min
             queue 0 min, board at 16:59, closes 17:00
    17:04  Home at Vale.
    """
}

test "a quicker run that would end after dusk is left out" {
  var area = with_end_of_day(long_and_short(), dusk: clock(16, 17))
  area.add_link(lift("Slow chair", top, vale, closes: clock(17, 0), queue: 0, ride: 30))
  expect lines(area, blue_to_vale, low).last() == "16:39  Home at Vale."
}

test "the route keeps the whole margin, and its steps are timed with no delay" {
  by_chair_early = """
    Leave Low by 15:44, with 10 min in hand.
    15:44  ╥ Chair to Top, 10 min
             queue 5 min, board at 15:49, closes 16:00
    """
  area = with_end_of_day(with_gondola(clock(16, 10)), margin: 10)
  expect lines(area, blue_to_vale, top).join("\n") == down_short
  expect lines(area, blue_to_vale, low).join("\n") == """
    {by_chair_early}
    15:59  ╥ Gondola to Vale, 5 min
             queue 0 min, board at 15:59, closes 16:10
    16:04  Home at Vale.
    """

  tighter = with_end_of_day(with_gondola(clock(16, 9)), margin: 10)
  expect lines(tighter, blue_to_vale, low).join("\n") == """
    {by_chair_early}
    15:59  ■ Short to Vale, 9 min
    16:08  Home at Vale.
    """
}

// Skis the route with the model, checks that no other is quicker, and writes down each step.
fn model_lines(area: Area, skier: Skier, start: Size) -> List<Text> {
  (here, home) = (area.junctions[start].name, area.junctions[skier.home].name)
  route = solve(area, skier).route(area, skier, start).map(id => area.links[id])
  titles = route.map(
    link => "{link_title(link)} to {area.junctions[link.to].name}, {link.minutes} min"
      + model.run_closing_text(link)
  )
  label = model.leave_by(area, skier, start)
  margin = area.end_of_day.margin
  if label == "no way" and margin > 0 {
    return [
      "No {skier.level.name} skier can get from {here} to {home} with {margin} min in hand, at any time of day.",
    ]
  }

  if label == "no way" {
    return ["No {skier.level.name} skier can get from {here} to {home}, at any time of day."]
  }

  if label == "any time" {
    expect route.all(link => model.never_closes(link))
    minutes =
      model.soonest_home(area, skier, start, 0, is_any_time: true) else panic("it has a way")
    expect route.sum(link => Int(link.minutes)) == minutes
    return ["Leave {here} at any time. No lift is needed."]
      + titles.map(title => "  {title}")
      + ["Home at {home} after {minutes} min."]
  }

  var lines: List<Text> = [
    if margin == 0 {
      "Leave {here} by {label}."
    } else {
      "Leave {here} by {label}, with {margin} min in hand."
    },
  ]
  var now: Int = clock_text.parse(label) else panic("{label} isn't a time")
  soonest = model.soonest_home(area, skier, start, model.delayed(area, now), is_any_time: false)
  for at, link in route {
    lines.push("{model.time_text(now)}  {titles[at]}")
    now = model.arrival(area, link, skier.level, now) else panic("{link.name} can't be taken")
    if link.kind is :lift(it) {
      (boards, closes) = (model.time_text(now - link.minutes), model.time_text(it.closes))
      lines.push("         queue {it.queue} min, board at {boards}, closes {closes}")
    }
  }

  expect soonest == model.delayed(area, now)
  lines + ["{model.time_text(now)}  Home at {home}."]
}

test "every line agrees with skiing the route" (seed: u64, level: Level) {
  area = random_resort(seed)
  for home in area.villages() {
    skier = Skier { home, level }
    for start in 0..area.junctions.size {
      if start != home {
        expect lines(area, skier, start) == model_lines(area, skier, start)
      }
    }
  }
}

// A route that works at some time of day also works at midnight, so that's the time to try.
test "when a route says that nobody can get home, that's true as it's worded" (
  seed: u64,
  level: Level,
) {
  area = random_area(seed)
  for home in 0..area.junctions.size {
    skier = Skier { home, level }
    for start in 0..area.junctions.size {
      sentence = lines(area, skier, start)[0]
      if not sentence.starts_with("No ") { continue }

      in_hand = if sentence.cut_text(" with ").1 is some(rest) {
        rest.trim_suffix(" min in hand, at any time of day.").to_int() else panic("{rest} is odd")
      } else {
        0
      }

      expect not model.gets_home(area, skier, start, in_hand)
    }
  }
}
