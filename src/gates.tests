import ./model
import ./random_samples { random_resort }
import ./samples {
  clock, east, four_levels, junction, lift, peak, run, two_valleys, vale, west, with_end_of_day,
  with_gondola,
}
import ./wording { warning_text }

fn times(area: Area, home: Size) -> List<(Text, List<Int>)> {
  for_village(area, home).map(gate => (gate.link.name, gate.times.map(time => time.lateness())))
}

const no_way = -1

test "each gate has a time for each level" {
  (east_time, west_time) = (clock(15, 49), clock(16, 24))
  expect times(two_valleys(), west) == [
    ("East chair", [no_way, east_time, east_time, east_time]),
    ("West chair", [no_way, west_time, west_time, west_time]),
  ]
}

test "a lift that leads into the wrong valley is warned of long before it closes" {
  var area = two_valleys()
  area.add_junction(junction("Spur", 9, 0, 2800))
  area.add_link(lift("Spur drag", peak, 4, closes: clock(17, 0), queue: 2, ride: 5))
  area.add_link(run("Gully", 4, east, :black, 12))

  // Peak itself can be left at any time. East has to be reached by 15:49.
  expect times(area, west)[1] == ("Spur drag", [no_way, no_way, no_way, clock(15, 30)])
}

test "no level is given another's time" {
  expect times(four_levels(), west)[1]
    == ("Spur drag", [clock(15, 2), clock(15, 12), clock(15, 22), clock(15, 32)])
}

test "a gate keeps the margin, unless that would mean joining its queue before midnight" {
  (closes, time) =
    each((clock(16, 10), "15:59"), (clock(0, 11), "00:00"), (clock(0, 10), "don't ride"))
  gondola = for_village(with_end_of_day(with_gondola(closes), margin: 10), vale)[1]
  expect gondola.link.name == "Gondola" and gondola.times.all(it => warning_text(it) == time)
}

test "every lift has a gate, whose times a plain search agrees with" (seed: u64) {
  area = random_resort(seed)
  lifts = area.links.filter(link => link.kind is :lift(_)).sorted_by(link => link.name[..])
  for home in area.villages() {
    gates = for_village(area, home)
    expect gates.map(gate => gate.link) == lifts
    for gate in gates {
      expect gate.times.map(time => warning_text(time)) == model.warnings(area, home, gate.link)
    }
  }
}
