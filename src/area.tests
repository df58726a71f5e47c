import ./samples {
  east, homeward, junction, ledge, lift, peak, run, two_valleys, west, with_end_of_day,
}

test "a run has to go downhill, and a lift may go either way" {
  var area = two_valleys()
  area.add_junction(junction("Shelf", 9, 9, 2000))
  before = copy area
  expect area.add_link(run("Up", west, peak, :blue, 5)) fails :not_downhill("Up")
  expect area.add_link(run("Flat", ledge, 4, :blue, 5)) fails :not_downhill("Flat")
  expect area.change_link(homeward, run("Up", west, peak, :blue, 5)) fails :not_downhill("Up")
  expect area.add_link(lift("Loop", peak, peak, 900, 0, 5)) fails :same_ends("Loop")
  expect area == before

  area.add_link(lift("Down", peak, west, 900, 0, 5))
  expect area.links.size == before.links.size + 1
}

test "an altitude can't change so that a run would climb" {
  var area = two_valleys()
  expect area.change_junction(ledge, junction("Ledge", 4, 2, 2500)) fails :not_downhill("Far side")
  expect area.change_junction(ledge, junction("Ledge", 4, 2, 1200)) fails :not_downhill("Gentle")
  expect area == two_valleys()

  area.change_junction(ledge, junction("Ledge", 4, 2, 1201))
  expect area.junctions[ledge].altitude == 1201
}

test "no two junctions share a name or a spot" {
  var area = two_valleys()
  expect area.add_junction(junction("Peak", 9, 9, 0)) fails :name_taken("Peak")
  expect area.add_junction(junction("New", 2, 0, 0)) fails :spot_taken("Peak")
  expect area.change_junction(east, junction("West", 5, 6, 1200)) fails :name_taken("West")
  expect area.change_junction(east, junction("East", 0, 6, 1200)) fails :spot_taken("West")
  expect area == two_valleys()
}

fn link_ends(area: Area) -> List<(Text, Text, Text)> {
  area.links.map(link => (link.name, area.junctions[link.from].name, area.junctions[link.to].name))
}

test "removing a junction removes its links, and the others keep their ends" {
  var area = two_valleys()
  id = each(west, peak, ledge, east)
  name = copy area.junctions[id].name
  kept = link_ends(area).filter(((_, from, to)) => from != name and to != name)
  area.remove_junction(id)
  expect link_ends(area) == kept and area.junction_named(name) is none
}

test "a run can be closed and opened again" {
  closed = two_valleys().with_run(homeward, is_open: false)
  expect closed.links[homeward].kind == :run(Run { difficulty: :blue, is_open: false })
  expect closed.with_run(homeward, is_open: true) == two_valleys()
}

test "closing and opening runs leaves the end of the day alone" {
  area = with_end_of_day(two_valleys(), dusk: 1000, margin: 10)
  expect area.with_run(homeward, is_open: false).with_every_run_open() == area
}

test "a name is one line that isn't blank" {
  expect not is_name(each("", "  ", "a\nb", "\x1b[2J"))
  expect is_name("Crêt du Loup")
}
