// A cache for `closures.changed_gates`. Counting takes eight searches, and the view runs several
// times for each key. So this keeps the last count, with all that it depends on.
import ./area { Area }
import ./closures { changed_gates }

pub type GateCounter { last: Frozen<GateCount>? = none }

type GateCount { area: Area, home: Size, changed: Size }
  claim @home < @area.junctions.size and @changed == changed_gates(@area, @home)

pub fn GateCounter.new() -> GateCounter { GateCounter {} }

pub fn GateCounter.count(edit self, area: Area, home: Size) -> Size {
  require home < area.junctions.size

  claim result == changed_gates(area, home)

  if @last is some(last) and last.home == home and last.area == area { return last.changed }

  changed = changed_gates(area, home)
  @last = Frozen.of(GateCount { area, home, changed })
  changed
}
