import ./area { Level }
import ./model
import ./samples { homeward, random_resort, steep, two_valleys, west }

test "the map's line counts the closed runs, and the junctions that they affect" {
  skier = Skier { home: west, level: :red }
  expect for_map(two_valleys(), skier, 80) is none

  area = two_valleys().with_run(steep, is_open: false).with_run(homeward, is_open: false)
  expect for_map(area, skier, 80)
    == "2 runs are closed. Red to West: 3 junctions cut off, 0 to leave earlier."
}

test "the counts in the map's line agree with a plain search" (seed: u64, level: Level) {
  (area, skier) = (random_resort(seed), Skier { home: 2, level })
  var cut_off = 0, earlier = 0
  for id in 0..area.junctions.size {
    today = model.leave_by(area, skier, id)
    if today == model.leave_by(model.reopened(area), skier, id) { continue }
    if today == "no way" { cut_off += 1 } else { earlier += 1 }
  }

  text = for_map(area, skier, 80) else {
    expect model.reopened(area) == area
    return
  }

  expect text.ends_with(
    if cut_off + earlier == 0 {
      "to Col: no junction's time changes."
    } else {
      "to Col: {cut_off.with_noun("junction", "junctions")} cut off, {earlier} to leave earlier."
    }
  )
}
