import ./area { Level }
import ./model
import ./random_samples { random_resort }
import ./samples { homeward, steep, two_valleys, west }

test "the map's line counts the closed runs, and the junctions that they affect" {
  skier = Skier { home: west, level: :red }
  expect for_map(two_valleys(), skier, 80) is none

  area = two_valleys().with_run(steep, is_open: false).with_run(homeward, is_open: false)
  expect for_map(area, skier, 80)
    == "2 runs are closed. Red to West: 3 junctions cut off, 0 to leave earlier."
}

test "the counts in the map's line agree with a plain search" (seed: u64, level: Level) {
  (area, skier) = (random_resort(seed), Skier { home: 2, level })
  text = for_map(area, skier, 80) else {
    expect model.reopened(area) == area
    return
  }

  expect text.ends_with("to Col: {model.junction_counts(area, skier)}")
}
