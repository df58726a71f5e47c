import ./samples { ledge, peak, two_valleys, west }

test "each step has its time, and each lift its queue" {
  expect lines(two_valleys(), Skier { home: west, level: :red }, ledge).join("\n") == """
    Leave Ledge by 15:40.
    15:40  ▲ Steep to East, 9 min
    15:49  ╥ East chair to Peak, 8 min
             queue 10 min, board at 15:59, closes 16:00
    16:07  ■ Homeward to West, 20 min
    16:27  Home at West.
    """
}

test "a way home that needs no lift has no times" {
  expect lines(two_valleys(), Skier { home: west, level: :blue }, peak).join("\n") == """
    Leave Peak at any time. No lift is needed.
      ■ Homeward to West, 20 min
    Home at West after 20 min.
    """
}

test "it says when there's nowhere to go" {
  skier = Skier { home: west, level: :green }
  expect lines(two_valleys(), skier, west).join("\n") == "West is home."
  expect lines(two_valleys(), skier, peak).join("\n")
    == "No green skier can get from Peak to West, at any time of day."
}
