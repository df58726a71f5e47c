import ./model
import ./random_samples { random_resort }

test "a skier who trusts a sign gets home with the whole margin, and gives up under five minutes" (
  seed: u64,
) {
  area = random_resort(seed)
  for sign in all_signs(area) {
    link = sign.gate.link
    for at, home in area.villages() {
      for level in Level.all {
        cell = sign.rows[at + 1][Int(level) + 1]
        last_safe = model.take_by(area, Skier { home, level }, link)
        expect (cell == "don't ride") == (last_safe == "no way")
        if cell == "don't ride" { continue }

        time = clock_text.parse(cell) else panic("{cell} isn't a time")
        expect cell.ends_with("0") or cell.ends_with("5")
        expect clock_text.parse(last_safe) is some(last) and last - time < 5
        expect model.arrival(area, link, level, model.delayed(area, time)) is some(then)
          and model.gets_home(area, Skier { home, level }, link.to, then)
      }
    }
  }
}
