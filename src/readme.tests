// This test follows the example in README.md, key by key. Change the two together.
import server/scenarios { read_file, start_command }
import ./machine { shows, with_area_file }
import ./session { down, left, right }

test "the example in README.md goes from an empty map to a printed sign" with scenarios {
  with_area_file(() => {
    program = start_command("resort.json", has_terminal: true)
    for (keys, seen) in [
      ("", "An empty map"),
      ("jTop\r2000\r\r", "[2000 m]"),
      ("{down}{down}{left}jVale\r1000\ry\r", "HOME"),
      ("{down}{right}{right}jLow\r800\r\r", "[no way]"),
      ("l\t\rChair\r16:00\r7\r10\r", "╥↖"),
      ("r\t\rLong\rblue\r33\r\r", "15:52"),
      ("{down}{right}{right}\r", "Leave Low by 15:52."),
      ("\rp", "The signs are in gate-signs.txt."),
    ] {
      program.type_text(keys)
      expect shows(program, seen)
    }

    expect read_file("gate-signs.txt") == """
      ========================================================================
      Chair, closes at 16:00
      Low to Top, 10 min, queue 7 min

      To ride this lift and still get home, join the queue no later than:

      Home village  ● green     ■ blue  ▲ red  ◆ black
      Vale          don't ride  15:50   15:50  15:50

      These times are for a day with every run open.

      """
  })
}
