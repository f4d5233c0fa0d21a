// This listens to real samples, from Chromium's own Web Audio.
import test_tabs { becomes_true, open_tab }

import ./rules/code { encode }
import ./rules/piece { Piece }
import ./rules/sketch { sketch }

with test_tabs

// The left channel's peak in the ten milliseconds from `start`.
fn peak(file: [u8], start: Duration) -> Int {
  first = start.ms() * 441 / 10
  samples =
    List.filled_by(441, index => file.le16(44 + 4 * (first + index)) else panic("it's too short"))
  samples.map(sample => Int(i16.wrap(sample)).abs()).max() else 0
}

test "a recording is the whole storm, quiet until each drop lands and loudest in the downpour" {
  set_time_limit(120s)
  tab = open_tab("/#{encode(Piece { market: sketch(["....c"]) })}")
  tab.click("Share")
  tab.click("Download the sound")
  expect becomes_true(60s, () => tab.downloads().size == 1)

  file = tab.downloads()[0].body
  expect file.size == 44 + 4 * 4410 * 788
  expect peak(file, 590ms) == 0
  for bar in 0..12 {
    lands = 600ms + 2400ms * bar
    expect peak(file, lands - 10ms) < 10 and peak(file, lands) > 2000
  }

  expect peak(file, 600ms + 2400ms * 20) > 2 * peak(file, 600ms)
}
