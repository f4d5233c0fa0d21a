import ../rules/piece { Tempo }

test "an hour on a sound card that runs fast or slow has no lurch, and keeps up with the picture" {
  // The card is out by `error` of a second each second, and its clock moves by `jump` at a time.
  (error, jump) = (each(-3e-4, -5e-5, 0.0, 5e-5, 3e-4), each(0.003, 0.0232, 0.0427))
  var link = ClockLink(), previous: F64? = none
  for step in 0..24_000 {
    now = F64(step) * 0.15 + F64(step % 7) * 0.004
    audio_now = (now * (1.0 + error) / jump).floor() * jump
    due = F64(step) * 0.15 + 0.25
    at = link.place(500.0 + due, audio_now - (500.0 + now), jump)
    if previous is some(last) { expect (at - last).is_near(0.15, 0.0005) }
    expect (at - audio_now).is_near(due - now, 0.045)
    previous = at
  }
}

test "a sound card that starts late is caught up with at once" {
  var link = ClockLink()
  times =
    [(10.45, -10.2), (10.6, -10.28), (10.75, -10.29)].map(((at, gap)) => link.place(at, gap, 0.01))
  expect times.map(at => at.to_fixed(3)) == ["0.250", "0.320", "0.470"]
}

// Chromium's largest buffer is 8192 frames.
type BlockFrames = Int where 128 <= it <= 8192

test "a sound card that never sticks never breaks the pulse, however its clock jumps" (
  frames: BlockFrames,
  tempo: Tempo,
  parts_per_million: i8,
) {
  (jump, length) = (F64(frames) / 44100.0, 15.0 / F64(tempo))
  var link = ClockLink(), previous: F64? = none
  for step in 0..4000 {
    now = F64(step) * length + F64(step % 7) * 0.004 + 0.2
    audio_now = (now * (1.0 + F64(parts_per_million) / 1e6) / jump).floor() * jump
    at = link.place(500.45 + F64(step) * length, audio_now - (500.0 + now), jump)
    if previous is some(last) { expect (at - last).is_near(length, 0.0005) }
    expect at > audio_now
    previous = at
  }
}

type DelayMs = Int where 0 <= it <= 600

test "from the second bar on, the picture waits for just as long as a sound takes to be heard" (
  frames: BlockFrames,
  delay_ms: DelayMs,
  phase: u8,
  parts_per_million: i8,
) {
  (jump, delay) = (F64(frames) / 44100.0, F64(delay_ms) / 1000.0)
  speed = 1.0 + F64(parts_per_million) / 1e6
  var link = ClockLink()
  for frame in 0..5000 {
    now = F64(phase) / 1000.0 + F64(frame) / 60.0
    measured = ((now * speed / jump).floor() + 1.0) * jump - (500.0 + now)
    wait = link.picture_wait(measured, jump, delay)
    if frame % 9 != 0 { continue }
    heard = link.place(500.25 + now, measured, jump) / speed + delay

    // That leaves a frame in which to draw it.
    if frame >= 16 * 9 { expect (now + 0.25 + wait).is_near(heard, 0.04) }
  }
}

test "the picture doesn't wait for an audio clock that has stuck" {
  var link = ClockLink()
  _ = link.place(10.25, -10.0, 0.01)
  expect link.picture_wait(-15.0, 0.01, 0.0) <= 0.06
}
