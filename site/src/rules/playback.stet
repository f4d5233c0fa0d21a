// Gives each step of a performance its moment on the clock. Times are in seconds.
import ./hill { Hill }
import ./hit { hits }
import ./performance { Beat, Performance, dry_beat }
import ./piece { Piece }
import ./storm { Bar, Step, bar_at, bar_count, thunder_at, weather_at }

// A step is worked out this long before it lands, so that its drops can be seen falling.
pub const lookahead = 0.25

// With less notice than this, a drop would land unseen and its sound could be late.
const least_notice = 0.06

// A drop that falls by itself answers the hand, so it's given little more than that.
const lone_notice = 0.1

// A step is kept this long after it lands, while its splashes and its lightning fade.
const afterglow = 0.8

// The wait before the first drop also gives the speakers time to start.
const lead_in = 0.45

// Each jump starts another performance, and `jumps` is how many came before this cue's.
pub data Cue { at: F64, length: F64, beat: Beat, jumps: Int = 0 }

pub fn Cue.is_in_sight(self, now: F64) -> Bool { now - @at < afterglow }

pub type Playback {
  performance: Performance = Performance(),
  pub readonly cues: List<Cue> = [],
  next_at: F64 = 0.0,
  jumps: Int = 0,
}

pub fn Playback.new() -> Playback { Playback {} }

// When the step after these is due. `start` is when the first of them was.
spec fn due_after(cues: [Cue], start: F64) -> F64 {
  if cues.last() is some(cue) { cue.at + cue.length } else { start }
}

// Whether each cue lasts a sixteenth, and lands just as the one before it ends.
spec fn keep_the_pulse(cues: [Cue], start: F64, piece: Piece) -> Bool {
  every index, cue in cues {
    identical(cue.length, piece.step_seconds())
      and identical(cue.at, due_after(cues[..index], start))
  }
}

// Whether a beat has this piece's rain, striking this piece's market.
spec fn is_from(beat: Beat, piece: Piece) -> Bool {
  beat.weather == weather_at(beat.step, piece.easing)
    and beat.hits == hits(beat.hill_before, piece.market.in_bar(bar_at(beat.step)), beat.weather)
}

// Works out the steps that are about to land, and returns them. The picture is `lag` behind `now`.
pub fn Playback.cue_ahead(
  edit self,
  now: F64,
  piece: Piece,
  is_looping: Bool,
  lag: F64 = 0.0,
) -> List<Cue> {
  // The pulse carries on from the last call, unless there's no longer time to cue its next step.
  spec start = if old @next_at < now + 0.06 { now + 0.45 } else { old @next_at }
  claim keep_the_pulse(result, start, piece) and identical(@next_at, due_after(result, start))

  // No step is cued too late to be played, and none that's due is held back.
  claim if 0.0 <= now <= 1e9 {
    every cue in result { cue.at >= now + 0.05 }
  }

  claim if @next_at <= now + 0.25 { @is_over() }

  // No step is skipped or played twice.
  claim if not is_looping {
    @performance.step == old @performance.step + result.size
      and every index, cue in result { cue.beat.step == old @performance.step + index }
  }

  claim every cue in result { is_from(cue.beat, piece) }

  // The picture is given every cue that the speakers are.
  claim @cues.size >= result.size and identical(@cues[@cues.size - result.size..], result[..])

  // It keeps each one until it has been seen to land and fade, however far behind it is.
  claim every cue in old @cues {
    if now - lag - cue.at < 0.8 { @cues.any(kept => identical(kept, cue)) }
  }

  // After a pause, or if the page has been held up, the pulse starts afresh. Catching up would
  // bunch the notes.
  if @next_at < now + least_notice { @next_at = now + lead_in }

  var fresh = List<Cue>()
  while @next_at <= now + lookahead and not @performance.is_over() {
    invariant keep_the_pulse(fresh, start, piece) and identical(@next_at, due_after(fresh, start))
    invariant if 0.0 <= now <= 1e9 {
      not (@next_at < now + 0.05) and every cue in fresh { cue.at >= now + 0.05 }
    }

    beat = @performance.advance(piece.market, piece.easing)
    if is_looping { @performance.repeat_phase() }
    fresh.push(Cue { at: @next_at, length: piece.step_seconds(), beat, jumps: @jumps })
    @next_at += piece.step_seconds()
  }

  @forget_faded(now - lag)
  @cues.extend(fresh)
  fresh
}

// A silent cue, for a drop that falls while the storm is stopped. Just after a pause the pulse may
// yet carry on, so it takes the next step's moment.
pub fn Playback.rest(self, now: F64, piece: Piece) -> Cue {
  claim result.beat.hits.is_empty() and result.beat.gutter.all(cups => cups == 0)
  claim thunder_at(result.beat.step) is none

  // It has time to be played, and is on the pulse unless that's going to start afresh.
  claim if 0.0 <= now <= 1e9 and @next_at.is_finite() { result.at >= now + 0.05 }
  claim identical(result.at, @next_at) or @next_at < now + 0.06

  at = if @next_at < now + least_notice { now + lone_notice } else { @next_at }
  Cue { at, length: piece.step_seconds(), beat: dry_beat }
}

pub fn Playback.forget_faded(edit self, now: F64) {
  claim identical(@next_at, old @next_at) and identical(@performance, old @performance)

  @cues.retain(cue => cue.is_in_sight(now))
}

pub fn Playback.jump_to(edit self, step: Step, piece: Piece) {
  claim @performance.step == step
  claim identical(@next_at, old @next_at) and identical(@cues, old @cues)

  @performance = Performance.at(step, piece.market, piece.easing)
  @jumps += 1
}

pub fn Playback.is_over(self) -> Bool { @performance.is_over() }

// The picture shows the water that the coming step starts with. So if there's a jump before that
// step, the one that has just landed is no part of the picture.
pub fn Playback.landed(self, now: F64) -> Cue? {
  latest = try @cues.last_where(cue => cue.at <= now)
  if latest.jumps == (@coming(now)?.jumps else @jumps) { latest } else { none }
}

pub fn Playback.coming(self, now: F64) -> Cue? { @cues.first_where(cue => cue.at > now) }

// The performance runs ahead of the clock, so these two say how far it has been heard.
pub fn Playback.hill(self, now: F64) -> Hill {
  @coming(now)?.beat.hill_before else @performance.hill
}

pub fn Playback.step(self, now: F64) -> Int {
  coming = @coming(now) else return @performance.step
  landed = @landed(now) else return coming.beat.step

  // A step from before a pause may still be fading, but the storm has moved on from it.
  if coming.at > landed.at + landed.length { coming.beat.step } else { landed.beat.step }
}

// After the storm, this stays at its last bar.
pub fn Playback.bar(self, now: F64) -> Bar { bar_at(Step.of(@step(now)) else return bar_count) }
