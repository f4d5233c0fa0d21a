// Runs the storm against the clock.
import widgets/toasts

import ../audio/clock_link { ClockLink }
import ../audio/mix { mix }
import ../audio/speakers { Speakers, read_clock }
import ../rules/audition { Auditions }
import ../rules/market { Stall }
import ../rules/picture_clock { PictureClock }
import ../rules/playback { Cue, Playback }
import ../rules/score { notes }
import ../rules/storm { Bar, Step, bar_at, first_step_of }
import ./editor

// How many seconds the speakers are given to start, before the page goes on without them.
const longest_wait = 2.0

pub var playback = Playback()
pub var is_playing = false
pub var is_looping = false

var auditions = Auditions()
var clock_link = ClockLink()
var picture_clock = PictureClock()

// The moment that the picture shows, which is the one that's being heard.
pub live now = @picture_clock.now

// All that the picture draws: the storm's steps, and the drops on stalls that have been set out.
// Those drops' cues have no weather, so they bring no band, cloud or lightning.
pub live cues = @playback.cues + @auditions.cues

pub live step = @playback.step(@now)
pub live bar = @playback.bar(@now)
pub live hill = @playback.hill(@now)
pub live setup = editor.piece.market.in_bar(@bar)

pub fn play() {
  if not Speakers.switch_on() {
    toasts.show("This browser can't make sound, so the storm will be silent.")
  }

  if @playback.is_over() { jump_to(0) }
  @is_playing = true
}

pub fn toggle() {
  if @is_playing { @is_playing = false } else { play() }
}

pub fn toggle_loop() { @is_looping = not @is_looping }

pub fn jump_to(target: Step) { @playback.jump_to(target, editor.piece) }
pub fn jump_to_bar(target: Bar) { jump_to(first_step_of(target)) }

// Lets a stall that's been set out be heard. This has to be called from the gesture itself, which
// is when a browser lets the speakers start.
pub fn audition(stall: Stall) {
  if Speakers.switch_on() { @auditions.add(stall) }
}

// Making the voices could take up all the time that the first stall's note is allowed. So that's
// done when a ware is picked, once its button has been drawn.
task warm_up {
  run while editor.tool is :stall(_)

  await sleep(50ms)
  _ = Speakers.switch_on()
}

// This uses a timer, since a hidden tab gets no frames and should still keep time.
task keep_time {
  run while @is_playing

  await wait_for_speakers()
  while not @playback.is_over() {
    due = @playback.cue_ahead(read_clock(), editor.piece, @is_looping, lag: @picture_clock.lag())
    for cue in due {
      sound(@auditions.join(cue, editor.piece.market, bar_at(cue.beat.step)))
    }

    await sleep(25ms)
  }

  @is_playing = false
}

// With no step to join, a stall's drop falls by itself.
task drip {
  run while not @is_playing and not @auditions.waiting.is_empty()
  restart on @auditions.waiting.size

  if not await wait_for_speakers() { return @auditions.give_up() }
  rest = @playback.rest(read_clock(), editor.piece)
  sound(@auditions.join(rest, editor.piece.market, @playback.bar(rest.at)))
}

// Whatever is cued before the speakers have started is lost. Returns whether they have.
fn wait_for_speakers() -> ignorable Bool {
  started = read_clock()
  while Speakers.timing() is none {
    if read_clock() - started >= longest_wait { return false }
    await sleep(25ms)
  }

  true
}

fn sound(cue: Cue) {
  claim Speakers.play.calls.size <= 1
  claim before notes(beat, _) { identical(beat, cue.beat) }
  claim before mix(heard) { last notes returned made and identical(heard, made[..]) }
  claim before Speakers.play(sounds, _) { last mix returned mixed and identical(sounds, mixed[..]) }

  // It's played at the cue's own moment, as the link places that on the audio clock.
  claim before ClockLink.place(_, due, _, _) { identical(due, cue.at) }
  claim before Speakers.play(_, start) {
    last ClockLink.place returned placed and identical(start, placed)
  }

  // Sounds that were queued on a stopped clock would all come at once when it starts.
  timing = Speakers.timing() else return
  at = @clock_link.place(cue.at, timing.gap, timing.jump)
  Speakers.play(mix(notes(cue.beat, editor.piece.tuning)), at)
}

// After a pause, the drops that are already falling are seen to land.
task animate {
  run while not @cues.is_empty()

  loop {
    _ = await Window.next_frame()
    wait = picture_wait()
    @picture_clock.follow(read_clock(), wait)
    @auditions.forget_faded(@now)
    if not @is_playing { @playback.forget_faded(@now) }
  }
}

fn picture_wait() -> F64 {
  // A silent storm has nothing to wait for.
  timing = Speakers.timing() else return 0.0
  @clock_link.picture_wait(timing.gap, timing.jump, timing.delay)
}
