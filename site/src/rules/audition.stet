// A stall that's set out is heard once, from a drop of its own. That drop joins a cue on its way to
// the speakers, and is no part of the performance. Times are in seconds.
import ./hit { early_drop_on }
import ./market { Market, Stall }
import ./performance { Beat, dry_beat }
import ./playback { Cue }
import ./storm { Bar }

// `waiting` are the stalls whose drops are still to be cued. `cues` are for the picture, and have
// nothing in them but those drops.
pub type Auditions { pub readonly waiting: List<Stall> = [], pub readonly cues: List<Cue> = [] }

pub fn Auditions.new() -> Auditions { Auditions {} }

pub fn Auditions.add(edit self, stall: Stall) { @waiting.push(stall) }
pub fn Auditions.give_up(edit self) { @waiting.clear() }

// Returns the cue with a drop added for each waiting stall that has no tarp over it in `bar`.
pub fn Auditions.join(edit self, take cue: Cue, market: Market, bar: Bar) -> Cue {
  spec open = (old @waiting).filter(stall => market.tarp_over(stall.spot, bar) is none)
  spec added = open.map(early_drop_on)

  // Each gets one drop, once, and the step keeps its moment and all that it had.
  claim result.beat.hits == (old cue).beat.hits + added and @waiting.is_empty()
  claim identical(result, Cue {
    ..old cue,
    beat: Beat { ..(old cue).beat, hits: result.beat.hits },
  })

  // No covered stall is struck.
  claim every hit in result.beat.hits[(old cue).beat.hits.size..] {
    not market.tarps.any(it => it.is_up(bar) and it.tarp.covers(hit.spot))
  }

  // The picture is given the same drops, for the same moment.
  claim if not open.is_empty() {
    @cues.last() is some(seen) and identical(seen.at, result.at) and seen.beat.hits == added
  }

  drops = @waiting.filter(stall => market.tarp_over(stall.spot, bar) is none).map(early_drop_on)
  @waiting.clear()
  if drops.is_empty() { return cue }

  cue.beat.hits.extend(drops)
  @cues.push(Cue { at: cue.at, length: cue.length, beat: Beat { ..dry_beat, hits: drops } })
  cue
}

pub fn Auditions.forget_faded(edit self, now: F64) { @cues.retain(cue => cue.is_in_sight(now)) }
