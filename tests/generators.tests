// Random streams, settings, breaks and restarts, for any test to use.
import random
import stepwatch { Direction, Sample, Settings, SizeLimits, Span }

// Times are whole ticks and values are whole numbers, so that ties with each limit are common. A
// tick is a fraction of a second that a float can't hold, so that lost digits are noticed.
pub const tick = 100ms

// The random streams wait 0, 1, 2 or 12 ticks between samples, so these make many breaks, few or
// none.
pub fn random_silence(edit rng: random.Rng) -> Span? {
  if rng.chance(0.5) { [1, 2, 12][rng.below(3)] * tick } else { none }
}

// Returns where to declare breaks, if anywhere, and sets the stream's clock forward or back at
// each.
pub fn random_breaks(edit rng: random.Rng, edit stream: List<Sample>) -> List<Int> {
  breaks = List.filled_by(rng.below(2) * rng.below(6), _ => rng.between(1, stream.size))
  for position in breaks {
    shift = rng.below(2) * rng.between(-30, 30) * tick
    for edit sample in stream[position..] { sample.at += shift }
  }

  breaks
}

// A restart is made just before the sample at this position, and before any break there.
pub data Restart { position: Int, direction: Direction }

// From one to six restarts, in order.
pub fn random_restarts(edit rng: random.Rng, stream: [Sample]) -> List<Restart> {
  restarts = List.filled_by(rng.between(1, 6), _ => Restart {
    position: rng.between(1, stream.size),
    direction: Direction.all[rng.below(2)],
  })

  restarts.sorted_by(it => it.position)
}

// From one to four whole numbers, among the ways that the random streams have.
pub fn random_limits(edit rng: random.Rng) -> SizeLimits {
  var limit = 0
  List.filled_by(rng.between(1, 4), _ => {
    limit += rng.between(1, 10)
    F64(limit)
  })
}

type Health = prompt | slow | stuck | offset | swinging

// A system whose health changes now and then, and whose target steps often, seldom or only drifts.
pub fn ailing_stream(edit rng: random.Rng) -> List<Sample> {
  var stream = List<Sample>(), now = 0, target = 0, value = 0
  for phase in 0..6 {
    health = if phase == 0 { Health.prompt } else { Health.all[rng.below(Health.all.size)] }
    step_chance = if phase == 0 { 0.3 } else { [0.0, 0.05, 0.3][rng.below(3)] }
    drift_chance = [0.0, 0.3][rng.below(2)]
    offset = rng.between(-5, 5)
    for _ in 0..25 {
      now += if rng.chance(0.02) { 12 } else { rng.below(3) }
      if rng.chance(step_chance) { target += rng.between(-20, 20) }
      if rng.chance(drift_chance) { target += rng.between(-1, 1) }
      value = match health {
        :prompt => if rng.chance(0.7) { target } else { value }
        :slow => value + (target - value) / 3
        :stuck => value
        :offset => target + offset + rng.below(2)
        :swinging => target + (if value > target { -1 } else { 1 }) * rng.between(-1, 7)
      }

      stream.push(Sample {
        at: Moment.epoch() + now * tick,
        target: F64(target),
        value: F64(value),
      })
    }
  }

  stream
}

// Every setting varies, so that code which ignores one is noticed.
pub fn random_settings(edit rng: random.Rng) -> Settings {
  Settings {
    step_threshold: F64(rng.between(1, 4)),
    tolerance: F64(rng.below(3)),
    relative_tolerance: F64(rng.below(3)) / 4.0,
    hold: rng.between(1, 4) * tick,
    timeout: rng.between(1, 10) * tick,
    window: rng.between(1, 3),
    sluggish_factor: F64(rng.between(4, 12)) / 4.0,
    sluggish_margin: rng.below(3) * tick,
    hunting_swings: rng.between(2, 6),
    swing_gap: if rng.chance(0.5) { rng.between(1, 14) * tick } else { none },
    longest_silence: random_silence(edit rng),
  }
}
