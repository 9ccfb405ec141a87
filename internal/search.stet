// Looks for a bit order whose trellis has few states. Finding the best one is NP-hard, so this is
// simulated annealing, and each try slides one bit along the word.

import math
import random
import ./checks { Checks, are_same_code }

// How much a try may add to the number of states, as a fraction. It falls to 0 by the last try.
const starting_slack = 0.2

// Where a sliding bit ends up. Going as far as it can while adding few states lets the search leave
// a local minimum, and going to the best position settles it in the next one.
type Stop = farthest_within(F64) | best

// An order that's being changed, with the widths of its layers.
type Walk { checks: Checks, widths: List<Size> }

// Returns the same code in the narrowest order that it met. The seed is fixed, so the same matrix
// always gets the same order.
pub fn narrowest(start: Checks, tries: Size) -> Checks {
  claim result.columns.size == start.columns.size and are_same_code(result.rows, start.rows)
  claim Walk.slide.calls.size == tries
  claim if tries == 0 { identical(result, start) }

  // The start and each try are measured, and none measures less than the order that's returned.
  claim Walk.states.calls.size == tries + 1
  claim any Walk.states(kept) returned least {
    identical(kept.checks, result) and every Walk.states(_) returned other { not (other < least) }
  }

  var walk = Walk { checks: start, widths: start.widths() }, rng = random.new(0)
  var states = walk.states()
  var best = start, fewest = states
  for done in 0..tries {
    invariant any Walk.states(kept) returned least {
      identical(kept.checks, best) and identical(least, fewest)
    }

    invariant every Walk.states(_) returned other { not (other < fewest) }

    slack = starting_slack * rng.float() * (F64(tries - done) / F64(tries)).powi(2)
    from = rng.below(start.columns.size)
    step = if rng.chance(0.5) { 1 } else { -1 }
    walk.slide(from, step, if done % 2 == 0 { :best } else { :farthest_within(slack * states) })

    // A running total would be mostly rounding error once a very wide order had become narrow.
    states = walk.states()
    if states < fewest { (best, fewest) = (walk.checks, states) }
  }

  best
}

// Slides a bit to the left or right end of the word, and then back to where it should stop.
fn Walk.slide(edit self, from: Size, step: Int, stop: Stop) {
  require step == 1 or step == -1

  var allowed = if stop is :farthest_within(states) { states } else { 0.0 }
  var at = from, chosen = from, added = 0.0
  while 0 <= at + step < @checks.columns.size {
    decreases if step == 1 { @checks.columns.size - at } else { at }

    added += @swap_with_next(min(at, at + step))
    at += step
    if added <= allowed {
      chosen = at
      if stop is :best { allowed = added }
    }
  }

  while at != chosen {
    decreases (at - chosen) * step

    _ = @swap_with_next(min(at, at - step))
    at -= step
  }
}

// Returns how many states the swap added.
fn Walk.swap_with_next(edit self, left: Size) -> F64 {
  before = layer_states(@widths[left + 1])
  @checks.swap_with_next(left)
  @widths[left + 1] = @widths[left] + @checks.columns[left].growth()
  layer_states(@widths[left + 1]) - before
}

// This is a float because the search may start far beyond any integer. It's exact for every trellis
// that could be built.
fn Walk.states(self) -> F64 { math.sum_of(@widths, width => layer_states(width)) }

// Layers wider than this all count the same, so that their sum stays finite.
const hopeless_width = 960

const powers_of_two: List<F64> = List.filled_by(hopeless_width + 1, power => F64(2).powi(power))

fn layer_states(width: Size) -> F64 { powers_of_two[min(width, hopeless_width)] }
