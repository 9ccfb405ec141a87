// Sums a word's confidences, which is all that's needed to turn the cost of a path into a score.

import ./viterbi { cost_of, scores_follow_costs }
import ./words { score_of, total_magnitude }

// The cost table holds its sums in 32 bits.
pub const max_magnitude = 0x7fff_ffff

// Returns the score of the word that's all zeros, or none if the confidences' magnitudes add up to
// more than `max_magnitude`.
pub inline fn score_of_zeros(confidences: [i32]) -> Int? {
  proved require confidences.size < 1 << 32
  claim never panics
  claim (result is none) == (total_magnitude(confidences) > max_magnitude)
  claim if result is some(zero_score) { zero_score.abs() <= max_magnitude }

  // Each 1 turns a confidence that was added into one that's subtracted.
  claim if result is some(zero_score) {
    every word: List<u8> {
      if word.size == confidences.size {
        score_of(word, confidences) == zero_score - 2 * cost_of(word, confidences)
      }
    }
  }

  var magnitude = 0, sum = 0
  for at, confidence in confidences {
    invariant magnitude == total_magnitude(confidences[..at]) and sum == confidences[..at].sum()

    // Neither total can overflow, since there are fewer than 2^32 confidences.
    invariant sum.abs() <= magnitude <= at * (1 << 31)

    magnitude += confidence.abs()
    sum += confidence
  }

  if magnitude > max_magnitude { return none }
  prove every word: List<u8> {
    if word.size == confidences.size {
      score_of(word, confidences) == sum - 2 * cost_of(word, confidences)
    }
  } by {
    scores_follow_costs(word, confidences)
  }

  sum
}
