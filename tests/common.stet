// What both the tests in this folder and the scripts in test/ use. It's a plain module because a
// script can't import a .tests file.

import random
import trellis { Options }

pub const no_tries = Options { order_tries: 0 }

pub fn column_order(length: Size) -> List<Size> { List.filled_by(length, at => at) }

pub fn random_order(edit rng: random.Rng, length: Size) -> List<Size> {
  var order = column_order(length)
  rng.shuffle(edit order)
  order
}

pub fn random_bits(edit rng: random.Rng, count: Size) -> List<u8> {
  List.filled_by(count, _ => u8(rng.below(2)))
}
