// Sends a frame of a million bits with a CRC-8, and plans it from a given order, in memory that
// grows only with its length. Its generator would take 116 GiB as packed bits.

import random
import trellis { Code, Options }
import unix
import ../examples/codes
import ../tests/common { column_order, no_tries, random_bits }
import ./mismatch { Mismatch }

const length = 1_000_008

// Divides by x^8 + x^2 + x + 1 in a shift register, as a transmitter would.
fn crc_of(message: [u8]) -> List<u8> {
  var register: u8 = 0
  for bit in message { register = (register <<% 1) ^ (((register >> 7) ^ bit) * 7) }
  List.filled_by(8, at => (register >> (7 - at)) & 1)
}

fn main() {
  var rng = random.new(1)
  message = random_bits(edit rng, length - 8)
  positions = List.filled_by(message.size, at => length - 1 - at)
  code = Code.new(codes.cyclic(length, 0x107)).with_message_positions(positions)
  word = code.encode(message)
  if word.reversed() != message + crc_of(message) { fail Mismatch { what: "word" } }
  if code.read_message(word) != message { fail Mismatch { what: "message" } }

  backward = column_order(length).reversed()
  plan = code.plan_from(backward, Options { ..no_tries, max_states: 1 << 32 })
  if plan.order() != backward { fail Mismatch { what: "order" } }

  :ok(_, _, peak_bytes) = Process.resource_usage() else panic("memory can't be measured")
  if peak_bytes > 256 * length { fail Mismatch { what: "{peak_bytes} bytes" } }
}
