// Holds the cost of messages to that of decoding. Encoding or reading a word takes no longer than
// plain decoding, and decoding to messages at most three times as long. It prints the times.

import random
import trellis { Code }
import ../examples/codes
import ../tests/common { random_bits, random_order }

const words_per_round = 32
const rounds = 100

data TooSlow { codes: List<Text> }

// The nanoseconds that each call takes for a word.
data Times { decode: Int, decode_messages: Int, encode: Int, read_message: Int }

fn time_of<E>(call: fn(Size) -> Bool fails E) -> Int fails E {
  started = Clock.monotonic()
  for at in 0..words_per_round {
    if not call(at) { panic("a call gave the wrong answer") }
  }

  (Clock.monotonic() - started).micros() * 1000 / words_per_round
}

// The calls take turns, and each is judged by its best round, so a busy machine doesn't favor one.
// Every round has new words, which the processor can't have learned.
fn measure(code: Code) -> Times {
  var graph = code.plan().build(), rng = random.new(1), all = List<Times>()
  for _ in 0..rounds {
    messages = List.filled_by(words_per_round, _ => random_bits(edit rng, code.dimension()))
    words = messages.map(message => code.encode(message))
    received = words.map(word => word.map(bit => i32(rng.between(1, 99) * (1 - 2 * Int(bit)))))
    all.push(Times {
      decode: time_of(at => graph.decode(received[at]).best.word == words[at]),
      decode_messages: time_of(
        at => graph.decode_messages(received[at]).best.message == messages[at]
      ),
      encode: time_of(at => code.encode(messages[at]) == words[at]),
      read_message: time_of(at => code.read_message(words[at]) == messages[at]),
    })
  }

  Times {
    decode: least(all, times => times.decode),
    decode_messages: least(all, times => times.decode_messages),
    encode: least(all, times => times.encode),
    read_message: least(all, times => times.read_message),
  }
}

fn least(all: [Times], time: fn(Times) -> Int) -> Int {
  all.map(times => time(times)).min() else panic("there's at least one round")
}

// A convolutional code with 64 states in a layer, and a block code with 8 dense checks.
fn draw_codes(edit rng: random.Rng) -> List<Code> {
  pattern = concat([[1, 1], random_bits(edit rng, 10), [1, 1]])
  length = rng.between(128, 500)
  [
    Code.from_generator(codes.convolutional(2 * rng.between(100, 600), pattern)),
    Code.new(List.filled_by(8, _ => random_bits(edit rng, length))),
  ]
}

// The same words, with each kind of message that a code can have.
fn forms_of(code: Code, edit rng: random.Rng) -> List<(Text, Code)> {
  var dense = code.generator()
  for _ in 0..20 * dense.size {
    (from, to) = (rng.below(dense.size), rng.below(dense.size))
    if from != to {
      dense[to] = List.filled_by(code.length(), at => dense[to][at] ^ dense[from][at])
    }
  }

  order = random_order(edit rng, code.length())
  shuffled = Code.new(code.check_matrix().map(row => order.map(at => row[at])))
  positions = shuffled.message_positions() else panic("a code that's made from checks has them")
  [
    ("from a dense generator", Code.from_generator(dense)),
    ("from its checks", Code.new(code.check_matrix())),
    ("with scattered positions", code.with_message_positions(positions.map(at => order[at]))),
  ]
}

fn main() {
  convolutional =
    Code.from_generator(codes.convolutional(1000, [1, 1, 0, 1, 0, 0, 1, 1, 1, 1, 1, 0, 1, 1]))
  hamming = Code.new(codes.hamming(8))
  var cases: List<(Text, Code)> = [
    ("convolutional, from its generator", convolutional),
    ("convolutional, from its checks", Code.new(convolutional.check_matrix())),
    ("Hamming (255, 247), from its generator", Code.from_generator(hamming.generator())),
    ("Hamming (255, 247), from its checks", hamming),
  ]

  var rng = random.new(2)
  for code in draw_codes(edit rng) + draw_codes(edit rng) {
    for (form, each) in forms_of(code, edit rng) {
      cases.push(("a drawn ({code.length()}, {code.dimension()}) code, {form}", each))
    }
  }

  var slow = List<Text>()
  for (name, code) in cases {
    times = measure(code)
    Console.print("{name}: {times}")
    if max(times.encode, times.read_message) > times.decode
        or times.decode_messages > 3 * times.decode {
      slow.push(name)
    }
  }

  if not slow.is_empty() { fail TooSlow { codes: slow } }
}
