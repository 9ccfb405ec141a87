// Holds the cost of messages to that of decoding. Encoding or reading a word takes no longer than
// plain decoding, and decoding to messages at most three times as long. It prints the times.

import random
import trellis { Code }
import ../examples/codes

const words_per_round = 32
const rounds = 200

data TooSlow { codes: List<Text> }

// The nanoseconds that each call takes for a word.
data Times { decode: Int, decode_messages: Int, encode: Int, read_message: Int }

fn time_of<E>(call: fn(Size) -> Bool fails E) -> Int fails E {
  started = Clock.monotonic()
  for at in 0..words_per_round {
    if not call(at) { panic("a call gave the wrong answer") }
  }

  (Clock.monotonic() - started).micros() * 1000 / words_per_round
}

// The calls take turns, and each is judged by its best round, so a busy machine doesn't favor one.
// Every round has new words, which the processor can't have learned.
fn measure(code: Code) -> Times {
  var graph = code.plan().build(), rng = random.new(1), all = List<Times>()
  for _ in 0..rounds {
    messages =
      List.filled_by(words_per_round, _ => List.filled_by(code.dimension(), _ => u8(rng.below(2))))
    words = messages.map(message => code.encode(message))
    received = words.map(word => word.map(bit => i32(rng.between(1, 99) * (1 - 2 * Int(bit)))))
    all.push(Times {
      decode: time_of(at => graph.decode(received[at]).best.word == words[at]),
      decode_messages: time_of(
        at => graph.decode_messages(received[at]).best.message == messages[at]
      ),
      encode: time_of(at => code.encode(messages[at]) == words[at]),
      read_message: time_of(at => code.read_message(words[at]) == messages[at]),
    })
  }

  Times {
    decode: least(all, times => times.decode),
    decode_messages: least(all, times => times.decode_messages),
    encode: least(all, times => times.encode),
    read_message: least(all, times => times.read_message),
  }
}

fn least(all: [Times], time: fn(Times) -> Int) -> Int {
  all.map(times => time(times)).min() else panic("there's at least one round")
}

fn main() {
  convolutional =
    Code.from_generator(codes.convolutional(1000, [1, 1, 0, 1, 0, 0, 1, 1, 1, 1, 1, 0, 1, 1]))
  hamming = Code.new(codes.hamming(8))
  cases: List<(Text, Code)> = [
    ("convolutional, from its generator", convolutional),
    ("convolutional, from its checks", Code.new(convolutional.check_matrix())),
    ("Hamming (255, 247), from its generator", Code.from_generator(hamming.generator())),
    ("Hamming (255, 247), from its checks", hamming),
  ]

  var slow = List<Text>()
  for (name, code) in cases {
    times = measure(code)
    Console.print("{name}: {times}")
    if max(times.encode, times.read_message) > times.decode
        or times.decode_messages > 3 * times.decode {
      slow.push(name)
    }
  }

  if not slow.is_empty() { fail TooSlow { codes: slow } }
}
