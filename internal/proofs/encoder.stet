// Why the words for single message bits are a generator of the whole code.

part of encoder

pub proof fn single_bits_generate_all(encoder: Encoder, rows: [List<u8>]) {
  require encoder.has_rows(rows)

  claim encoder.is_generated_by(rows)

  prove every message: List<u8> {
    every word: List<u8> {
      encoder.encodes(message, word)
        == (is_word(word, encoder.length())
          and is_word(message, rows.size)
          and is_sum(word, rows, message))
    }
  } by {
    single_bits_generate(encoder, rows, message, word)
  }
}

proof fn single_bits_generate(
  encoder: Encoder,
  rows: [List<u8>],
  message: List<u8>,
  word: List<u8>,
) {
  require encoder.has_rows(rows)

  claim encoder.encodes(message, word)
    == (is_word(word, encoder.length())
      and is_word(message, rows.size)
      and is_sum(word, rows, message))

  if is_word(word, encoder.length()) and is_word(message, rows.size) {
    match encoder {
      :at_positions(systematic) => sums_are_encodings(systematic, rows, message, word)
      :by_rows(generator) => {
        prove every index, row in rows {
          every at in 0..word.size { has_one(row, at) == has_one(generator.matrix()[index], at) }
        } by {
          prove every single: List<u8> {
            if has_only(single, index) and generator.encodes(single, row) {
              has_one(row, at) == has_one(generator.matrix()[index], at)
            }
          } by {
            lone_terms_are_sums(generator.matrix(), single, rows.size, at, index)
          }
        }

        prove every at in 0..word.size {
          sum_has_one(rows, message, rows.size, at)
            == sum_has_one(generator.matrix(), message, rows.size, at)
        } by {
          equal_columns_sum_alike(rows, generator.matrix(), message, rows.size, at)
        }
      }
    }
  }
}

proof fn equal_columns_sum_alike(a: [List<u8>], b: [List<u8>], message: [u8], count: Int, at: Int) {
  require 0 <= count <= a.size, a.size == b.size
  require every index in 0..a.size { has_one(a[index], at) == has_one(b[index], at) }

  claim sum_has_one(a, message, count, at) == sum_has_one(b, message, count, at)
}
