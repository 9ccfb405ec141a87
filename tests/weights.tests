import big { Nat }
import ../examples/codes { Matrix }
import ./draw
import ./helpers { build, golay_counts, nat }
import ./model

fn counts_of(matrix: Matrix) -> List<Nat> { build(matrix).count_by_weight() }

// A row of Pascal's triangle.
fn binomials(length: Size) -> List<Nat> {
  var row: List<Nat> = [nat(1)]
  for _ in 0..length {
    row = List.filled_by(
      row.size + 1,
      at => (row.get(at - 1) else nat(0)).add(row.get(at) else nat(0)),
    )
  }

  row
}

test "the counts are those of a list of all the codewords" (seed: Int) {
  matrix = draw.small_matrix(seed)
  expect counts_of(matrix) == model.counts_by_weight(matrix).map(count => nat(count))
}

test "the Golay code has its published counts" { expect counts_of(codes.golay()) == golay_counts() }

test "counts are exact on both sides of 64 and 128 bits" {
  length = each(63, 64, 65, 68, 69, 127, 128, 133, 200)
  all = binomials(length)
  expect counts_of([List.filled(length, u8(0))]) == all

  even = List.filled_by(length + 1, weight => if weight % 2 == 0 { all[weight] } else { nat(0) })
  expect counts_of([List.filled(length, u8(1))]) == even
}

// The code is perfect: each word of a weight is a codeword, or is one flip from exactly one.
test "the 2^120 words of a Hamming code cover all the others" {
  counts = counts_of(codes.hamming(7))
  all = binomials(127)
  expect counts[0] == nat(1) and counts[1] == nat(0)
  for weight in 1..127 {
    from_above = counts[weight + 1].mul(nat(weight + 1))
    from_below = counts[weight - 1].mul(nat(128 - weight))
    expect counts[weight].add(from_above).add(from_below) == all[weight]
  }
}
