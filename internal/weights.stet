// Counts the paths through a trellis by how many ones they have.
//
// Each state of layer i has a row of i + 1 counts, one for each weight so far, and each count is a
// fixed number of 64-bit limbs, lowest first. Only two layers are kept at a time.

import big { Nat }
import ./sections { Section }

// No count is more than the number of codewords, which is 2^dimension.
fn limbs_for(dimension: Size) -> Size { dimension / 64 + 1 }

fn largest_layer(widths: [Size], dimension: Size) -> i128 {
  var most: i128 = 0
  for layer, width in widths { most = max(most, i128(1 << width) * (layer + 1)) }
  most * limbs_for(dimension)
}

pub fn working_bytes(widths: [Size], dimension: Size) -> i128 {
  2 * 8 * largest_layer(widths, dimension)
}

pub fn count(sections: [Section], widths: [Size], dimension: Size) -> List<Nat> {
  limbs = limbs_for(dimension)
  size = Int(largest_layer(widths, dimension))
  var before = List.filled(size, u64(0)), after = List.filled(size, u64(0))
  before[0] = 1
  for position, section in sections {
    advance(section, before, edit after, (position + 1) * limbs, limbs)
    swap(edit before, edit after)
  }

  List.filled_by(widths.size, weight => Nat.from_limbs(before.chunk(weight, limbs)))
}

// Works out a layer from the one before, whose rows have `row_size` limbs. An edge with a 1 moves a
// row up by one count.
simd fn advance(section: Section, before: [u64], edit after: [u64], row_size: Size, limbs: Size) {
  for state in 0..1 << section.width {
    edit row = after.chunk(state, row_size + limbs)
    match (section.previous(u32(state), 0), section.previous(u32(state), 1)) {
      (some(by_zero), some(by_one)) => {
        level = before.chunk(by_zero, row_size)
        raised = before.chunk(by_one, row_size)
        row[..limbs].copy_from(level[..limbs])
        add_counts(level[limbs..], raised[..row_size - limbs], edit row[limbs..row_size], limbs)
        row[row_size..].copy_from(raised[row_size - limbs..])
      }
      (some(by_zero), none) => {
        row[..row_size].copy_from(before.chunk(by_zero, row_size))
        row[row_size..].fill(0)
      }
      (none, some(by_one)) => {
        row[..limbs].fill(0)
        row[limbs..].copy_from(before.chunk(by_one, row_size))
      }
      (none, none) => panic("every state has an edge into it")
    }
  }
}

// Every sum fits in its own limbs, so a carry never crosses from one count to the next.
inline fn add_counts(a: [u64], b: [u64], edit sums: [u64], limbs: Size) {
  require a.size == sums.size, b.size == sums.size

  if limbs == 1 {
    for at in 0..sums.size { sums[at] = a[at] +% b[at] }
    return
  }

  var carry: i128 = 0
  for at in 0..sums.size {
    sum = i128(a[at]) + b[at] + carry
    sums[at] = u64.wrap(sum)
    carry = sum >> 64
  }
}
