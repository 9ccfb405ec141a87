import random
import ./sections { Kind }

test "the table is as large as it was said to be" {
  widths: List<Size> = [0, 1, 2, 3, 4, 5, 4, 4, 3, 2, 1, 0]
  expect 4 * CostTable.new(widths).costs.size == table_bytes(widths)
}

// The plain version of `advance`, which follows each edge by itself.
fn plain_advance(section: Section, confidence: i32, before: [i32]) -> List<i32> {
  List.filled_by(1 << section.width, state => {
    var least = i32.max_value()
    for bit in [u8(0), 1] {
      from = section.previous(u32(state), bit) else continue
      least = min(least, before[from] + confidence * bit)
    }

    least
  })
}

test "the vector code agrees with the plain version on every section of up to 32 states" {
  width = each(0..=5)
  width_before = width + each(-1, 0, 1)
  var kinds = List<Kind>(), rng = random.new(width)
  if width_before >= width { kinds.push(:merges) }
  if width_before == width { kinds.push(:always_zero) }
  if width_before <= width {
    for slot in 0..width { kinds.push(:opens(slot)) }
  }

  for kind in kinds {
    for flips in 0..1 << width_before {
      section = Section { bit: 0, flips: u32(flips), width, kind }
      confidence = i32(rng.between(-999, 999))
      before = List.filled_by(layer_size(width_before), _ => i32(rng.between(-999, 999)))
      var after = List.filled(layer_size(width), i32(0))
      advance(section, confidence, before, edit after)
      expect after[..1 << width] == plain_advance(section, confidence, before)
    }
  }
}
