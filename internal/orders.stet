// Makes and checks bit orders. An order lists each of the caller's columns once, counted from 0.

part proofs/orders

import bitset { BitSet }
import ./errors { OrderError }
import ./words { is_new }

// The order of the caller's columns, which leaves each bit where it is.
pub fn column_order(length: Size) -> List<Int> {
  claim result == range_list(0, length)

  List.filled_by(length, bit => Int(bit))
}

// An entry in a caller's list of columns that can't be part of an order.
pub data BadEntry { at: Size, column: Int, fault: Fault }
pub type Fault = outside | repeated

pub fn first_bad_entry(columns: [Int], length: Size) -> BadEntry? {
  claim if result is some(bad) {
    bad.at < columns.size
      and bad.column == columns[bad.at]
      and not is_new(columns, bad.at, length)
      and (bad.fault is :repeated) == (0 <= bad.column < length)
  }

  claim every at in 0..(result?.at else columns.size) { is_new(columns, at, length) }

  var listed = BitSet.new()
  for at, column in columns {
    invariant every bit: Int { listed.has(bit) == columns[..at].has(bit) }

    if not 0 <= column < length { return BadEntry { at, column, fault: :outside } }
    if not listed.add(column) { return BadEntry { at, column, fault: :repeated } }
  }

  none
}

pub fn validate(order: [Int], length: Size) fails OrderError {
  claim succeeds == is_permutation(order, range_list(0, length))
  claim if fails error { error.is_for(order, length) }

  proof orders_list_each_bit_once(order, length)
  if order.size != length { fail :wrong_count(order.size, length) }
  if first_bad_entry(order, length) is some(bad) {
    match bad.fault {
      :outside => fail :outside(bad.column)
      :repeated => fail :repeated(bad.column)
    }
  }

  proof pigeonhole_in_range(order, column => column, 0, length)
}

// The order that has these columns first, and then the others from left to right.
pub fn starting_with(columns: [Int], length: Size) -> List<Int> {
  proved require every at in 0..columns.size { is_new(columns, at, length) }
  claim is_permutation(result, range_list(0, length))
  claim columns.size <= length and result[..columns.size] == columns

  var is_listed = List.filled(length, false)
  for column in columns { is_listed[column] = true }

  var order = List<Int>()
  order.reserve(length)
  order.extend(columns)
  for bit in 0..length {
    invariant order.all_distinct(each => each) and every each in order { 0 <= each < length }
    invariant every each in 0..length { order.has(each) == (is_listed[each] or each < bit) }

    if not is_listed[bit] { order.push(bit) }
  }

  proof orders_list_each_bit_once(order, length)
  order
}
