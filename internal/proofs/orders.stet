// Why a list is an order just if it has each bit once.

part of orders

pub proof fn orders_list_each_bit_once(order: [Int], length: Int) {
  require length >= 0

  claim is_permutation(order, range_list(0, length)) == lists_each_bit_once(order, length)

  if lists_each_bit_once(order, length) {
    prove every bit in order + range_list(0, length) {
      order.count_of(bit) == range_list(0, length).count_of(bit)
    } by {
      prove range_list(0, length)[bit] == bit
    }
  }
}

pub spec fn lists_each_bit_once(order: [Int], length: Int) -> Bool {
  order.all_distinct(bit => bit)
    and (every bit in order { 0 <= bit < length })
    and every bit in 0..length { order.has(bit) }
}
