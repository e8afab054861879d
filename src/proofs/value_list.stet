// Why one item, found by its order, decides whether a list has a value.
part of value_list

// An item stands for a run of values that begins with the item itself.
pub proof fn stands_for_a_run(is_prefix: Bool, item: [u8], between: [u8], value: [u8]) {
  require stands_for(is_prefix, item, value)
  claim not value.less(item)
  claim between.less(item) or value.less(between) or stands_for(is_prefix, item, between)

  if is_prefix and item.size > 0 {
    stands_for_a_run(is_prefix, item[1..], between[min(between.size, 1)..], value[1..])
  }
}
