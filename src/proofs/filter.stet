// Why each condition's range has the bounds that it does.
part of filter

// Nothing comes between a value and that value with a zero after it.
proof fn next_value(value: [u8], found: [u8]) {
  claim found.less(value + [0]) == not value.less(found)

  if value.size > 0 and found.size > 0 { next_value(value[1..], found[1..]) }
}

// Whatever comes after a prefix whose bytes are all the highest has to start with it.
proof fn last_prefix(prefix: [u8], found: [u8]) {
  require every byte in prefix { byte == 0xff }
  claim prefix.is_prefix_of(found) == not found.less(prefix)

  if prefix.size > 0 and found.size > 0 { last_prefix(prefix[1..], found[1..]) }
}

// What starts with any other prefix comes before that prefix with a byte raised by one.
proof fn next_prefix(prefix: [u8], last: Int, found: [u8]) {
  require 0 <= last < prefix.size, prefix[last] < 0xff
  require every at in last + 1..prefix.size { prefix[at] == 0xff }
  claim prefix.is_prefix_of(found)
    == (not found.less(prefix) and found.less(prefix[..last] + [prefix[last] + 1]))

  if found.size > 0 {
    if last == 0 {
      last_prefix(prefix[1..], found[1..])
    } else {
      next_prefix(prefix[1..], last - 1, found[1..])
    }
  }
}
