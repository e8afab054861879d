// A list of whole values or of prefixes, which is kept in order so that it can be searched.
part proofs/value_list

pub type ValueList {
  pub readonly are_prefixes: Bool,
  pub readonly items: List<List<u8>>,
  pub readonly distinct_count: Size,  // This includes the prefixes that another made needless.
}
  claim are_apart(@are_prefixes, @items)

// Whether an item of a list stands for the value.
pub spec fn stands_for(is_prefix: Bool, item: [u8], value: [u8]) -> Bool {
  if is_prefix { item.is_prefix_of(value) } else { item == value }
}

pub spec fn is_listed(are_prefixes: Bool, items: [List<u8>], value: [u8]) -> Bool {
  any item in items { stands_for(are_prefixes, item, value) }
}

pub spec fn ValueList.contains(self, value: [u8]) -> Bool {
  is_listed(@are_prefixes, @items, value)
}

// They're in order, and none stands for another, so only one can stand for any value.
spec fn are_apart(are_prefixes: Bool, items: [List<u8>]) -> Bool {
  every later in 0..items.size {
    every at in 0..later {
      items[at].less(items[later]) and not stands_for(are_prefixes, items[at], items[later])
    }
  }
}

fn covers(is_prefix: Bool, item: [u8], value: [u8]) -> Bool {
  claim result == stands_for(is_prefix, item, value)

  if is_prefix { value.starts_with(item) } else { value == item }
}

pub fn ValueList.new(are_prefixes: Bool, take values: List<List<u8>>) -> ValueList {
  // Order, repeats and overlapping prefixes make no difference.
  claim result.are_prefixes == are_prefixes
  claim every value: List<u8> {
    result.contains(value) == is_listed(are_prefixes, old values, value)
  }

  values.sort()
  values.dedup()
  distinct_count = values.size
  spec sorted = values
  prove every value: List<u8> {
    is_listed(are_prefixes, sorted, value) == is_listed(are_prefixes, old values, value)
  }

  var items = List<List<u8>>()
  for done, value in take values {
    invariant are_apart(are_prefixes, items)
    invariant every item in items {
      every later in done..sorted.size { item.less(sorted[later]) }
    }

    invariant every found: List<u8> {
      is_listed(are_prefixes, items, found) == is_listed(are_prefixes, sorted[..done], found)
    }

    if items.last() is some(last) and covers(are_prefixes, last, value) { continue }
    prove every item in items { not stands_for(are_prefixes, item, value) } by {
      if stands_for(are_prefixes, item, value) {
        stands_for_a_run(are_prefixes, item, items[items.size - 1], value)
      }
    }

    items.push(value)
  }

  ValueList { are_prefixes, items, distinct_count }
}

// Returns the place of the first item that can stand for this value or a later one.
pub fn ValueList.first_from(self, least: [u8]) -> Size {
  claim result <= @items.size
  claim every at in 0..result {
    every value: List<u8> {
      value.less(least) or not stands_for(@are_prefixes, @items[at], value)
    }
  }

  claim every at in result + 1..@items.size { least.less(@items[at]) }

  end = @items.partition_point(item => not least.less(item))
  if end > 0 and covers(@are_prefixes, @items[end - 1], least) { end - 1 } else { end }
}

pub fn ValueList.has(self, value: [u8]) -> Bool {
  claim result == @contains(value)

  @items.get(@first_from(value)) is some(item) and covers(@are_prefixes, item, value)
}
