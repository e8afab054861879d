table Letter | byte: u8 {
  zero       | 0
  slash      | '/'
  highest    | 0xff
}

// With so few letters, these often repeat or start with one another.
type Word = List<Letter> where it.size <= 3

fn bytes_of(word: Word) -> List<u8> { word.map(it => it.byte) }

test "a list has just what one of its values equals, or is the start of" (
  words: List<Word>,
  probe: Word,
) {
  (values, found) = (words.map(it => bytes_of(it)), bytes_of(probe))
  expect ValueList.new(false, values).has(found) == values.has(found)
  expect ValueList.new(true, values).has(found) == values.any(it => found.starts_with(it))
  expect ValueList.new(each(false, true), values).distinct_count == Set.of(values).size
}

test "a short prefix isn't hidden by a longer one that sorts between it and the value" {
  list = ValueList.new(true, ["/a/1x", "/a", "/a/"].map(it => copy it.bytes))
  expect list.has(each("/a", "/a/2", "/ab")) and not list.has(each("", "/", "/b"))
  expect list.distinct_count == 3
}
