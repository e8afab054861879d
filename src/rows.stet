// Columns, and the plain form of values and rows.
//
// Every value is bytes that sort as the value does. A row is each of its values in turn,
// after its 16-bit size.
import bytes { Bytes }

pub type Kind = text | int
pub data Column { name: Text, kind: Kind }

pub Column is Bytes

// A row, as claims speak of it.
pub data Row { values: List<List<u8>> }

pub spec fn Row.value(self, column: Int) -> [u8] {
  if 0 <= column < @values.size { @values[column] } else { [] }
}

// One of a segment's slots, and the row that's in it, if there is one. A claim about a search says
// that it gets any such place right, as long as all that it read agrees about what's there.
pub data Place { slot: Size, row: Row? }

// Flipping this puts the negative numbers first.
const sign_bit: u64 = 1 << 63

pub fn sortable(number: Int) -> u64 { u64.wrap(number) ^ sign_bit }

pub fn from_sortable(stored: u64) -> Int { Int.wrap(stored ^ sign_bit) }

pub spec fn is_stored_as(number: Int, value: [u8]) -> Bool {
  value.size == 8 and big_endian(value) == number + (1 << 63)
}

pub fn int_value(number: Int) -> [u8; 8] {
  claim is_stored_as(number, result)

  sortable(number).be_bytes()
}

// A condition on a number compares it as a number.
pub proof fn numbers_keep_their_order(a: Int, stored_a: [u8], b: Int, stored_b: [u8]) {
  require is_stored_as(a, stored_a), is_stored_as(b, stored_b)
  claim stored_a.less(stored_b) == (a < b) and (stored_a == stored_b) == (a == b)

  big_endian_order(stored_a, stored_b)
}

pub fn int_of(value: [u8]) -> Int { from_sortable(value.load_be64(0)) }

pub const value_overhead = 2

pub fn add_value(edit row: List<u8>, value: [u8]) {
  row.put_le16(u16(value.size))
  row.extend(value)
}

pub fn value(row: [u8], column: Size) -> [u8] {
  var at = 0
  for _ in 0..column { at += value_overhead + row.load_le16(at) }
  row[at + value_overhead..at + value_overhead + row.load_le16(at)]
}

const name_characters = ascii_set_where(c => c.is_letter() or c.is_digit() or c == '_')

// Returns the size of the column name that the text begins with.
pub fn name_size(text: [u8]) -> Int { text.skip(0, name_characters) }

// Reads a column's declaration, such as "size:int".
pub fn parse_column(declaration: Str) -> Column? {
  (name, kind) = declaration.cut(':')
  if name.is_empty() or name_size(name) < name.size { return none }
  Column { name, kind: try Kind.from_name(try kind) }
}

test parse_column {
  "size:int"   => Column { name: "size", kind: :int }
  "a_1:text"   => Column { name: "a_1", kind: :text }
  "size"       => none
  "size:float" => none
  ":int"       => none
  "a<b:int"    => none
}

test "stored numbers read back, and sort as numbers do" (a: Int, b: Int) {
  expect int_of(int_value(a)) == a
  expect int_value(a).less(int_value(b)) == (a < b)
}

test "a row gives back its values" (first: List<u8>, second: List<u8>) {
  var row = List<u8>()
  add_value(edit row, first)
  add_value(edit row, second)
  expect value(row, 0) == first and value(row, 1) == second
}
