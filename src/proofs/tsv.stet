// Why the bytes between escapes can be copied all at once.
part of tsv

proof fn plain_start(field: [u8], size: Int) {
  require 0 <= size <= field.size, every at in 0..size { field[at] != '\\' }
  claim is_well_escaped(field) == is_well_escaped(field[size..])
  claim meaning(field) == field[..size] + meaning(field[size..])

  if size > 0 { plain_start(field[1..], size - 1) }
}

proof fn plain_spelling(text: [u8], size: Int) {
  require 0 <= size <= text.size, every at in 0..size { not escaped.has(text[at]) }
  claim spelling(text) == text[..size] + spelling(text[size..])

  if size > 0 { plain_spelling(text[1..], size - 1) }
}
