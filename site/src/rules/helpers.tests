import ./morse { Group, Letter }

pub fn letters(text: Str) -> List<Letter> {
  text.bytes.map(byte => morse.letter_typed(Char(byte)) else panic("not a letter"))
}

pub fn groups(text: Str) -> List<Group> { text.split(' ').list().map(word => letters(word)) }
