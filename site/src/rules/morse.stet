// The Morse alphabet.
import json { Json }

pub table Mark | dots: Int | sound: Str {
  dot          | 1         | "dit"
  dash         | 3         | "dah"
}

// The rows are in the order that they're taught, which is Koch's, with the digits kept for last.
// The code calls a digit a letter too.
pub table Letter | symbol: Str | code: Str {
  k              | "K"         | "-.-"
  m              | "M"         | "--"
  u              | "U"         | "..-"
  r              | "R"         | ".-."
  e              | "E"         | "."
  s              | "S"         | "..."
  n              | "N"         | "-."
  a              | "A"         | ".-"
  p              | "P"         | ".--."
  t              | "T"         | "-"
  l              | "L"         | ".-.."
  w              | "W"         | ".--"
  i              | "I"         | ".."
  j              | "J"         | ".---"
  z              | "Z"         | "--.."
  f              | "F"         | "..-."
  o              | "O"         | "---"
  y              | "Y"         | "-.--"
  v              | "V"         | "...-"
  g              | "G"         | "--."
  q              | "Q"         | "--.-"
  h              | "H"         | "...."
  b              | "B"         | "-..."
  c              | "C"         | "-.-."
  d              | "D"         | "-.."
  x              | "X"         | "-..-"
  five           | "5"         | "....."
  nine           | "9"         | "----."
  two            | "2"         | "..---"
  three          | "3"         | "...--"
  eight          | "8"         | "---.."
  four           | "4"         | "....-"
  seven          | "7"         | "--..."
  one            | "1"         | ".----"
  six            | "6"         | "-...."
  zero           | "0"         | "-----"
}

pub Letter is Json

// Letters that are played together, as one word.
pub type Group = List<Letter>

pub fn Letter.is_digit(self) -> Bool { @symbol[0].is_digit() }

pub fn Letter.marks(self) -> List<Mark> {
  @code.bytes.map(sign => if sign == '.' { Mark.dot } else { Mark.dash })
}

// The letter as an operator would say it, such as "dah-di-dah".
pub fn Letter.spoken(self) -> Text {
  @marks().map(mark => "{mark.sound}").join("-").replace("dit-", "di-")
}

pub fn letter_with(marks: [Mark]) -> Letter? {
  Letter.all.first_where(letter => letter.marks() == marks)
}

pub fn letter_typed(character: Char) -> Letter? {
  symbol = "{character}".upper_ascii()
  Letter.all.first_where(letter => letter.symbol == symbol)
}

pub fn spell(letters: [Letter]) -> Text { letters.map(letter => "{letter.symbol}").join("") }

pub fn count_marks(letters: [Letter]) -> Int { letters.sum(letter => letter.code.size) }
