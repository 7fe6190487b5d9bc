import ./helpers { letters }

// The alphabet as it's often printed: a tree in which a dot goes left and a dash goes right.
const tree = "__ETIANMSURWDKGOHVF_L_PJBXCYZQ__54_3___2_______16_______7___8_90"

test "every letter has its international code, and is found by it" {
  expect Letter.all.size == 36
  for letter in Letter.all {
    var place = 1
    for mark in letter.marks() {
      place = place * 2 + (if mark == :dash { 1 } else { 0 })
    }

    expect "{Char(tree[place])}" == letter.symbol
    expect letter_with(letter.marks()) == letter
  }
}

expect letter_with([:dot, :dot, :dash, :dash]) is none
expect letter_typed('é') is none
expect spell(letters("cq73")) == "CQ73"
expect Letter.k.spoken() == "dah-di-dah"
expect Letter.s.spoken() == "di-di-dit"
