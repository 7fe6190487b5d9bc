// The whole alphabet as a tree, with the way to one letter lit up.
import ../rules/morse { Letter, Mark }

// Every code, and every start of one.
const places: List<List<Mark>> = all_places()

fn all_places() -> List<List<Mark>> {
  var found = List<List<Mark>>()
  for letter in Letter.all {
    marks = letter.marks()
    for size in 1..=marks.size {
      start: List<Mark> = marks[..size]
      if not found.has(start) { found.push(start) }
    }
  }

  found
}

fn across(place: [Mark]) -> Text {
  var percent = 50.0, step = 25.0
  for mark in place {
    percent += if mark == :dash { step } else { -step }
    step /= 2.0
  }

  "{percent}%"
}

// The digits are staggered, since a phone has no room for them side by side.
fn down(place: [Mark]) -> Int {
  8 + 48 * place.size + (if place.size == 5 and place[4] == :dash { 22 } else { 0 })
}

pub view CodeTree(path: List<Mark>) {
  fn is_on_path(place: [Mark]) -> Bool { place.size <= path.size and path[..place.size] == place }

  <svg role="img" aria-label="A tree of the Morse alphabet">
    for i, place in places key i {
      parent = place[..place.size - 1]
      <line
        class.dotted={place.last() == :dot}
        class.lit={is_on_path(place)}
        x1={across(parent)}
        y1={down(parent)}
        x2={across(place)}
        y2={down(place)}
      />
    }
    <circle class="root" cx="50%" cy={down([])} r="6"/>
    for letter in Letter.all {
      place = letter.marks()
      <g class.lit={is_on_path(place)} class.reached={place == path}>
        <circle cx={across(place)} cy={down(place)} r="15"/>
        <text x={across(place)} y={down(place)}>{letter.symbol}</text>
      </g>
    }
  </svg>
}
