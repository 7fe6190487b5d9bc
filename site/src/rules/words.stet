// What a word round is made of: common words, on-air abbreviations and call signs.
import random { Rng }
import ./morse { Group, Letter }

// A call sign isn't a Word, since it has a digit.
pub type Word = List<Letter> where 2 <= it.size <= 5 and it.all(letter => not letter.is_digit())

const common = """
  US ME USE SEE SUM SUE RUM EMU SEEM SURE SEEK USER USES MERE MUSE SEES MESS SUMS SEEMS SEEKS USERS
  SUN RUN MEN MENU SEEN KEEN KNEE NURSE SENSE AM AN AS ARE ARM ASK EAR MAN RAN SEA AREA EASE EARN
  MAKE MARK MEAN NAME NEAR SAME UP MAP PEN KEEP PARK PASS PAPER PRESS SPEAK AT ART EAT MET NET PUT
  SET TEA TEN EAST MEET MUST NEAT PART PAST REST STAR STEP TAKE TEAM TEST TRUE TUNE TURN METER START
  ALL LET LAKE LAST LATE LESS REAL RULE TALK TELL LATER LEARN PLANT SLEEP SMALL WE NEW SAW WAS WET
  WALK WANT WARM WEAK WEEK WELL WENT WERE WEST WATER WATTS IN IS IT AIR ITS WIN LIKE LINE LIST MILE
  NINE RAIN TIME WAIT WILL WIRE TRAIN WRITE JAM JAR JET JUMP JUNE JUST ZIP SIZE MAZE PRIZE IF FAR
  FEW FUN FAST FEEL FINE FIRE FIST LEFT LIFE SAFE AFTER FIRST NO OF ON OR SO TO FOR LOW NOT NOW OFF
  ONE OUR OUT OWN TOO TWO ALSO FOUR FROM JOIN KNOW LOOK MOON MORE MOST OPEN SLOW SNOW SOME SOON STOP
  TONE TOWN WORK ZERO ZONE MORSE NOISE POWER TOWER MY ANY KEY MAY SAY SKY TRY WAY YES YET YOU EASY
  MANY ONLY PLAY YEAR YOUR ENJOY SORRY SUNNY EVEN FIVE LIVE LOVE MOVE OVER VERY WAVE EVERY NEVER
  RIVER SEVEN GO AGE GET GOT RIG GAME GIVE LONG SIGN AGAIN GREAT GREEN QUIZ EQUAL QUIET QUITE HE HI
  HAM HAS HER HIM HIS HOT HOW SHE THE WHO WHY HAVE HEAR HELP HERE HIGH HOME HOPE HOUR THAT THEM THEN
  THEY THIS WHAT WHEN WITH HELLO NIGHT NORTH OTHER RIGHT SHORT SOUTH THANK THERE THINK THREE BE BY
  BIG BUT JOB BEAM BEEN BEST BLUE BOOK BOTH ABOUT BREAK HOBBY CAN CAR BACK CALL CITY CLUB COME COPY
  EACH MUCH NICE CHECK CLEAR QUICK DO AND DAY DID DOT END HAD OLD BAND CODE COLD DASH DOWN FIND GOOD
  HAND READ SEND WIND WORD CLOUD RADIO SOUND SPEED TODAY WORLD BOX FIX FOX MIX SIX COAX NEXT TEXT
  EXTRA
  """

const on_air = """
  UR ES SRI ANT RPT RST TU PSE PWR TEMP OM OP OK NR YL GA GE GM GN AGN SIG QRM QRN QRP QRS QRT QRZ
  QSL QSO QSY QTH HR HW BK FB QSB ABT CQ CW CUL DE DX WX RX TX TNX XYL
  """

pub const all: List<Word> = "{common} {on_air}".words().list().map(text => word_spelled(text))

fn word_spelled(text: Str) -> Word {
  letters = text.bytes.map(byte => morse.letter_typed(Char(byte)) else panic("not a letter"))
  Word.of(letters) else panic("not a word")
}

// Whether `core` is somewhere in the word, with its letters side by side.
pub fn has_core(word: [Letter], core: [Letter]) -> Bool {
  for at in 0..word.size {
    if word[at..].starts_with(core) { return true }
  }

  false
}

// Makes up a call sign from her letters, which have to include a digit. It has `core` in it if a
// call sign can.
pub fn call_sign(known: [Letter], core: [Letter], edit rng: Rng) -> Group {
  claim is_call_sign(result)
  claim every letter in result { known.has(letter) or core.has(letter) }

  digit_at = rng.between(1, 2)
  size = digit_at + 1 + rng.between(2, 3)

  // The core goes wherever a digit of its own would fall on the call sign's, and no letter would.
  var places = List<Int>()
  for at in 0..=size - core.size {
    if core.map(it => it.is_digit()) == List.filled_by(core.size, i => at + i == digit_at) {
      places.push(at)
    }
  }

  place = rng.choice(places)
  var sign = Group()
  for i in 0..size {
    if place is some(at) and at <= i < at + core.size {
      sign.push(core[i - at])
    } else {
      choices = known.filter(letter => letter.is_digit() == (i == digit_at))
      sign.push(rng.choice(choices) else panic("she has both letters and a digit"))
    }
  }

  sign
}

pub fn has_call_sign_shape(letters: [Letter]) -> Bool {
  claim result == is_call_sign(letters)

  digit_at = letters.find_where(letter => letter.is_digit()) else return false
  suffix = letters[digit_at + 1..]
  1 <= digit_at <= 2 and 2 <= suffix.size <= 3 and not suffix.any(letter => letter.is_digit())
}

// One or two letters, a digit, and two or three letters.
pub spec fn is_call_sign(sign: [Letter]) -> Bool {
  any at in 1..=2 {
    at + 3 <= sign.size <= at + 4 and every i, letter in sign { letter.is_digit() == (i == at) }
  }
}
