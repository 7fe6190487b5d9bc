# Reviews

## 2027-01-08, at 467acd3

### What I tried

- **The built page, in Chromium.** I played 1,200 rounds of groups and words, from 2 to 36 letters, with wrong, short and `?` answers. After each, the saved scores, pairs, missed words and counts matched a model written from README.md. So did the dots, dashes and gaps that the page scheduled, at its first speed.
- **Her list and her saved work.** I tried odd and very long entries, ten built-in words at six letters, adding and erasing from a second tab in the middle of a round, saved text that's cut short or over its limits, and full storage. I found no bug.
- **The free key.** It read about 3,000 messages right from each of a steady and a nearly steady hand, and 150 words on the page. Nothing panicked on 1,500 wild strings of tones, there or in a review.
- **Reviews of sending,** on drawn rounds. Timing faults alone were flagged right, apart from the fourth point for the owner, below. A slip alone, such as a dropped stroke or stopping early, brought no flag with textbook timing. The first two bugs need both at once.

### Bugs

Each was seen on the built page. Times are in ms. Unless it says otherwise, she sends dots of 100 and dashes of 300, with 100 inside letters, 300 between letters and 700 between words. In each, the false flag is saved under "Timing to work on", so later rounds drill a fault that she doesn't have.

**1. If she stops after a mistimed letter, she's blamed for letters that she never began.**

| The round | She sends this, and presses Enter | The right flag | What the page said |
|-|-|-|-|
| MKMM | M, and K with a dot of 230 | A long dot in K | "A short gap fused M and M", and "K was left out" |
| ME USE MUSE | ME, and U with a second dot of 230 | A long dot in U | "USE and MUSE ran together. The gap lasted 1.0 dots", and "U was left out" |
| KMMK | K, with 250 before its last dash | A long gap split K | "A short dash in M became a dot", "K was left out", and 18 wpm for 12 |

SPEC.md has the page show where a long dot became a dash, and README.md says that stopping early brings no flag. Here it hides the real fault and brings a false one, though the tones aren't all of one length. If she goes on to finish the first row's round, the same K is flagged right. In drawn rounds of K and M, a hand with dots of 220 that stopped after some letter got a false flag in 27 tries of 118. In words at six letters it was 19 of 123.

**2. With a habit, one slip in a round makes the review name the wrong fault.**

- The round is MMMK. She leaves 250 inside letters and 700 between them, and drops K's last dash. The right answer is three split M's and a wrong K, at 12 wpm, since README.md says that a habit is flagged as itself and that a missing stroke makes a letter wrong. The page flags all six good dashes as short, flags no split, says "That read as IIII", and shows 5 wpm. With K's last dash, it gets all of it right. In drawn rounds of K and M, this hand got a false flag in 6 tries of 135 with a stroke dropped, and 21 of 140 with one added.
- The round is KMMK. Her dots are 230, and she leaves out an M. The right answer is a long dot in each K, and an M left out. The page flags the first K, and then says "A short gap fused M and K" of a gap inside the second, and "K came out as T".

**3. A steady hand that leaves out a letter can be told that all its dots are long.**

The round is KRESS. She sends RESS, with 50 inside letters, which is steady by README.md's table. The right answer is "K was left out", no flag and 12 wpm, since leaving letters out brings no flag. The page says "That read as OTOO" and "R was left out", flags eight long dots, and shows 24 wpm. It lists short dots in K, E and S. This is rare: 2 of 457 drawn groups at six letters, with that hand and one letter left out.

### For the owner to decide

README.md allows each of these, but they could hurt a learner.

1. **Her own words can all but vanish from 27 letters on.** With 36 letters, PLANT missed and short dots in K to work on, ANNA was in 0 rounds of 200. With short dots in P, which PLANT already has, LEEDS was in 1 of 200. A learner will often have both a missed word and a rhythm, and the page doesn't say why her name has stopped. Should hers get a turn anyway?
2. **So can her call sign.** With short dots in 5 as her only rhythm, W1AW was in 0 rounds of 200. It also can't play before the 34th letter, which is 1.
3. **The free key splits words that are sent as the page plays them.** CQ DE ANNA, with the page's own timing at its first speed of 8, shows as "C Q D E A N N A". Practice accepts such gaps, so a learner who copies what she hears gets no words there.
4. **Tones of one length can get the opposite advice.** MMMM with 900 between letters, and 280 inside three of them, is reviewed as IIII with eight short dashes, and no split. A beginner, who has only K and M, will meet that group.
5. **Progress that can't be read is replaced without asking.** The warning goes with her next copy. The old text is kept in the browser as "progress.unread", but the page has no way to get it back.
