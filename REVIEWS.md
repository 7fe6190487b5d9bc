# Reviews

## 2027-01-08, at 467acd3

### What I tried

- **The built page, in Chromium.** I played 1,200 rounds of groups and words, from 2 to 36 letters, with wrong, short and `?` answers. After each, the saved scores, pairs, missed words and counts matched a model written from README.md. So did the dots, dashes and gaps that the page scheduled, at its first speed.
- **Her list and her saved work.** I tried odd and very long entries, ten built-in words at six letters, adding and erasing from a second tab in the middle of a round, saved text that's cut short or over its limits, and full storage. I found no bug.
- **The free key.** It read about 3,000 messages right from each of a steady and a nearly steady hand, and 150 words on the page. Nothing panicked on 1,500 wild strings of tones, there or in a review.
- **Reviews of sending,** on drawn rounds. Timing faults alone were flagged right, apart from the fourth point for the owner, below. A slip alone, such as a dropped stroke or stopping early, brought no flag with textbook timing. The first two bugs need both at once.

### Bugs

Each was seen on the built page. Times are in ms. Unless it says otherwise, she sends dots of 100 and dashes of 300, with 100 inside letters, 300 between letters and 700 between words. In each, the false flag is saved under "Timing to work on", so later rounds drill a fault that she doesn't have.

**1. If she stops after a mistimed letter, she's blamed for letters that she never began.**

| The round | She sends this, and presses Enter | The right flag | What the page said |
|-|-|-|-|
| MKMM | M, and K with a dot of 230 | A long dot in K | "A short gap fused M and M", and "K was left out" |
| ME USE MUSE | ME, and U with a second dot of 230 | A long dot in U | "USE and MUSE ran together. The gap lasted 1.0 dots", and "U was left out" |
| KMMK | K, with 250 before its last dash | A long gap split K | "A short dash in M became a dot", "K was left out", and 18 wpm for 12 |

SPEC.md has the page show where a long dot became a dash, and README.md says that stopping early brings no flag. Here it hides the real fault and brings a false one, though the tones aren't all of one length. If she goes on to finish the first row's round, the same K is flagged right. In drawn rounds of K and M, a hand with dots of 220 that stopped after some letter got a false flag in 27 tries of 118. In words at six letters it was 19 of 123.

**2. With a habit, one slip in a round makes the review name the wrong fault.**

- The round is MMMK. She leaves 250 inside letters and 700 between them, and drops K's last dash. The right answer is three split M's and a wrong K, at 12 wpm, since README.md says that a habit is flagged as itself and that a missing stroke makes a letter wrong. The page flags all six good dashes as short, flags no split, says "That read as IIII", and shows 5 wpm. With K's last dash, it gets all of it right. In drawn rounds of K and M, this hand got a false flag in 6 tries of 135 with a stroke dropped, and 21 of 140 with one added.
- The round is KMMK. Her dots are 230, and she leaves out an M. The right answer is a long dot in each K, and an M left out. The page flags the first K, and then says "A short gap fused M and K" of a gap inside the second, and "K came out as T".

**3. A steady hand that leaves out a letter can be told that all its dots are long.**

The round is KRESS. She sends RESS, with 50 inside letters, which is steady by README.md's table. The right answer is "K was left out", no flag and 12 wpm, since leaving letters out brings no flag. The page says "That read as OTOO" and "R was left out", flags eight long dots, and shows 24 wpm. It lists short dots in K, E and S. This is rare: 2 of 457 drawn groups at six letters, with that hand and one letter left out.

### For the owner to decide

README.md allows each of these, but they could hurt a learner.

1. **Her own words can all but vanish from 27 letters on.** With 36 letters, PLANT missed and short dots in K to work on, ANNA was in 0 rounds of 200. With short dots in P, which PLANT already has, LEEDS was in 1 of 200. A learner will often have both a missed word and a rhythm, and the page doesn't say why her name has stopped. Should hers get a turn anyway?
2. **So can her call sign.** With short dots in 5 as her only rhythm, W1AW was in 0 rounds of 200. It also can't play before the 34th letter, which is 1.
3. **The free key splits words that are sent as the page plays them.** CQ DE ANNA, with the page's own timing at its first speed of 8, shows as "C Q D E A N N A". Practice accepts such gaps, so a learner who copies what she hears gets no words there.
4. **Tones of one length can get the opposite advice.** MMMM with 900 between letters, and 280 inside three of them, is reviewed as IIII with eight short dashes, and no split. A beginner, who has only K and M, will meet that group.
5. **Progress that can't be read is replaced without asking.** The warning goes with her next copy. The old text is kept in the browser as "progress.unread", but the page has no way to get it back.

## 2027-01-08, at dd23ba7

This review looked where the one above didn't. The code hasn't changed since, so its three bugs still stand.

### What I tried

- **Other slips in sending,** on drawn rounds with textbook timing. One wrong letter of another length, an added or repeated letter, a false start at a letter, eight dots to correct a mistake, a stray first tap and a word left out brought no flag. Swapping two letters or words did, and so did two wrong letters. Repeating a word, or beginning a group again without Escape, did so in under 1% of tries.
- **Steady hands in Practice.** In 10,500 drawn rounds of groups and words, every review was clean, and the tape was right after every tone.
- **The free key.** It read 8,400 messages right with seven dots between words, at 4 to 24 wpm, with up to 10% of wobble. In 26,000 messages with changes of speed, it left alone the earlier words that it should. On the page, over 1,000 letters took about 4 ms a tone.
- **The controls,** by key, mouse and touch events in Chromium, from 320 to 1,366 pixels wide. I tried quick taps, clicking away or leaving in the middle of a tone, a double click on Remove, sorting the Logbook, odd answers, blocked storage, and reloading with rhythms saved. A hidden missed word wasn't in the accessibility tree. I found no bug, but see the points for the owner. No real phone, screen reader or human sender was tried.

### Bugs

**1. Sending two letters in the wrong order, with perfect timing, is flagged as bad timing.**

Each row was seen on the built page. She sends dots of 100 ms and dashes of 300, with 100 inside letters, 300 between letters and 700 between words.

| The round | She sends | The right answer | What the page said |
|-|-|-|-|
| NFT KEN | FNT KEN, as one run of six letters | N and F are wrong, and there's no flag | "That read as FNTKEN", and four flags: a short dash in N, N and F fused, a long dot in F, and F split. No letter is called wrong. |
| MSRES | MSERS | R and E are wrong, and there's no flag | "That read as MSERS", "A short gap fused R and E. It lasted 1.0 dots", and "R came out as EA" |
| SUM SEEKS SURE | SEEKS SUM SURE | Wrong letters, and no flag | "That read as SEEKSSUM SURE", and six findings on timing, such as "SUM and SEEKS ran together. The gap lasted 3.0 dots" |

README.md says that a letter with missing, extra or swapped strokes counts as wrong, and not as mistimed, and the page does say that of KMKM for KKMM. Here every tone and gap is exact, and the strokes aren't those of the round in its order, so it can't be a matter of timing alone. Unlike the first two bugs above, this needs no timing fault or habit. The false flags are saved under "Timing to work on". After the second row, each of the next three groups was "Picked to practice the gap from R to E". After the first, false flags had all three places in practice.

I drew swaps of two neighbors with different numbers of strokes, and left out those such as SE for ES, whose strokes are the same either way. There was a false flag in 47 groups of 334 at six letters, 200 of 777 at sixteen, and 83 word rounds of 368 at six. There was none at two or four letters. Two wrong letters of other lengths in one group or word did it in 5 to 11% of tries from six letters on, and swapping two words in 35 to 67%.

### For the owner to decide

README.md rules out none of these, but they could hurt a learner.

1. **On a phone, checking a copy of words can scroll its marks out of sight.** At 360 by 640, 390 by 664 and 390 by 844, with eight letters, the page jumps to the key. "You copied…" and all three words are then above the screen, and at the first two sizes so is nearly all of the model tape. She sees an empty tape and the key, and has to scroll back to learn what she got right and what to send. At 412 by 915 it all fits.
2. **An Enter that's a moment late throws the review away.** The page offers "Done" on Enter, but a full try ends by itself after 1.2 seconds, and Enter then means "Next group". With Enter 1.25 seconds after her last tone, the next round began. The flags were saved, but the review had shown for only an instant, and there's no way back to it. Two quick Enters on her copy lose its marks in the same way. Should Enter wait briefly after its meaning changes?
