form {
  display: grid;
  justify-items: center;
  gap: 1.6rem;
  max-width: none;
  padding-block: min(3.5rem, 4vw);
  text-align: center;
}

.answer { display: flex; gap: 0.6rem; width: min(100%, 26rem) }
.answer button { height: auto }

input {
  flex: 1;
  width: 0;
  height: 3.6rem;
  background: var(--well);
  font: 700 2rem var(--font-letters);
  letter-spacing: 0.25em;
  text-align: center;
  text-transform: uppercase;
}

.lamps { display: flex; gap: 0.8rem }
.lamps i { width: 1.6rem; height: 1.6rem; border: 1px solid var(--input); border-radius: 50% }
.lamps .lit { border-color: var(--tint); background: var(--tint); box-shadow: 0 0 14px var(--tint) }
.new-group { margin-inline-start: min(1.5rem, 3vw) }

.purpose { margin-block: -0.3rem; font-size: 0.85rem; text-align: center }
.hearings { display: flex; justify-content: center; gap: min(0.6rem, 1vw); margin: 0; padding: 0 }

.hearings li {
  display: grid;
  flex: 0 1 6.5rem;
  justify-items: center;
  gap: 0.6rem;
  min-width: 0;
  margin-block: 0;
  padding-block: 1rem 0.75rem;
  border: 1px solid var(--border);
  border-radius: 0.75rem;
  background: var(--well);
  font-size: min(0.75rem, 1.7vw);
}

.hearings b { font: 700 min(2.75rem, 9vw)/1 var(--font-letters) }
.hearings small { color: var(--success); font-size: 0.8rem }
.hearings .missed { border-color: var(--destructive); background: var(--destructive-soft) }
.hearings .missed small { color: var(--destructive) }

/* These are the same for every round of words, so that they give no length away. */
.lamps .word { width: 3.6rem; border-radius: 0.8rem }
.of-words { flex-wrap: wrap; justify-content: center; width: min(100%, 34rem) }
.of-words input { flex-basis: 20rem; font-size: min(1.8rem, 6vw); letter-spacing: 0.05em }
.of-words button { min-height: 2.5rem }

.hearings .word { flex-basis: 13rem; align-content: start; padding-inline: 0.25rem; font-size: 1rem }
.word b { font-size: min(2.25rem, 6vw) }
.word small { overflow-wrap: anywhere; text-align: center }
