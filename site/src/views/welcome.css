.welcome {
  min-height: 36rem;
  align-content: center;
  justify-items: center;
  gap: 1.25rem;
  text-align: center;
  background:
    radial-gradient(circle at 50% 55%, transparent, var(--panel) 75%),
    repeating-radial-gradient(circle at 50% 55%, var(--panel) 0 46px, var(--tint-soft) 47px 49px);
}

h2 { font-size: clamp(1.7rem, 5vw, 2.6rem) }
p { max-width: 33rem; color: var(--muted-foreground); font-size: 1.05rem }
.cards { display: flex; gap: 1.25rem; margin-block: 0.75rem }
.start { min-height: 3rem; padding-inline: 1.5rem; font-size: 1.05rem }

.letter-card {
  display: grid;
  justify-content: center;
  justify-items: center;
  gap: 0.9rem;
  width: min(10.5rem, 36vw);
  padding: 1.5rem 0.5rem;
  border: 1px solid var(--border);
  border-radius: 1rem;
  background: var(--well);
  color: var(--tint);
  font-size: 1.4rem;
  transition: box-shadow 0.15s;
}

.letter-card:hover { border-color: var(--tint) }
.letter-card b { color: var(--foreground); font: 700 4.5rem/1 var(--font-letters) }
.letter-card small { color: var(--muted-foreground); font-size: 0.9rem }
