ul { display: flex; width: min(100%, 26rem); margin: 0 auto; padding: 0; font-size: 0.8rem }
li { display: grid; flex: 1; margin: 0; color: var(--muted-foreground); text-align: center }
b { color: var(--foreground); font-size: 1rem }
.long { flex: 3 }

li::before {
  content: "";
  height: 1.1rem;
  margin-bottom: 0.4rem;
  background: linear-gradient(var(--input) 0 0) center / 80% 1px no-repeat;
}

.tone::before { border-radius: 5px; background: var(--hand) }
