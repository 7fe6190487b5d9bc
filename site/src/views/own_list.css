p { margin: 0 }
.entries { display: flex; flex-wrap: wrap; gap: 0.5rem; margin: 0; padding: 0 }
.entries:empty { margin-top: -1rem; outline: none }

.entries li {
  display: flex;
  align-items: center;
  gap: 0.25rem;
  margin: 0;
  padding-inline-start: 0.75rem;
  border-radius: 6px;
  background: var(--tint-soft);
}

.entries b { font: 700 1.15rem var(--font-letters) }

form { gap: 0.5rem; max-width: none }
.new-entry { display: flex; gap: 0.6rem; max-width: 20rem }
input { flex: 1; width: 0; background: var(--well); font-family: var(--font-letters); text-transform: uppercase }
