.letters { display: grid; grid-template-columns: repeat(9, minmax(0, 1fr)); gap: 3px }

.tile {
  position: relative;
  display: grid;
  place-content: center;
  width: 100%;
  min-height: 0;
  height: 2.1rem;
  overflow: hidden;
  border-radius: 5px;
  font: 700 1rem var(--font-letters);
}

button.tile { border: 1px solid var(--input); background: var(--well) }
.tile i { position: absolute; inset: auto 0 0; background: #f5b04150; transition: height 0.4s }
button.reliable { border-color: var(--ear); color: #ffd891 }
.to-come { background: #ffffff08; color: #6f7c8a; font-weight: 400 }

.troubles { display: grid; gap: 0.3rem }

.trouble {
  display: flex;
  align-items: center;
  justify-content: space-between;
  width: 100%;
  padding: 0.2rem 0.6rem;
  border-radius: 6px;
  background: var(--tint-soft);
}

.name::first-letter { text-transform: uppercase }
.passes { display: flex; gap: 4px }
.passes i { width: 9px; height: 9px; border: 1px solid var(--tint); border-radius: 50% }
.passes .passed { background: var(--tint) }
