@import "stet/look";

@palette { color: #f5b041; gray: cool }

/* The page is a radio bench at night. Whatever is about the ear is amber, and the hand is teal. */
:root {
  --ear: #f5b041;
  --hand: #5fd4c4;
  --fault: #cf3a26;
  --panel: #182029;
  --well: #0f151c;
  --font-size: 15px;
  --font-heading: "Iowan Old Style", "Palatino Linotype", Georgia, serif;
  --font-letters: ui-monospace, "SF Mono", Consolas, "DejaVu Sans Mono", monospace;
}

html, body { background: #0c1117 }

.bench, .ear { --tint: var(--ear); --tint-soft: #f5b04126 }

.hand {
  --tint: var(--hand);
  --tint-soft: #5fd4c426;
  --primary: var(--hand);
  --primary-hover: #86e2d6;
  --primary-foreground: #06221e;
  --ring: var(--hand);
}

.bench { max-width: 78rem; margin-inline: auto; padding: 1rem min(1.5rem, 3vw) 2rem; background: none }

.masthead {
  display: flex;
  flex-wrap: wrap;
  align-items: center;
  justify-content: space-between;
  gap: 0.5rem 2rem;
  margin-bottom: 1rem;
}

h1, h2 { display: flex; align-items: center; gap: 0.55rem; font-family: var(--font-heading) }
h1 { margin: 0; font-size: 1.6rem }
h2 { margin: 0; font-size: 1.25rem }
h1 em, h2 > svg { color: var(--tint) }

.panel {
  --background: var(--panel);
  --secondary: #27323f;
  display: grid;
  grid-template-columns: minmax(0, 1fr);
  align-content: start;
  gap: 1rem;
  padding: 1.1rem min(1.25rem, 3.5vw);
  border: 1px solid var(--border);
  border-radius: 1rem;
  background: var(--panel);
}

.panel > header {
  display: flex;
  flex-wrap: wrap;
  align-items: center;
  justify-content: space-between;
  gap: 0.5rem 1rem;
}

.sounding { box-shadow: 0 0 0 1px var(--tint), 0 0 24px -4px var(--tint) }

.panels { display: flex; flex-direction: column; gap: 1rem }
.panels > :last-child { flex-grow: 1 }
.speed { color: var(--muted-foreground) }
.speed b { color: var(--hand) }
.tapes { display: grid; grid-template-columns: minmax(0, 1fr); gap: 0.3rem }
