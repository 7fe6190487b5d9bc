h2 { overflow-wrap: anywhere }

/* Where the key isn't docked, a second line here would move it as she began another try. */
:global(.undocked) header[role="status"] { flex-wrap: nowrap; white-space: nowrap }
:global(.undocked) h2 { min-width: 0 }
:global(.undocked) h2 span { overflow: hidden; text-overflow: ellipsis; white-space: nowrap }

.findings { display: grid; gap: 0.4rem; padding: 0 }
.findings li { display: flex; gap: 0.55rem; margin: 0 }

.bullet {
  flex: none;
  width: 20px;
  height: 20px;
  margin-top: 1px;
  border-radius: 50%;
  background: var(--fault);
  color: white;
  font: 700 12px/20px var(--font-sans);
  text-align: center;
}

.wrong { background: #55616f }
