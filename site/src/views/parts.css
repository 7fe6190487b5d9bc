.code { display: inline-flex; gap: 0.35em; vertical-align: middle }
.code i { width: 0.42em; height: 0.42em; border-radius: 1em; background: currentColor }
.code .dash { width: 1.26em }

.key-hint {
  padding: 0 0.4em;
  border: 1px solid color-mix(in srgb, currentColor 35%, transparent);
  background: none;
  box-shadow: none;
  color: inherit;
  font-size: 0.7rem;
  font-weight: 400;
}

@media (pointer: coarse) {
  .key-hint { display: none }
}
