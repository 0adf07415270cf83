.candidates { max-height: 40vh; margin: -4px; padding: 4px; overflow-y: auto }
.picker { --gap: 0.5rem; margin-block: 1rem }
