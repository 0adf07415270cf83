.welcome {
  display: grid;
  grid-template-columns: repeat(auto-fit, minmax(min(20rem, 100%), 1fr));
  gap: 2rem 4rem;
  place-content: center;
  align-items: center;
  max-width: 60rem;
  min-height: 100dvh;
  margin-inline: auto;
  padding: 1.5rem;
}
.wordmark { display: flex; align-items: center; gap: 0.5rem; font-weight: 600; color: var(--primary-text) }
.pitch { font-size: clamp(1.75rem, 4vw, 2.6rem); font-weight: 650; line-height: 1.12; letter-spacing: -0.02em }
