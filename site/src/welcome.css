.welcome {
  display: grid;
  grid-template-columns: repeat(auto-fit, minmax(min(20rem, 100%), 1fr));
  gap: 2rem 3rem;
  align-content: center;
  align-items: center;
  max-width: 64rem;
  min-height: 100dvh;
  margin-inline: auto;
  padding: 1.5rem;
}
h1 { font-size: 2.8rem; line-height: 1.1 }
.town { display: flex; gap: .5rem; align-items: center; font-weight: 600; color: var(--primary-text) }
.muted { font-size: 1.05rem }
