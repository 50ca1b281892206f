ol { margin: 0; padding: 0; list-style: none }
li {
  display: grid;
  grid-template-columns: 1fr 1.5fr 8rem;
  gap: .6rem 2rem;
  align-items: center;
  margin: 0;
  padding-block: .7rem;
  border-top: 1px solid var(--border);
}
li a { font-weight: 600; color: inherit; text-decoration: none }
li a:hover { text-decoration: underline }

@media (max-width: 40rem) { li { grid-template-columns: 1fr; padding-bottom: .8rem } }
