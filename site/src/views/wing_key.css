rect { fill: var(--ink); opacity: 0.55 }

/* The key has room for an ordinary font at full size, and has to stay large enough to read. */
text { font: 500 19px var(--narrow-fonts), sans-serif; fill: var(--chalk) }
.side { font-weight: 700; text-transform: uppercase; fill: var(--gold) }
.footnote { font-size: 17px; text-anchor: middle; fill: var(--mist) }

.key-in-words {
  display: flex;
  flex-wrap: wrap;
  gap: 0 16px;
  margin: 0;
  padding: 4px 0 4px 12px;
  font: 500 0.9rem / 1.25 var(--narrow-fonts), sans-serif;
  color: var(--chalk);
}

b { text-transform: uppercase; color: var(--gold) }

/* From this width up, the key's own words are at least 12 pixels high, since they're 19 high in a
   picture that's 1280 wide. */
@container big-screen (width >= 809px) { .key-in-words { display: none } }
