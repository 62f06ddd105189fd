ol { margin: 0; padding: 0; list-style: none }
li { display: grid; grid-template-columns: 2.8rem 1fr; align-items: baseline; margin: 0 }
p { margin: 0; padding-left: 9px; border-left: 4px solid }
q { font-style: italic; color: var(--gold) }
time { font-size: 0.85rem; color: var(--mist) }

/* The height is fixed, so that a long remark doesn't move the controls below it. */
.ticker {
  height: 3.9rem;
  overflow: hidden;
  padding: 5px 14px;
  background: #040e13;
  font: 500 1rem / 1.6rem var(--font-display);
  color: var(--mist);
}

.ticker li:first-child { font-size: 1.2rem; color: #fff; animation: slide-in 300ms }
.ticker li:first-child .call { font-weight: 700 }
.ticker li + li q { color: inherit }

.transcript { max-height: 30rem; overflow-y: auto; font-size: 0.85rem }
.transcript li { padding-block: 5px }
.transcript button { justify-self: start }

@keyframes slide-in { from { margin-top: -1.6rem; opacity: 0 } }

@media (prefers-reduced-motion: reduce) { .ticker li:first-child { animation: none } }

@media (width < 48rem) {
  .ticker { height: 5.4rem }
  .ticker li:first-child { font-size: 1.05rem }
  .ticker li + li { display: none }
}

@media (width < 28rem) {
  .ticker li.long { font-size: 0.9rem; line-height: 1.15rem }
}
