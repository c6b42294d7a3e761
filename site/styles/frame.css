/* The top bar, and the columns under it. */
.app { --bar-height: 3.5rem; }
.app :is(h1, h2, h3) { margin: 0; }

.top-bar {
  display: flex;
  align-items: center;
  gap: 0.25rem;
  min-height: var(--bar-height);
  padding: 0.5rem 1rem;
  border-bottom: 1px solid var(--border);
}

.top-bar hgroup { display: flex; flex: 1; align-items: baseline; gap: 0 0.75rem; min-width: 0; }
.top-bar hgroup > * { margin: 0; overflow: hidden; text-overflow: ellipsis; white-space: nowrap; }
.top-bar h1 { font-size: 1.2rem; }

.page-name {
  margin: 0 0.6rem 0 0.3rem;
  padding-right: 0.85rem;
  border-right: 1px solid var(--border);
  color: var(--primary-text);
  font-weight: 600;
}

/* The panels below the map change size with each mark, and that mustn't scroll the page. So the
   browser isn't to follow them, and there's always a whole window's height under the map. */
.workbench {
  display: grid;
  grid-template-columns: minmax(0, 1fr) 25rem;
  align-content: start;
  min-height: calc(100dvh + max(100dvh, 50rem));
  overflow-anchor: none;
}

@media (max-width: 850px) {
  .top-bar { flex-wrap: wrap; justify-content: space-between; gap: 0.4rem 0; padding-inline: 0.5rem; }
  .top-bar h1 { flex: none; max-width: 100%; }
  .top-bar hgroup { flex-basis: calc(100% - 3rem); padding-left: 0.5rem; }
}

@media (max-width: 500px) {
  .top-bar > button:not(.icon) { padding-inline: 0.4rem; }
  .top-bar > button:not(.icon) svg { display: none; }
}

@media (max-width: 1050px) {
  .page-name { display: none; }
  .workbench { grid-template-columns: minmax(0, 1fr); }
}
