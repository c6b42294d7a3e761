/* The tables and the list of clusters, under the map. */
.probe-list, .pass-coverage, .tube-table, .clusters {
  display: grid;
  grid-template-columns: minmax(0, 1fr);
  align-content: start;
  gap: 0.75rem;
  padding: 1.5rem 1rem;
  border-top: 1px solid var(--border);
}

.clusters article {
  display: grid;
  gap: 0.25rem;
  padding: 0.7rem 0.85rem;
  border: 1px solid var(--border);
  border-radius: var(--radius);
  background: var(--card);
}

.clusters header { display: flex; align-items: center; justify-content: space-between; }
.clusters h3 { font-size: 0.95rem; }
.clusters p { margin: 0; font-size: 0.85rem; }
.clusters .probe { color: light-dark(#5f3dc4, #c3b0ff); font-weight: 600; }
