// Keeps the rest of a double click or tap from acting on whatever the first half uncovered.
