# Notes

## Open questions
- **Whose crash?** "After a crash" is taken to mean the C library's. If the command itself is killed, it has written nothing, and the next run starts from the beginning.
- **Which residuals are summed?** A move can take a pick out of the grid or bring one in, so the two locations may have different picks. To be safe, the sum mustn't rise under either reading: over the picks that both locations have, or over all that each has.
- **The file formats are ours,** since the spec gives none. README.md describes them.

## Rules that must always hold
1. No event comes out fitting its picks worse than it went in. If it would, it keeps its old location and is listed with the reason.
2. A crash of the library doesn't end the run, and doesn't make any event repeat or skip an iteration.
3. Every travel time comes from the grid cell that brackets its distance and depth. It's never negative, and never outside the range of that cell's four times.
4. Nothing is extrapolated. A query outside the grid is reported.
5. No event or pick goes missing from the catalog.
6. One run uses one velocity model, even if the tables are loaded again after a crash.
