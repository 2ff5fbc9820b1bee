# Notes

An event's *start* is its starting location, and its *result* is its revised location, or its start if it's kept. A *relocation* finds a result from one set of picks. A *site* is all of the codes whose latitudes and longitudes are equal as numbers, and a *pair* is a site and a phase.

## Rules that must always hold
1. No event comes out fitting its picks worse than at its start, over the picks that both locations have or over all that each has. Its rejected picks are left out of both sides. If it would, it keeps its old location and is listed with the reason.
2. No relocation fits worse with `--trial-depth` than without it. A trial depth never becomes the event's start.
3. No event is moved unless its start and its new location have times for the same four pairs, from three sites, and for more than half of the picks that have one at the start. The same goes for each move and the location before it.
4. A crash of the library doesn't end the run, apart from the two instants in README.md, and doesn't make any event repeat or skip an iteration.
5. One run uses one velocity model, even if the tables are loaded again after a crash.
6. Every travel time comes from the grid cell that brackets its distance and depth. It's never negative, and never outside the range of that cell's four times. A query outside the grid is reported, and never extrapolated.
7. If the library's failure costs a pick its travel time, the run says where, and doesn't exit with 0. That goes even for a relocation that wasn't chosen, or a trial depth that wasn't used.
8. The revised catalog is the given one, byte for byte, but for the four words that give each relocated event's time, latitude, longitude and depth.
9. A rejected pick has no say. An event ends exactly where one relocation from the same start would leave it, if its rejected picks weren't in the catalog.
10. Every rejected pick is listed, and none is marked `keep`.
11. Rejecting never leaves too few. Of the picks that have a time at the start, more than half remain, with five pairs from three sites.

## Other rules

### Files
- Lines end with LF or CR LF. A catalog or station line that can't be read, isn't UTF-8, ends in CR alone or repeats an ID or code stops the run before any work, with its line number.
- `keep` has to be in lower case, and not in a comment.
- Longitudes are read from -180 to 360, and new ones are written from -180 to 180, with times in UTC.
- A table with bad nodes, the wrong number of rows or a byte-order mark is refused before any work. So is a link to a file outside the folder, with "Permission denied". Files whose names aren't plain ASCII ending in .tt are ignored.
- An empty `--out` folder is replaced by a new one, so its permissions may change, and it can't be named as `.`.
- If the command itself is killed, it has written nothing, and the next run starts from the beginning.

### Damaged tables
- A row is malformed unless it has one finite number for each depth, as C reads them, so 0x833 is 2,099.
- A time is impossible if its cell has a negative corner, if it's missing for a query inside the grid, if its cell or corners aren't the table's, or if it or its slopes aren't what bilinear interpolation gives there.
- The library is asked about a query by itself twice before that part of the table is given up on. A crash then rules out every depth between the cell's two distances, and an impossible time rules out just the cell. The event carries on with its other picks.
- Once a malformed row has crashed the library, it isn't asked about any other, so such rows crash it at most three times. Those that a query needs are reported as crashes too.

### The start
- An event's tables are those for its picks' phases, rejected or not, and its *top* is the shallowest depth that they all cover. It starts there if it's above all of them, and at most 5 km and a micrometer above its top. It keeps its epicenter and origin time.
- Tables that share no depth have no top, so an event above them is kept, with "its depth is outside the tables".

### Searching
- Distances are great circles on a sphere of radius 6,371 km.
- Sites and pairs only matter for rules 3 and 11. Everywhere else, each code and each pick counts separately.
- Depth stays within the range that's covered by every table that gives the event a travel time.
- The residuals have settled when no move that's tried lowers their sum of squares by 0.01%.
- Before it settles, a search tries jumps in depth, from 16 km down to 1 km up, if one of its tables has two depths under 1 km apart, or under 2 km while the event is above 2 km, or if a pick's time doesn't change with depth in its cell. Above 0 km, it first measures them from as far below 0 km. A jump that loses a pick is ignored, and doesn't count as a move in any other rule.
- A pick that the moves of two iterations would take out of the tables no longer steers the search. It still counts in the final comparison and the reports.
- A new location is rounded to 0.00001 degrees, a meter of depth and a millisecond before it's judged. If only the origin time moves, the place and depth keep their values.

### The trial depth
- It has to be a finite number within the depths of at least one table, ends included.
- Each relocation searches from it, with the start's epicenter and origin time, and the depth is then free to change. That search is left out if the event can't move, if it already starts at that depth, or if one of that relocation's picks has a time at the start and none there, even through a failure of the library.
- Its end stands if the event may be moved there, and its sum of squares is strictly lower than at the other search's result, both over the picks that the two share and over all that each has. Otherwise the location, status, reason and iterations are those of the search from the start.
- Going there isn't an iteration. An event that's relocated in 0 iterations has that depth and its start's epicenter and origin time, none of them rounded.

### Rejecting
- `--max-residual` takes a finite number above 0. A residual's size is compared with it before rounding, and one that equals it isn't over it.
- A pick *can go* if it has a residual at the result, even with none at the start, and rules 10 and 11 allow it. An event is first relocated on all of its picks. Then, while a pick that can go is over the limit, the three that can go with the largest residuals are tried, over the limit or not. For each, the event is relocated from its start, without that pick or those already rejected. The one whose result has the lowest RMS residual is rejected for good, and that becomes the event's result. Ties go to the pick that's first in the catalog.
- A kept event can have rejected picks. If it's kept because its new location would fit worse, the residuals at that location decide whether to go on and which picks to try. The RMS, the reports and the warning about residuals still go by the result.
- With the option, the printed line ends with a count, such as ", 2 rejected".

### The reports
- A pick is `rejected`, or else `skipped` if it has no travel time at the start or at the result, or else `used`. Every count follows that, and the sums, means and RMS columns cover only the used picks.
- picks.csv gives each pick's line number in the catalog and its distance from the result, and leaves blank what can't be known.
- skipped_picks.csv lists rejected picks too. Its reasons are that the pick is outside the grid, that its station or phase is unknown, or that the library fails there.
- `moved_km` is measured from the catalog's location, so it's 0 for a kept event.
- An event's status, reason and iterations are those of the relocation that gave its result. It's kept if its depth is outside the tables, it has too few picks, no move is better, too few picks are left at the new location, or it would fit worse there.
- The reason warns if the search reached the limit on iterations, or if the new depth is at the edge of the tables. It warns that the event "may have stopped short" if it's left where its search settled, and a pick that has a time there no longer steers, or was lost by one of the last moves that were tried. None of those keeps it from moving.
- Any event's reason says "it has residuals over the limit" if a pick that wasn't rejected is over `--max-residual` at the result. It ends with "it started at the top of the tables" if it did.
- `outside_queries` counts the queries outside a grid at the start and at every location that was tried, in each of an event's relocations and for that relocation's picks. That covers both searches, and a trial depth that was turned down for losing a pick. It also counts each rejected pick that's outside the grid at the revised location.
