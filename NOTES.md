# Notes

## Rules that must always hold
1. No event comes out fitting its picks worse than at its start, with its rejected picks left out of both sides. If it would, it keeps its old location and is listed with the reason. A kept event's line is unchanged.
2. A crash of the library doesn't end the run, and doesn't make any event repeat or skip an iteration. This holds from the library's second call on, and README.md gives the two instants before that.
3. Every travel time comes from the grid cell that brackets its distance and depth. It's never negative, and never outside the range of that cell's four times.
4. Nothing is extrapolated. A query outside the grid is reported.
5. No event or pick goes missing from the catalog.
6. One run uses one velocity model, even if the tables are loaded again after a crash.
7. If the library's failure costs a pick its travel time, the run says where, and doesn't exit with 0.
8. No event is relocated on fewer than four different pairs of site and phase, or on picks from fewer than three sites. Codes whose latitudes and longitudes are equal as numbers are one site, so longitudes of -117.67 and 242.33 are two, as are two longitudes at a pole.
9. A rejected pick has no say. An event ends exactly where one relocation from the same start would leave it, if its rejected picks weren't in the catalog.
10. Every rejected pick is listed, and none is marked `keep`.
11. Rejecting never leaves too few. Of the picks that have a time at the start, more than half remain, with five different pairs of site and phase from three sites.
12. Without `--max-residual`, nothing is rejected, and each event is relocated once on all of its picks.
13. No relocation fits worse with `--trial-depth` than without it. The option only adds a second search. The event's start stays what it is, so rule 1 and the reports compare with that, and never with the trial depth.
14. Without `--trial-depth`, every search begins at the start. An event whose start is already at the trial depth ends where it does without the option.
15. The revised catalog is the given one, byte for byte, but for the four words that give each relocated event's time, latitude, longitude and depth.

## Other rules
- "A crash" is the library's. If the command itself is killed, it has written nothing, and the next run starts from the beginning.
- A move can take a pick out of the grid or bring one in. The sum of squares mustn't rise over the picks that both locations have, nor over all that each has. An event whose two locations share too few picks is kept, even if the new one has plenty.
- The file formats are those in README.md.
- The library is asked about a query by itself twice before that part of the table is given up on. A crash then rules out every depth between the cell's two distances, and an impossible time rules out just the cell. The event carries on with its other picks.
- Once a malformed row has crashed the library, it isn't asked about any other. Those that a query needs are reported as crashes too.
- A time is also impossible if it's missing for a query inside the grid, if its cell or corners aren't the table's, or if it or its slopes aren't what bilinear interpolation gives there.
- A row is malformed unless it has one finite number for each depth, as C reads them, so 0x833 is 2,099. A negative time makes the cells around it unusable.
- A table with bad nodes, or the wrong number of rows, is refused at the start, since its rows can't be matched with distances. Files whose names aren't plain ASCII ending in .tt are ignored.
- A catalog or station line that can't be read, isn't UTF-8, ends in CR alone or repeats an ID or code stops the run before any work, with its line number.
- Distances are great circles on a sphere of radius 6,371 km. Station elevations aren't used, and all picks have the same weight, so a wrong pick counts in full unless it's rejected. A table's filler, such as 9999, is a time like any other, and leap seconds are ignored.
- An event needs travel times for 4 picks from 3 sites. A move has to keep that many, and more than half of those that it had. Picks with the same site and phase count as one toward the four, and toward the five that rejecting has to leave, even if their times differ. Everywhere else, each of them counts.
- The 5 km that an event may be above its top allow a micrometer more, for rounding. An event above tables that share no depth has no top, so it's kept, with "its depth is outside the tables".
- Depth stays within the range that's covered by every table that gives the event a travel time. An event that ends on that edge says so in events.csv.
- The residuals have settled when no move that's tried lowers their sum of squares by 0.01%. An event that reaches the limit on iterations is still moved if it fits no worse, and says so.
- A search tries jumps in depth if one of its tables has two depths under 1 km apart, or under 2 km while the event is above 2 km, or if a pick's time doesn't change with depth in its cell. Above 0 km, it first measures them from as far below 0 km. A jump that loses a pick is ignored, so it doesn't count as a move in the next two rules.
- A pick that the moves of two iterations would take out of the tables no longer steers the search. It still counts in the final comparison and the reports.
- An event "may have stopped short" in events.csv if it's left where its search settled, and a pick that has a travel time there no longer steers, or was lost by one of the last moves that were tried. It's still moved if it fits no worse.
- A new location is rounded to 0.00001 degrees, a meter of depth and a millisecond before it's judged. Longitudes are read from -180 to 360, and new ones are written from -180 to 180, with times in UTC. If only the origin time moves, the place and depth keep their values. The trial depth isn't rounded, and an event that's relocated in 0 iterations has that depth, with its start's own epicenter and origin time.
- `outside_queries` counts the start and every location that was tried, in each of an event's relocations and for that relocation's picks. The trial depth is such a location even if the search can't begin there, but it isn't tried for an event that can't move or already starts there. It also counts each rejected pick that's outside the grid at the revised location. skipped_picks.csv lists only the start and the revised location.
- `keep` has to be in lower case, and not in a comment.
- A residual is compared with `--max-residual` before it's rounded for picks.csv, and one that equals the limit isn't over it.
- A kept event can have rejected picks, or "residuals over the limit". A pick that has no time at the start can be rejected or cause that warning too, if it has one at the location whose residuals decide that.
- The library's failures are reported even if only a relocation that wasn't chosen met them, or only a trial depth that wasn't used.
- Each relocation decides by its own picks whether it can search from the trial depth, so a rejected pick doesn't prevent that. A pick that the library fails on there has lost its time too. One that has no time at the start has none to lose.
- The end from the trial depth is compared with the other search's result, which is the start if that search would keep the event. A tie goes to the search from the start.
