# Reviews

## 2027-01-07, a second look
**Two bugs were found.** The examples use example/stations.txt.

Both have since been fixed. So have this review's cases 1 and 2 for the owner, and the earlier review's case 1.

### Bugs
1. **With finely spaced depths, an event that's listed at 0 km never leaves that depth, and its reason can be blank.** These tables are for uniform rock, at every 0.1 km of depth, with times to the millisecond:

       mkdir fine; python3 -c "
       import math
       X, Z = range(0, 121, 2), [i / 10 for i in range(-20, 301)]
       for phase, speed in ('P', 6), ('S', 3.5):
           f = open(f'fine/{phase}.tt', 'w')
           print('distances', *X, file=f); print('depths', *Z, file=f)
           for x in X: print(*('%.3f' % (math.hypot(x, z) / speed) for z in Z), file=f)
           f.close()"

   This event's picks are exact for its listed epicenter and origin time, and a depth of 15 km:

       event e 2026-01-01T00:00:00.000Z 35.6 -117.9 0
       pick RIDG P 2026-01-01T00:00:04.289Z
       pick RIDG S 2026-01-01T00:00:07.353Z
       pick COSO P 2026-01-01T00:00:08.286Z
       pick COSO S 2026-01-01T00:00:14.205Z
       pick TRON P 2026-01-01T00:00:08.934Z
       pick TRON S 2026-01-01T00:00:15.316Z
       pick JAWB P 2026-01-01T00:00:06.521Z
       pick JAWB S 2026-01-01T00:00:11.178Z
       pick GARL P 2026-01-01T00:00:08.216Z
       pick GARL S 2026-01-01T00:00:14.084Z

   - *The right answer* is about 15 km. It gets 14.988 km, with an `ssr_after` of 0.000003, if it's listed at 0.5 km or given `--trial-depth 10`. From 0 km with testdata/half_space, which is the same rock on a coarser grid, it gets 14.889 km.
   - *The program* leaves it at 0 km, with an `ssr_after` of 0.741121, exit 0 and a blank reason, which README.md says means that it has settled. With `--max-residual 0.2` it also rejects two exact picks, and the reason is still blank.
   - *Why it's a bug:* it meets NOTES.md's "no move that's tried", but it isn't the false minimum of a layered crust that README.md warns of. Straight down from where it stops, the sum of squares is 0.739 at 0.5 km, 0.575 at 5 km and 0.089 at 15 km. And 0 km is the owner's usual placeholder.
   - *How often:* of 1,000 events 5 to 20 km deep with exact picks, 584 stayed at 0 km with a blank reason. If the tables begin at 0 km instead of -2, as many stay, but with "its depth is at the edge of the tables". With depths every 0.5 km and times to 0.01 s, 131 stayed with a blank reason. With every 0.5 km and times to the millisecond, none did.
2. **catalog.txt changes more than times and locations** (minor). README.md says that only those change. In a copy of example/catalog.txt with tabs between its words, the tabs should stay. But a relocated event's line comes out as `event ev1 2026-03-01T04:05:05.999Z 35.70197 -117.55117 7.711<TAB>M3.1`, while a kept event's line still has all of its tabs. So the second column is a magnitude for one event and an ID for another. A byte-order mark is dropped too, even from a first line that's a comment.

### What was tried
- Searches for known locations: worldwide tables to 700 km deep, events far outside the network, P picks alone, starts at a station, origin times an hour out, Pg with a Pn table that begins at 120 km, and fine or coarsely rounded tables. Apart from bug 1, at most 4 in 1,500 events ended far off with no warning.
- Fillers of -1, `nan`, 0, and from 1e9 to the largest float. None caused a panic. Ten thousand events took 9 s on a table with 14,000 impossible cells that they used.
- Reversing the order of 3,000 events, and of their picks, with both options and damaged tables. No location changed.
- Ctrl-C, SIGTERM, a hangup with and without nohup, a 35 s suspension, closed or full streams, one processor, limits on file size and open files, and filling `--out` during a run. The results were always the same or absent.
- Odd paths for the tables and for `--out`, a negative trial depth, and events at latitude and longitude 0.

### For the owner to decide
Each of these follows the rules as they're written, but could hurt a user.

1. **A wrong pick that's just outside the grid at the start can get good picks rejected in its place.** With testdata/half_space and `--max-residual 0.3`, only AFAR P is wrong here, by 5 seconds:

       event e 2026-01-01T00:00:00.000Z 35.31 -117.24 10
       pick RIDG P 2026-01-01T00:00:09.415Z
       pick RIDG S 2026-01-01T00:00:16.139Z
       pick TRON P 2026-01-01T00:00:09.506Z
       pick TRON S 2026-01-01T00:00:16.296Z
       pick JAWB P 2026-01-01T00:00:13.126Z
       pick JAWB S 2026-01-01T00:00:22.502Z
       pick GARL P 2026-01-01T00:00:04.362Z
       pick GARL S 2026-01-01T00:00:07.477Z
       pick AFAR P 2026-01-01T00:00:38.099Z

   The event is kept, because its new location would fit worse. Three exact S picks are rejected, and AFAR P is only "skipped", with no residual. Without AFAR P, the event moves 3.8 km to its true place and nothing is rejected. Of 4,000 events with one wrong pick each and stations around the grid's edge, 26 were kept, and each lost 4 to 9 picks. Should a pick be a suspect if it has a residual where the search ended?
2. **Two codes at one place count as two of the three stations,** as when a site has two instruments. With just those and one more station, 302 of 500 events ended over 5 km off, at least half of them with a blank reason. Should the three be at different places?
3. **`--out a/b/c` fails only after all of the work if a/b doesn't exist,** with exit 3. A folder that isn't empty is refused at the start.
4. **If the tables are damaged and standard output can't be written, the exit code is 1,** though README.md gives 101 for the latter. The lines that say where the damage is are lost, and only standard error says so.

## 2027-01-07, after `--trial-depth`
**No bug was found.**

### What was tried
- 12,000 random events with `--trial-depth` and `--max-residual`, on staggered and damaged tables, at the poles and across the date line. A separate model agreed on the starts, residuals, sums, station means, skipped picks and "no event fits worse". Each event ended where it did on a catalog without its rejected picks, and each that started at the trial depth ended where it did without the option.
- Whether searches stop early, on 3,000 events in each of four surveys. Those that ended badly with no warning were all in a layered crust, at or very near a false minimum.
- Odd blanks, numbers, IDs, dates and option values, picks that are a minute to centuries wrong, and a second run on the results.
- Pipes, links, files cut short, and two runs into one folder.
- 15 kills of the library in one run, which gave the same files. Replacing a table during a run changed nothing, and ended it with exit 2 if the library was then killed.
- Size: 100,000 events took 10 s and 1.4 GB. Six tables of 5.6 million times each took 10 s, or 23 s with 50 malformed rows. One event with 5,000 picks took 18 s to reject 247.

### For the owner to decide
Each of these follows the rules as they're written, but could hurt a user. The examples use example/stations.txt.

1. **A trial depth can spoil a shallow event that was right, with no warning.** The end only has to beat the start, and a start whose origin time is a tenth of a second off is easy to beat. This event's picks are exact for its listed place and depth in testdata/layered:

       event e3 2026-01-01T01:00:00.100Z 35.9 -117.8 3
       pick RIDG P 2026-01-01T01:00:06.255Z
       pick RIDG S 2026-01-01T01:00:10.821Z
       pick COSO P 2026-01-01T01:00:02.747Z
       pick COSO S 2026-01-01T01:00:04.752Z
       pick TRON P 2026-01-01T01:00:07.540Z
       pick TRON S 2026-01-01T01:00:13.045Z
       pick JAWB P 2026-01-01T01:00:12.135Z
       pick JAWB S 2026-01-01T01:00:20.994Z
       pick GARL P 2026-01-01T01:00:11.280Z
       pick GARL S 2026-01-01T01:00:19.515Z

   Without the option it ends at 3.003 km, with an `ssr_after` of 0.000001. With `--trial-depth 10` it ends at 8.326 km, with 0.030145 and a blank reason. Of 2,000 such events, 1 to 3 km deep, 694 ended over 3 km off in depth. Adding `--max-residual 0.2` rejected 109 exact picks, and none without the trial depth. README.md only gives the case where the option helps. Should the search also be run from the start, and the better end be taken?
2. **One pick can turn the trial depth off, and no reason says so.** With testdata/shallow_s and `--trial-depth 10`, this event ends at 4 km with a blank reason. Without its last pick, which is exact, it ends at its true depth of 13 km. Should events.csv say where a search began?

       event e 2026-01-01T01:00:00.000Z 35.62 -117.88 0
       pick RIDG P 2026-01-01T01:00:04.290Z
       pick COSO P 2026-01-01T01:00:08.301Z
       pick TRON P 2026-01-01T01:00:08.930Z
       pick JAWB P 2026-01-01T01:00:06.565Z
       pick GARL P 2026-01-01T01:00:08.232Z
       pick RIDG S 2026-01-01T01:00:07.422Z

3. **Commenting out only an event's line gives its picks to the event before it.** With `#` before ev2 in example/catalog.txt, ev1's origin time is moved by nearly 19 hours, with exit 0. Its only warning is that it "may have stopped short". One pick with the wrong date does the same kind of harm. Should a pick that's hours from its origin be refused?
4. **Killing the helper process that starts the library ends the run,** with exit 101 and nothing written. That's the command's own child, so it isn't a crash of the library, but README.md doesn't list this way to end.
5. **`KEEP`, or `keep` after a weight, is ignored without a word,** so the pick can be rejected.
6. **The two limits that README.md names still give wrong places with a blank reason.** A filler of 9999 from 70 km on in testdata/half_space's P table moved the example's ev1 about 6 km from where it belongs. A leap second among an event's picks put its depth 7.6 km out.
