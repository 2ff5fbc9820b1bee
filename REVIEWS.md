# Reviews

## 2027-01-07, after `--trial-depth`
**No bug was found.**

### What was tried
- 12,000 random events with `--trial-depth` and `--max-residual`, on staggered and damaged tables, at the poles and across the date line. A separate model agreed on the starts, residuals, sums, station means, skipped picks and "no event fits worse". Each event ended where it did on a catalog without its rejected picks, and each that started at the trial depth ended where it did without the option.
- Whether searches stop early, on 3,000 events in each of four surveys. Those that ended badly with no warning were all in a layered crust, at or very near a false minimum.
- Odd blanks, numbers, IDs, dates and option values, picks that are a minute to centuries wrong, and a second run on the results.
- Pipes, links, files cut short, and two runs into one folder.
- 15 kills of the library in one run, which gave the same files. Replacing a table during a run changed nothing, and ended it with exit 2 if the library was then killed.
- Size: 100,000 events took 10 s and 1.4 GB. Six tables of 5.6 million times each took 10 s, or 23 s with 50 malformed rows. One event with 5,000 picks took 18 s to reject 247.

### For the owner to decide
Each of these follows the rules as they're written, but could hurt a user. The examples use example/stations.txt.

1. **A trial depth can spoil a shallow event that was right, with no warning.** The end only has to beat the start, and a start whose origin time is a tenth of a second off is easy to beat. This event's picks are exact for its listed place and depth in testdata/layered:

       event e3 2026-01-01T01:00:00.100Z 35.9 -117.8 3
       pick RIDG P 2026-01-01T01:00:06.255Z
       pick RIDG S 2026-01-01T01:00:10.821Z
       pick COSO P 2026-01-01T01:00:02.747Z
       pick COSO S 2026-01-01T01:00:04.752Z
       pick TRON P 2026-01-01T01:00:07.540Z
       pick TRON S 2026-01-01T01:00:13.045Z
       pick JAWB P 2026-01-01T01:00:12.135Z
       pick JAWB S 2026-01-01T01:00:20.994Z
       pick GARL P 2026-01-01T01:00:11.280Z
       pick GARL S 2026-01-01T01:00:19.515Z

   Without the option it ends at 3.003 km, with an `ssr_after` of 0.000001. With `--trial-depth 10` it ends at 8.326 km, with 0.030145 and a blank reason. Of 2,000 such events, 1 to 3 km deep, 694 ended over 3 km off in depth. Adding `--max-residual 0.2` rejected 109 exact picks, and none without the trial depth. README.md only gives the case where the option helps. Should the search also be run from the start, and the better end be taken?
2. **One pick can turn the trial depth off, and no reason says so.** With testdata/shallow_s and `--trial-depth 10`, this event ends at 4 km with a blank reason. Without its last pick, which is exact, it ends at its true depth of 13 km. Should events.csv say where a search began?

       event e 2026-01-01T01:00:00.000Z 35.62 -117.88 0
       pick RIDG P 2026-01-01T01:00:04.290Z
       pick COSO P 2026-01-01T01:00:08.301Z
       pick TRON P 2026-01-01T01:00:08.930Z
       pick JAWB P 2026-01-01T01:00:06.565Z
       pick GARL P 2026-01-01T01:00:08.232Z
       pick RIDG S 2026-01-01T01:00:07.422Z

3. **Commenting out only an event's line gives its picks to the event before it.** With `#` before ev2 in example/catalog.txt, ev1's origin time is moved by nearly 19 hours, with exit 0. Its only warning is that it "may have stopped short". One pick with the wrong date does the same kind of harm. Should a pick that's hours from its origin be refused?
4. **Killing the helper process that starts the library ends the run,** with exit 101 and nothing written. That's the command's own child, so it isn't a crash of the library, but README.md doesn't list this way to end.
5. **`KEEP`, or `keep` after a weight, is ignored without a word,** so the pick can be rejected.
6. **The two limits that README.md names still give wrong places with a blank reason.** A filler of 9999 from 70 km on in testdata/half_space's P table moved the example's ev1 about 6 km from where it belongs. A leap second among an event's picks put its depth 7.6 km out.
