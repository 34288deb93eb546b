# Reviews

## 7 January 2027, at 652c8c9
One small bug was found. Times below are relative, since the real build ran on the real clock.

### Bug: a new watcher is sent `no_hatcher` for a tray that has a hatcher
On an empty server, where `T` is 18 days and an hour ago:

    > SETTER s1 48
    OK
    > SET t1 a hen 150 T s1
    OK
    (wait a second: t1 is stranded, and is rightly reported)
    > HATCHER h1 1
    OK
    > MOVED t1 h1
    OK
    > TRAY t1
    OK t1 lot=a species=hen set=… stage=hatching machine=h1 …
    > WATCH
    OK
    ALERT no_hatcher tray=t1 lot=a setter=s1 lockdown=…

**The right answer** is `OK` and no alert. README.md has `WATCH` send one "for each tray that's past its lockdown with no hatcher", and the server has just confirmed that t1 is in h1.

**What it did:** it sent the alert in 10 tries of 10, and nothing takes an alert back. Without the `MOVED`, it's the same for a tray that's only ordered, whether its place came from `HATCHER`, `CLEANED`, or another tray's `DISCARD` or `CORRECT` (10 of 10 each). A `WATCH` 40 ms after the `OK` got the alert, and one after 60 ms didn't. Any request ends a watch, so a handheld that watches again after each request would meet this whenever it frees a place for a stranded tray.

### For the owner to decide
Each of these was seen, and the ticket, README.md or NOTES.md allows it. The worst are first.

1. **A tray that went to a hatcher too soon is left unturned, with no warning.** Register duck eggs as `hen`, move them on day 18, and correct them to `duck`. Their lockdown is now a week off, but they get no turning, no day 21 candling and no alert, and `MOVED t1 s1` gets `ERR locked_down`. Should it be reported, or allowed back?
2. **A correction doesn't reach a worker who holds a task.** One who was told to turn a tray may do so after its corrected lockdown. One who was told to move it may put it among lots two days from it, and only then get `lots_too_far_apart`. One who candled a hen on day 7 gets `nothing_due` once it's a turkey, so the eggs that were thrown out stay in the count.
3. **A true time is refused for a tray that shares a hatcher** with one over 24 hours from it. Until that's worked around, the tray keeps its wrong dates, and has no hatch task although it's hatching. This is the open question in NOTES.md.
4. **A tray that's past its hatch time can reserve an empty hatcher that it will never be sent to.** Correct a 22-day-old `duck` to `hen`, with an empty hatcher for 48. It's ordered there, with no move task. A tray that's at its lockdown today is then stranded, and `MOVED` gets `lots_too_far_apart`, until the first is pulled.
5. **A corrected tray may never be candled again.** After `CANDLED t1 14 1`, correct the time so that it's five days old. No candling is booked, though days 7 and 14 are both ahead.
6. **A failing disk can hide a late registration** (in simulation). `SET` of a tray past its lockdown got `OK`, and syncs began to fail within 20 ms. No alert came in 30 minutes, until the disk recovered. NOTES.md allows that under its other rules, but rule 5 excepts only a disk that hangs.
7. **A full disk stops all turning** (in simulation). `NEXT turn` gets `try_later`, and watchers aren't told.
8. **A wrong clock** (in simulation). Set back two days, it has a tray turned past its real lockdown. Set back 16 minutes, it hands out a held task again.
9. **Work that waits.** A tray that's due a turn and moves to a setter that was just turned misses that turn. A hatcher that's dirty again within two hours of a cleaning task gets no new one until then.
10. **Tens of thousands of stranded trays slow it down.** Registering 50,000 overdue trays with no hatcher took 3 minutes, against under 15 seconds otherwise. With 50,000 stranded and 100 handhelds correcting, an alert came after 4.5 seconds, where README.md says about one.

### Tried, with nothing wrong
- Over 100 random runs of 400 requests against a model written for this review, with times on the edge of each rule, and kills and restarts. Replies, stages, dates, task order and settled alerts all agreed.
- Odd names, numbers and times, lines of 512 and 513 bytes, strangers and wrong tokens, and requests sent behind a waiting `NEXT`.
- A lockdown falling due on the real clock, for one tray and for 50,000 at once. Alerts came within a second. With 50,000 trays and 100 handhelds, restarts took under two seconds.
- A data folder from the build before `CORRECT`, and a second server on the same folder through a link, which was refused.
- Data files that were cut, emptied, removed or had a bit changed. The server refused to start or lost nothing, except that a log cut in half opened without its later changes, and logged that. A folder that's swapped for a copy under a running server goes unnoticed, and the copy lacks what was confirmed since. Both are the library's doing.
