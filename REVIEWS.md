# Reviews
Both reviews' bugs, and points 1, 6, 11 and 16, have since been mended. The other points stand.

## 7 January 2027, at 652c8c9
One small bug was found. Times below are relative, since the real build ran on the real clock.

### Bug: a new watcher is sent `no_hatcher` for a tray that has a hatcher
On an empty server, where `T` is 18 days and an hour ago:

    > SETTER s1 48
    OK
    > SET t1 a hen 150 T s1
    OK
    (wait a second: t1 is stranded, and is rightly reported)
    > HATCHER h1 1
    OK
    > MOVED t1 h1
    OK
    > TRAY t1
    OK t1 lot=a species=hen set=… stage=hatching machine=h1 …
    > WATCH
    OK
    ALERT no_hatcher tray=t1 lot=a setter=s1 lockdown=…

**The right answer** is `OK` and no alert. README.md has `WATCH` send one "for each tray that's past its lockdown with no hatcher", and the server has just confirmed that t1 is in h1.

**What it did:** it sent the alert in 10 tries of 10, and nothing takes an alert back. Without the `MOVED`, it's the same for a tray that's only ordered, whether its place came from `HATCHER`, `CLEANED`, or another tray's `DISCARD` or `CORRECT` (10 of 10 each). A `WATCH` 40 ms after the `OK` got the alert, and one after 60 ms didn't. Any request ends a watch, so a handheld that watches again after each request would meet this whenever it frees a place for a stranded tray.

### For the owner to decide
Each of these was seen, and the ticket, README.md or NOTES.md allows it. The worst are first.

1. **A tray that went to a hatcher too soon is left unturned, with no warning.** Register duck eggs as `hen`, move them on day 18, and correct them to `duck`. Their lockdown is now a week off, but they get no turning, no day 21 candling and no alert, and `MOVED t1 s1` gets `ERR locked_down`. Should it be reported, or allowed back?
2. **A correction doesn't reach a worker who holds a task.** One who was told to turn a tray may do so after its corrected lockdown. One who was told to move it may put it among lots two days from it, and only then get `lots_too_far_apart`. One who candled a hen on day 7 gets `nothing_due` once it's a turkey, so the eggs that were thrown out stay in the count.
3. **A true time is refused for a tray that shares a hatcher** with one over 24 hours from it. Until that's worked around, the tray keeps its wrong dates, and has no hatch task although it's hatching. This is the open question in NOTES.md.
4. **A tray that's past its hatch time can reserve an empty hatcher that it will never be sent to.** Correct a 22-day-old `duck` to `hen`, with an empty hatcher for 48. It's ordered there, with no move task. A tray that's at its lockdown today is then stranded, and `MOVED` gets `lots_too_far_apart`, until the first is pulled.
5. **A corrected tray may never be candled again.** After `CANDLED t1 14 1`, correct the time so that it's five days old. No candling is booked, though days 7 and 14 are both ahead.
6. **A failing disk can hide a late registration** (in simulation). `SET` of a tray past its lockdown got `OK`, and syncs began to fail within 20 ms. No alert came in 30 minutes, until the disk recovered. NOTES.md allows that under its other rules, but rule 5 excepts only a disk that hangs.
7. **A full disk stops all turning** (in simulation). `NEXT turn` gets `try_later`, and watchers aren't told.
8. **A wrong clock** (in simulation). Set back two days, it has a tray turned past its real lockdown. Set back 16 minutes, it hands out a held task again.
9. **Work that waits.** A tray that's due a turn and moves to a setter that was just turned misses that turn. A hatcher that's dirty again within two hours of a cleaning task gets no new one until then.
10. **Tens of thousands of stranded trays slow it down.** Registering 50,000 overdue trays with no hatcher took 3 minutes, against under 15 seconds otherwise. With 50,000 stranded and 100 handhelds correcting, an alert came after 4.5 seconds, where README.md says about one.

### Tried, with nothing wrong
- Over 100 random runs of 400 requests against a model written for this review, with times on the edge of each rule, and kills and restarts. Replies, stages, dates, task order and settled alerts all agreed.
- Odd names, numbers and times, lines of 512 and 513 bytes, strangers and wrong tokens, and requests sent behind a waiting `NEXT`.
- A lockdown falling due on the real clock, for one tray and for 50,000 at once. Alerts came within a second. With 50,000 trays and 100 handhelds, restarts took under two seconds.
- A data folder from the build before `CORRECT`, and a second server on the same folder through a link, which was refused.
- Data files that were cut, emptied, removed or had a bit changed. The server refused to start or lost nothing, except that a log cut in half opened without its later changes, and logged that. A folder that's swapped for a copy under a running server goes unnoticed, and the copy lacks what was confirmed since. Both are the library's doing.

## 7 January 2027, second review, at 9243e38
This one looked where the first didn't: at many handhelds asking for tasks, a disk that's slow and busy at once, broken connections and older data. One more small bug was found. The code hasn't changed, so the first review's bug and its ten points still stand.

### Bug: a busy server sends `no_hatcher` for a tray that has a free hatcher
It needs either a large, busy floor or a slow disk. On the real build, with a sound disk:

1. Add 25 setters of 2,000, and `HATCHER h1 48`, which stays clean and has room throughout.
2. Register 49,000 hen trays that are from an hour to 17 days old, and seven more whose lockdowns fall on the next seven minutes.
3. Have 200 handhelds each send `NEXT hatch`, read `OK none`, pause for a second and ask again. Have another send `WATCH`.

**The right answer** is that each of the seven is ordered to h1, with no alert. NOTES.md allows one for such a tray only "if its order can't be saved, or takes over five seconds to save".

**What it did:** it ordered all seven, but sent `ALERT no_hatcher` for five of them, and nothing takes an alert back. One alert came 0.8 seconds after the lockdown, and `TRAY` showed that tray as ordered at 3.2 seconds. Three of the five were shown as ordered within five seconds. With 300 handhelds, all seven got the alert. With 150, or with 200 that used `NEXT hatch 60`, none did.

One tray is enough if the disk is slow. In a scene like those in src/main.tests:

    accept(["SETTER s1 8", "HATCHER h1 8", "SET t1 a hen 9 2027-02-11T09:01:00Z s1"])
    expect send("ann", "WATCH") == "OK"
    sign_in("bo")
    sign_in("cy")
    wait(30s)
    set_disk_fault(:slow(2s))
    _ = write_bytes("bo", "TURNED s1\n".repeat(300), 10ms)
    // ann is sent the alert for t1 at 09:01:02, and cy's TRAY t1 shows it as ordered at 09:01:03.

Over ten different starting moments each, the alert came 6 times with syncs of 1.5 seconds, 6 times with 2 seconds, and every time with 2.5 or 3. It never came with syncs of a second or less, or without bo's reports.

### For the owner to decide
Each of these was seen, and a ticket, README.md or NOTES.md allows it. The worst are first, and the numbers go on from the first review's.

11. **Eggs are sent into a hatcher whose chicks are already out.** A hatcher is clean until the hatch is reported. Set quail and hens in the same minute, and leave the quail unpulled for a day past their hatch time. `NEXT any` has the hens moved in with them, and only then has the quail pulled. The hens then hatch in a dirty hatcher.
12. **A move and a pull for one hatcher can be held at once.** If the pull is reported first, the worker who carried the other tray there isn't told, and gets `needs_cleaning`. The server then has that tray in its setter, and hands out the cleaning of a hatcher that may really hold it.
13. **A move that's sent again can undo a later one.** README.md says to repeat a request after a lost reply. `MOVED t1 s2`, `MOVED t1 s3` and the repeated `MOVED t1 s2` all get `OK`, and the tray is recorded in the wrong setter. A repeated `CORRECT t1 hen now` likewise moves the setting time on.
14. **A clock that runs ahead and is put right** (in simulation). After it was a day ahead for two seconds, a tray that was 23 hours from its lockdown got no more turning, and was sent to a hatcher. A tray that was `SET … now` while it was three days ahead had no turning a day later, and no alert.
15. **Two trays that went to each other's hatchers can't be recorded,** if those have no other room. Both `MOVED` reports get `machine_full`, because of the places that are kept for those same trays.
16. **A slow disk delays the alert for a late registration** (in simulation), as a failing one does in point 6. With another worker reporting, it came a whole sync after `SET` got `OK`: 20 seconds with syncs that long, where README.md says "a few seconds".
17. **Asking for tasks is slow on a full floor,** even if there are none. With 49,000 trays, one `NEXT hatch` takes 13 ms. With 500 handhelds asking without a pause, other requests waited 5 seconds. With 2,000 on `NEXT hatch 10`, an `OK none` took up to 40 seconds.

### Tried, with nothing wrong
- Twelve runs of 12 handhelds correcting, moving, ending, candling and taking tasks for the same 40 trays, some resetting their connections before the reply. No task went out twice, no eggs were taken off twice, the settled alerts were exact, and a kill changed no tray.
- Requests cut off by a close or a reset, such as `DISCARD t12` cut to `DISCARD t1`. None was run. Also half-closed connections, CRLF, text that isn't UTF-8, and an alert that arrives partway through a request.
- A watcher that never reads and a log that nobody reads, with 12,000 alerts. Another watcher got them all. SIGTERM then answered 50 waiting workers, and exited with 0.
- Real failures to write, by a limit on file size. Exactly the confirmed trays came back. In simulation, a start on a full disk still sent its alerts, and a wait of an hour and a watch of three left their connections usable.
- Data from three older builds (bc381e2, 6562972 and e1b8eaa), with candlings reported and tasks held. It opened unchanged. A killed older build's log was refused, and so was today's data by the last of those builds.
- A million ended trays, which took under 400 MB, and about a second to stop or start. Also 24 hatchers of 2,000 filled at one lockdown, and malformed `STAFF` settings.
