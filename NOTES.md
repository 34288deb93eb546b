# Notes

## Open questions about the spec
None.

## Rules that must always hold
These go by the server's clock. When it goes back by over a day, the new clock is believed. Rules 1, 4, 11 and 16 are about the minute that a task is given, and a tray's times are those that it has then.

1. Nobody is told to turn a tray at or after its lockdown time, measured to the minute from setting.
2. A hatcher never holds trays that were set more than 24 hours apart.
3. Every tray is in exactly one machine, or else recorded as hatched or discarded.
4. A tray that has ever been in a hatcher is never candled, even after a correction or a restart. It has no candling task, `TRAY` lists none, and `CANDLED` gets `nothing_due`.
5. At its lockdown, a tray is either ordered to a hatcher that has room for it, or reported at once. But alerts may wait while the disk has hung for over 30 seconds.
6. Two workers never hold the same task at the same time. But when the clock goes back by a task's whole time or more (15 minutes, or two hours for a cleaning), a held task may be offered again.
7. Whatever the server has confirmed is still there after a restart.
8. No candling of a tray is ever counted twice, however often or late its report is sent again, even across a restart.
9. A tray that's still in a setter is never recorded as hatched before its hatch time.
10. Once a hatcher is dirty, no tray enters it or has a place kept in it until it has been emptied and reported clean, even across a restart.
11. Nobody is told to pull a tray before its hatch time, or to clean a hatcher that holds a tray.
12. A tray that loses its place in a hatcher is either ordered to another or reported at once, as at its lockdown.
13. A tray's species and setting time change only by a correction that names it, and never once it has ended.
14. A correction never moves or ends a tray, or changes how many eggs it has.
15. Alerts go by every change that has been confirmed, whatever the disk does afterwards, short of the hang in rule 5.
16. Nobody is told to move a tray into a hatcher where a tray has reached its hatch time.

## Other rules
- The day of setting is day zero, so day eighteen begins 18 × 24 hours after setting. The species' days and hourly turning are as README.md has them.
- A tray's name stands for one setting, and is never used again, even after it has hatched. Ended trays are kept for good.
- A tray can be registered late, but not with a setting time in the future, or once its hatch day has come. It always begins in a setter.
- `CORRECT` is refused with `bad_arguments`, `no_such_tray`, `tray_finished` and `set_in_future`, in that order. The corrected hatch time may have passed. Giving the species and time that the tray has changes nothing, even if the clock has been set back.
- `CORRECT` gets `lots_too_far_apart`, after those refusals, if it would mix lots that are both in a hatcher. Move one of them to another hatcher first. A whole lot that was mistyped by over a day can be corrected where it is, in steps of up to 24 hours.
- A corrected tray keeps its machine, its lot, its eggs and any place kept for it where that mixes no lots, and its dates and tasks follow at once. Reported candlings stay reported, and those still booked are the corrected species' days after the last that was reported.
- A stranded or ordered tray whose corrected lockdown is still ahead, by however little, is incubating again, and gives up its alert or its place. One that's in a hatcher stays there until someone moves it, and isn't turned meanwhile.
- A tray that's still stranded after a correction isn't reported again, but any alert that's sent for it afterwards gives the corrected lockdown.
- A task that was handed out before a correction stays held until it runs out, and its worker isn't told.
- A turning task lists its trays, and leaves out those at lockdown.
- Turning and candling tasks stop 15 minutes before a tray's lockdown, so that a worker isn't still holding one at that time.
- Move tasks stop 15 minutes before a tray's hatch time, so that nobody is moving it while someone else pulls it. They also stop while any tray that's in its hatcher has less than 15 minutes until its hatch time. Its order and its alerts stand, a held task stays held, and `MOVED` is still accepted.
- A task that runs out while it's being saved isn't sent, and the worker gets `try_later`.
- A setter is due an hour after its last reported turn, once one of the trays that need turning is an hour old.
- Turns are recorded for the setter, so a tray that's moved between setters may miss one.
- A candling task names only the latest day that has come. A missed day can still be reported, and `TRAY` lists it, until a later one is reported or the tray locks down. Reporting it leaves the later day due.
- A report for a day that can't be reported gets `nothing_due`, which comes after `no_such_tray` and `tray_finished`, and before `more_than_eggs`. A candling that discards every egg discards the tray.
- A tray may move between setters before its lockdown, and to any hatcher that can take it from then on, even if it was ordered to another. Reporting a move to where it already is changes nothing.
- A tray in a hatcher may go back to a setter if its lockdown is over 24 hours ahead. Otherwise it gets `locked_down`, which comes before `machine_full`. No task tells anyone to take it back. It's then incubating, its place is free at once, and the hatcher is as clean or dirty as it was.
- Trays get hatchers longest overdue first, and each goes to the fullest that can take it. Species may share a hatcher. Trays that fell due together go in order of name.
- A stranded tray is ordered as soon as a place comes free. Its alert is sent once to each watcher, and again after a restart, or if it gets a place and then loses it. A tray that has a free hatcher is reported only if its order can't be saved, or still isn't saved five seconds after its lockdown. One that has none isn't held back for that. Until the orders are saved, the free places are counted as going to the trays that would get them.
- A tray that a request strands, as a late registration may, is reported by the time that the request is confirmed. A watch that begins after a request is confirmed gets no alert for a tray that it ended or gave a place, unless that has lost its place again.
- Within a kind, the task that has been due longest goes first, and ties go by the tray's or the machine's name. `NEXT any` prefers moves, then turns, hatches, cleanings and candlings.
- A worker is told `OK none` only if no task of the kinds asked for is due and free.
- Anyone may report work, whether or not they hold its task. A task is held until it runs out, even if its worker disconnects or the work is reported sooner. So a hatcher that's dirty again within two hours of a cleaning task waits that long for the next.
- From the minute of its hatch time, every tray has a hatch task, in a hatcher or a setter, until someone reports it as hatched or discarded. One that hatches in its setter then also gives up any place that a hatcher was keeping for it, and leaves that hatcher clean.
- A hatcher becomes dirty when a tray in it is recorded as hatched, however early, or is discarded or moved out at or after its hatch time. Setters never do.
- Trays that are in a dirty hatcher may stay. Those that were ordered to it lose their places at once, and queue with the stranded trays. A move task that's held for one stays held.
- `MOVED` into a dirty hatcher gets `needs_cleaning`, which comes after `before_lockdown`, and before `machine_full` and `lots_too_far_apart`. `REMOVE` gets `machine_in_use` while it holds a tray, and then `needs_cleaning`.
- A dirty hatcher has a cleaning task from the minute that its last tray leaves. It stays dirty, and keeps that task, whatever the clock does.
- `CLEANED` is refused with `no_such_machine`, `not_a_hatcher`, `nothing_due` if it isn't dirty, and `machine_in_use` if it holds a tray, in that order. It doesn't wait for a worker who holds the cleaning, so trays may be moved in while those two hours are still running.
- A lockdown stands if the clock is set back, unless that puts it more than a day ahead. Then the clock is taken to have been wrong, and a tray that's still in its setter goes back to being turned, and can't be moved to a hatcher.
- If the clock is set back, a reported turn is ignored while it's an hour or more ahead, and a task is free again if it was taken 15 minutes or more ahead, or two hours for a cleaning.
- A connection that's silent for an hour is closed, unless it's watching.
