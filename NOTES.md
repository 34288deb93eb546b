# Notes

## Rules that must always hold
These go by the server's clock. When it goes back by over a day, the new clock is believed. A rule about what nobody is told to do is about the minute that a task is given, and a tray's times are those that it has then.

1. Nobody is told to turn a tray at or after its lockdown time, measured to the minute from setting.
2. A hatcher never holds trays that were set more than 24 hours apart.
3. Every tray is in exactly one machine, or else recorded as hatched or discarded.
4. A tray that has ever been in a hatcher is never candled, even after a correction or a restart. It has no candling task, `TRAY` lists none, and `CANDLED` gets `nothing_due`.
5. A tray that reaches its lockdown, or loses its place in a hatcher, is either ordered to a hatcher that has room for it, or reported at once. Alerts go by every change that has been confirmed, whatever the disk does afterwards. But they may wait while the disk has hung for over 30 seconds.
6. Two workers never hold the same task at the same time. But when the clock goes back by a task's whole time or more (15 minutes, or two hours for a cleaning), a held task may be offered again.
7. Whatever the server has confirmed is still there after a restart.
8. No candling of a tray is ever counted twice, however often or late its report is sent again, even across a restart.
9. A tray that's still in a setter is never recorded as hatched before its hatch time.
10. Once a hatcher is dirty, no tray enters it or has a place kept in it until it has been emptied and reported clean, even across a restart.
11. Nobody is told to pull a tray before its hatch time, to clean a hatcher that holds a tray, or to move a tray into a hatcher where a tray has reached its hatch time.
12. A tray's species and setting time change only by a correction that names it, and never once it has ended. A correction never moves or ends a tray, or changes how many eggs it has.

## Other rules
These are the ones that neither SPEC.md nor README.md gives.

**Trays**
- A tray's name stands for one setting, and is never used again. Ended trays are kept for good.
- A tray can be registered late, but not with a setting time in the future, or once its hatch day has come. It always begins in a setter.
- A tray may move between setters before its lockdown, and to any hatcher that can take it from then on, even if it was ordered to another or no move task is on offer. Reporting a move to where it already is changes nothing.
- A tray that's in a hatcher too soon stays there, unturned, until someone moves it, and no task tells anyone to. When it goes back, its place is free at once, and the hatcher is as clean or dirty as it was.
- A tray that hatches in its setter gives up any place that a hatcher was keeping for it, and leaves that hatcher clean.
- A missed candling can be reported, and `TRAY` lists it, until a later one is reported or the tray locks down. Reporting it leaves the later day due. A candling that discards every egg discards the tray.
- After a correction, the candlings that are booked are the corrected species' days after the last that was reported. The corrected hatch time may have passed. Giving the species and time that the tray has changes nothing, even if the clock has been set back.
- To correct a tray that gets `lots_too_far_apart`, move one of the two to another hatcher first. A whole lot that was mistyped by over a day can be corrected where it is, in steps of up to 24 hours.

**Hatchers and alerts**
- Trays get hatchers longest overdue first, and then in order of name. Each goes to the fullest that can take it, and species may share one. Trays that lose their places queue with the stranded, and each is ordered as soon as a place comes free.
- A stranded tray's alert is sent once to each watch, and again after a restart, or if the tray stops being stranded and then is again. A correction that leaves it stranded doesn't report it again, but any alert that's sent afterwards gives the corrected lockdown.
- A tray that has a free hatcher is reported only if its order can't be saved, or still isn't saved five seconds after its lockdown. One that has none isn't held back for that. Until the orders are saved, the free places are counted as going to the trays that would get them.

**Tasks**
- `NEXT any` prefers moves, then turns, hatches, cleanings and candlings. Within a kind, the task that has been due longest goes first, and ties go by the tray's or the machine's name. A cleaning is due from the minute that the last tray left, whatever the clock does afterwards.
- A setter is due an hour after its last reported turn, once one of the trays that need turning is an hour old. Turns are recorded for the setter, so a tray that's moved between setters may miss one. If the clock is set back, a reported turn is ignored while it's an hour or more ahead.
- A task stays held until it runs out, whatever happens to its worker, its tray or its machine, and even if the work is reported sooner. So a hatcher that's dirty again within two hours of a cleaning task waits that long for the next. If the clock is set back, a task is free again while it was taken its whole time or more ahead.
- Anyone may report work, without waiting for whoever holds its task. So trays may be moved into a hatcher that's reported clean while a worker still holds its cleaning.
- A task that runs out while it's being saved isn't sent, and the worker gets `try_later`.

**Refusals and connections**
- Where several refusals apply, the first of these is given:
  - `CORRECT`: `bad_arguments`, `no_such_tray`, `tray_finished`, `set_in_future`, `lots_too_far_apart`.
  - `CANDLED`: `no_such_tray`, `tray_finished`, `nothing_due` for a day that can't be reported, `more_than_eggs`.
  - `MOVED` to a hatcher: `before_lockdown`, `needs_cleaning`, and then `machine_full` or `lots_too_far_apart`.
  - `MOVED` to a setter: `locked_down`, `machine_full`.
  - `REMOVE`: `machine_in_use`, `needs_cleaning`.
  - `CLEANED`: `no_such_machine`, `not_a_hatcher`, `nothing_due` if it isn't dirty, `machine_in_use` if it holds a tray.
- A connection that's silent for an hour is closed, unless it's watching.
