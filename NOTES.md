# Notes

## Open questions about the spec
- **When does "day eighteen" begin?** Here it's 18 × 24 hours after setting, so the day of setting is day zero. A hatchery that counts from one would want lockdown a day earlier.
- **What about a setter that still holds a tray past its lockdown?** The other trays still need turning, so a turning task lists its trays, and leaves that one out. That takes a setter whose trays can be turned separately.
- **Which species, and on which days?** The spec gives only the hen's lockdown. The other days in README.md, and turning once an hour, are common practice, and the hatchery should confirm them.

## Rules that must always hold
1. Nobody is told to turn a tray at or after its lockdown time, measured to the minute from setting.
2. A hatcher never holds trays that were set more than 24 hours apart.
3. Every tray is in exactly one machine, or else recorded as hatched or discarded.
4. Nobody is told to candle a tray that has moved to a hatcher.
5. At its lockdown, a tray is either ordered to a hatcher that has room for it, or reported at once.
6. Two workers never hold the same task at the same time.
7. Whatever the server has confirmed is still there after a restart.
