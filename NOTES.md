# Notes

## Open questions
- SPEC.md names no source of readings. The program follows a log file in a format of its own, and has a simulated street for trying it out. A real controller's log has to be converted.
- SPEC.md doesn't say how small a "small" shift is. It's up to 15 seconds either way, in whole seconds.
- SPEC.md doesn't say when a detector is stuck. It's stuck if it stays on for more than 3 minutes, or turns on 10 times within 5 seconds.

## Rules that must always hold
1. Every arrival belongs to exactly one cycle and one lamp color.
2. A cycle that emergency priority interrupted never influences advice.
3. A reading from a stuck detector never influences advice.
4. A suggested shift leaves the length and order of all signal phases unchanged.
5. I'm never advised to make a shift that, by the estimate, loses more vehicles in the other direction or at the next junctions than it gains.
6. A line of the log that can't be used is reported, and doesn't stop the screen.
