# Notes

## Open questions
SPEC.md is a short brief, so these were decided without the owner.

- **How short is a short rest?** SPEC.md gives no figure. It's under 11 hours, unless `--rest` says
  otherwise.
- **Is a bar that's drawn over a repeated hour meant once or twice?** It holds whenever the clock
  shows that time, so both times. A client who needs 01:00 to 01:30 on that night needs two separate
  half hours. That may report a gap that nobody minds, but it never hides one.
- **Can a client need two assistants at once?** No. One assistant covers a minute, and a second adds
  nothing.

## Rules that must always hold
1. Every minute that a client needs and nobody works for them is reported, and no other minute is.
2. A break, or time given to another client, never counts as coverage.
3. Every worked minute is counted once, even when a local hour repeats or is skipped.
4. A bar that runs off one day and onto the next is one shift.
5. Every rest that's too short is reported, even between Sunday and Monday, or across the start of
   the report.
6. A drawing or a date that can't be placed for certain is refused, and never guessed at.
