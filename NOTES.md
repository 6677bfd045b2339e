# Notes

## Open questions about the spec
- **Which services?** The spec names no API, so README.md defines a small one. Each of the two
  exports has to say how far it's complete, since a late link can hide a signup just as a late
  event can.
- **Whose is anonymous activity on a shared device?** Nothing in the exports says, and a guess could
  give one account another's steps. So it goes to nobody, and the report says how much was left out.
  An account gets no credit for a step that it only took signed out on such a device.
- **Does a visitor who comes back get a new deadline?** No. The funnel is about newcomers, so the
  time limit runs from the first time that they ever took the first step.

## Rules that must always hold
1. Each visitor counts at most once per step.
2. No step has more visitors than the one before it.
3. Nobody is counted as giving up until the export is complete through their deadline.
4. A shared device never merges two accounts.
5. An event that was sent twice counts once.
6. A step only counts if it was taken in order and within the time limit.
7. A download that fails part of the way never becomes a report.
