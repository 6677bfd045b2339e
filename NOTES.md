# Notes

## Open questions about the spec
- **Which services?** The spec names no API, so README.md defines a small one. Each of the two
  exports has to say how far it's complete, since a late link can hide a signup just as a late
  event can.
- **Whose is anonymous activity on a shared device?** Nothing in the exports says, and a guess could
  give one account another's steps. So it goes to nobody, and the report says how much was left out.
  An account gets no credit for a step that it only took signed out on such a device. So someone
  who finished can turn into "gave up", or leave the report, when a second account uses their
  session months later. With a time on each link, earlier activity could stay with the first account.
- **Does a visitor who comes back get a new deadline?** No. The funnel is about newcomers, so the
  time limit runs from the first time that they ever took the first step.
- **Can a later link undo giving up?** Yes. A link applies to all of its session's history, and a
  later signed-in event is a link too. So it can find a visitor an earlier step, or show that their
  device was shared, and an old week's counts then change.
- **Can a resend have another name?** Events that aren't named after a step are dropped before
  resends are looked for. So a copy that's a step counts even if an earlier copy isn't one, and
  adding that other name as a last step lowers an earlier step's count. Noticing such copies would
  mean holding the id of every event in the export.
- **How long should a rate limit be waited out?** For 340 seconds a page. If the server asks for
  more, the run fails at once, and the next starts from the first page. So an export that's larger
  than an hourly quota never finishes. The alternative is a run that may sit waiting for hours.

## Rules that must always hold
1. Each visitor counts at most once per step.
2. No step has more visitors than the one before it.
3. Nobody is counted as giving up until the export is complete through their deadline.
4. A shared device never merges two accounts.
5. An event that was sent twice counts once.
6. A step only counts if it was taken in order and within the time limit.
7. A download that fails part of the way never becomes a report.

## Other rules
- The exports are complete through the earliest time that any page of either gives, and never past
  the moment when the run began.
- An event from after that time still counts, so the counts of visitors whose deadlines are still
  ahead can change in either direction.
- A time needs a UTC offset or Z. An event's is rounded up to the microsecond, even into the next
  week, and `complete_through` is rounded down. A leap second is read as the second after it.
- A step exactly at the deadline counts, and steps at the same moment count as being in order.
- A step can be listed twice, and then takes two events.
- Events with the same id are one event. The copy with the earliest time is kept, or in a tie the
  first to be received.
- A session with no link is a visitor of its own.
- An event with both a session and an account links the two, even if it isn't a step or is dropped
  as a resend.
- An event's empty session or account id counts as missing, and an event with neither is left out.
  Any other malformed event, link or page fails the run, and so does a cursor that comes up twice.
- The counts under "Left out" only cover events that are named after a step.
- A week in which nobody started isn't listed.
- A step that no event is named after gets a warning on standard error.
- A page is tried up to five times, for up to a minute each, if its server is busy or unreachable.
  Busy means 429, 500, 502, 503 or 504. Each page gets all five, however many the others took,
  unless its Retry-After headers add up to over 340 seconds or it says `x-should-retry: false`.
- A page that's cut off is tried again too, unless its server only marks the end by closing.
