# signup-funnel

Shows where newcomers abandon their trial. It downloads events from an analytics service and
session-to-account links from your own server, joins each visitor's activity, drops resent events,
and looks for your steps in order within a time limit.

## Running it

Name each step's event in order, and say how long a visitor has from the first one. This tries it
on the small exports in demo/:

    stet build
    timeout 60 python3 -m http.server 8000 -b 127.0.0.1 -d demo > /dev/null 2>&1 &
    export ANALYTICS_URL=http://127.0.0.1:8000 ANALYTICS_TOKEN=demo
    export ACCOUNTS_URL=http://127.0.0.1:8000 ACCOUNTS_TOKEN=demo
    tmp/main visit sign_up create_project --within 7d

It prints:

    The exports are complete through 2026-12-24T00:00:00Z.

    Week of     Step            Reached  Gave up  Still have time  Median wait
    2026-12-14  visit                 2        -                -            -
                sign_up               1        1                0       10m 0s
                create_project        1        0                0        1d 3h

    2026-12-21  visit                 1        -                -            -
                sign_up               1        0                0        4m 0s
                create_project        0        0                1            -

    All weeks   visit                 3        -                -            -
                sign_up               2        1                0        7m 0s
                create_project        1        0                1        1d 3h

    Left out
      Resent events: 1

Visitors belong to the week (from Monday, in UTC) in which they first took the first step. Those who
reached one step but not the next are on the next step's row, under **Gave up** once both exports
are complete through their deadline, and under **Still have time** until then. **Median wait** is
the time since the step before, among those who have arrived so far.

It exits with 1 if a download fails, 2 for a bad argument or setting, and 3 if it can't write the
report.

## What the servers have to offer

`GET $ANALYTICS_URL/events` and `GET $ACCOUNTS_URL/links` each get their own bearer token, so a URL
has to be https unless it's on this machine. Both return their whole history, in any order, in
pages of up to 16 MiB:

    {"items": [...], "next_cursor": "abc", "complete_through": "2026-12-24T00:00:00Z"}

- `next_cursor` is sent back as `?cursor=abc`, and is null on the last page.
- `complete_through` promises that nothing from that moment or before is still to arrive.
- An event has `id`, `name` and `time` (RFC 3339), with `session_id`, `account_id` or both.
- A link has `session_id` and `account_id`. All ids are strings.

The steps' events and the links are held in memory. A million events take about a second and 400 MB,
and ten million about 15 seconds and 4 GB. NOTES.md has the finer rules, such as for shared devices.

## What's proved

The proofs start from the pages that arrive, once their JSON has been read. Events' times are
compared after rounding up to the microsecond.

- The download loses no link on those pages and no event that's named after a step, and makes none
  up. An event's sender is its account, or else its session, and an event with both links them.
- Each visitor is in at most one week, and counts at most once per step.
- No step has more visitors than the one before it, and everyone who reached a step is in just one
  of the next step's three columns.
- Nobody is counted as giving up unless the exports are complete through their deadline. They're
  taken to be complete through the earliest time on any page that was read, or the start of the run
  if that's earlier.
- Someone who gave up has the same steps, at the same times, in any later export. It may be in
  another order, and have new events and restamped resends. This needs three things: the server
  kept its promise of `complete_through`, copies that differ but have the same time still have the
  same one first, and no new link changes which of the earlier events are that visitor's. A later
  signed-in event is a link too.
- An account's events are never credited to anyone else, and a session's anonymous events only go
  to an account if no other account is linked to that session.
- Of an event's copies that are named after a step, exactly one is kept. It's the earliest, or in a
  tie the first received.
- Each step is a separate event, in order and within the time limit. It's the earliest that fits,
  and a visitor only stops where none fits.
- No report is printed unless every page that was asked for arrived, and each export had a page that
  said it was the last. What's printed is the report on that download, for the steps and the time
  limit on the command line. A run that gets past its command line only exits with 0 if it wrote the
  whole report.

## What's only tested

- Asking for the right pages, and reading their JSON. That includes what moment a time with a UTC
  offset stands for, and refusing malformed input.
- Retries, time limits and each failure's exit code. The command is run against servers that fail
  for good, and ones that recover, and with output that can't be written.
- The medians, the choice of each visitor's Monday, the counts under "Left out", the warnings and
  the layout of the report, including which column each count is printed in.
- That no other choice of events would take a visitor further, from the same first step.

The whole command is also compared with a plain model, on generated exports with differing resends,
UTC offsets and pages that are complete to different times. The built program is run on a million
events.
