# Notes

## Open questions
The spec is a brief, so these were decided without the owner.

- **What if the old stock outlasts the plan?** The group switches on the day after the plan's last
  build, or today if that's later, and the proposal shows what would be left over. The alternative
  is to give no date until the plan is longer.
- **What if a new plan needs more old stock before a committed changeover than exists?** It's
  refused, even if the cause is a lower stock count. The purchasing manager reopens the change,
  uploads the plan and commits again. The service never moves a committed date by itself.
- **Can a replaced part come back?** Not once its changeover day has passed. It needs a new part
  number, and a list that names the old number is read as naming its replacement.
- **Are whole quantities enough?** They're assumed to be, so count cable in millimeters. Where a
  ratio doesn't divide a line evenly, that line is rounded up.
- **Do lead times, open orders and several sites matter?** They're assumed not to. A build needs all
  of its parts on its own day, from one stock, and days are those of UTC.

## Rules that must always hold
1. Parts that must change together always switch on the same day, in every list.
2. No planned build before a changeover needs more old stock than exists.
3. A changeover is no earlier than it has to be, so that the old stock is used up.
4. Each assembly has exactly one parts list in force on any day, and a past day's never changes.
5. No assembly contains itself on any day, at any depth.
6. Only a purchasing manager commits a change, and what's committed is what they reviewed, all of it
   or none.
