# Notes

## Open questions
None.

## Rules that must always hold
1. Parts that must change together always switch on the same day, in every list.
2. No planned build before a changeover needs more of an old part than has arrived by its day.
3. A changeover is no earlier than it has to be, so that the old stock is used up, unless its group has
   a `switch_on`.
4. Each assembly has exactly one parts list in force on any day, and a past day's never changes.
5. No assembly contains itself on any day, at any depth.
6. Only a purchasing manager commits a change, and what's committed is what they reviewed, all of it
   or none.
7. No audit runs inside a change to the store, where logins would wait for it.
8. No commit lets a group switch before a substitution that feeds it.
9. No reopening takes a feeding substitution from a group that was committed on top of it and has yet
   to switch.
10. An upload for a later day never changes what goes into an existing assembly, at any depth, from
    today until that day.
11. Cancelling all of a proposal's `cancel`, and receiving each `to_buy` on its `needed_by`, leaves no
    build short of those parts. With one fewer of any `to_buy`, a build is short.
12. No change with a late purchase is committed unless the manager accepts that.
13. A part that's committed with a `switch_on` switches on exactly that day.
14. A list that's accepted for a later day stays that day's list, changeovers apart, until another is
    uploaded for that same day.
15. No change is both committed and discarded.

## Other rules
- There's one site. A build needs all of its parts on its own day, from one stock, and days are those
  of UTC.
- An open order joins stock at the start of its day, and never supplies an earlier build. One whose day
  has passed still counts, until a new plan leaves it out. `stock` includes no orders.
- A plan may have orders and lead times for parts that no list uses, as it may have their stock.
- Quantities are whole, so count cable in millimeters. Where a ratio doesn't divide a line evenly, that
  line is rounded up. Lines that have come to name the same part are one line, and are rounded once.
- All of a day's builds use the same lists, so a group with no `switch_on` switches on the first day
  that its stock can't cover in full, even if more arrives later. Lead times move no day.
- If its old stock outlasts the plan, such a group switches on the day after the last build, or today
  if that's later, whatever is due after that. The proposal shows what would be left over.
- A `switch_on` is the day of its whole group, though the group's other substitutions still show null.
  Staging a group that names two different days gets 409 `splits_group`.
- Staging a `switch_on` before today gets 409 `day_has_passed`. So do the proposal and the commit, once
  a staged or reopened group's day has passed. The engineer discards it, and stages it with a new day.
- If a build before a `switch_on` would be short of any of that group's old parts, the change can be
  staged, but has no proposal (409 `old_stock_short`). Nor has it one if that day makes a loop or splits
  a group.
- Days come from stock and `switch_on` alone, and a proposal gets 409 `contains_itself` only if those
  days make a loop. None is brought forward to avoid one, so the engineer has to name the days, or put
  both substitutions in one group.
- On every route, `contains_itself` names the first day with a loop, and a loop of that day. One that's
  there from the beginning has no day. If a day needs too many of a part to tell which groups switch
  on it, a proposal gets `too_many`, and not a loop from that day which a switch might break.
- A plan that leaves a build before a committed changeover short of an old part is refused, even if the
  cause is a lower stock count, or an order that's delayed or dropped. The manager reopens the change,
  uploads the plan and commits again.
- On every route, `old_stock_short` names the old part that's short earliest, that day, and the fewest
  more of that part that would do. Ties go by part number, as purchases are ordered.
- A subassembly is taken from stock first, including orders that have arrived, and the rest are built
  on the day they're needed. An old part is only ever taken from stock, even if it's an assembly, so its
  own list adds nothing to a day's needs unless it's a planned build.
- A planned build is always built, even if that assembly is in stock or has been replaced. It adds
  nothing to stock, so it supplies no later build.
- A build whose day has passed still uses stock, until a new plan leaves it out. If that puts a
  changeover in the past, there's no proposal until a current plan is uploaded.
- A first list is in force from the beginning, so that no day is without one. So an upload with a later
  `from` gets 409 `used_before_from` if a part that would get its first list is on any list, as shown
  before the upload, for a day from today until just before `from`. That comes before any refusal for
  a loop, for stock or for a quota, and after `unusable_number`.
- A first list with a later `from` is two versions, which meet on that day, and both count toward the
  quota.
- A list that's uploaded for today makes no version if it has the same parts and quantities as the one
  last written for today, in any order. That one keeps its order.
- A committed changeover also applies to lists that are written later.
- A replaced part doesn't come back once its changeover day has passed. It needs a new part number, and
  a list that names the old number is read as naming its replacement.
- No history is dropped, and it all counts toward the quotas. Once 250,000 lines have been written, no
  list can be given another version.
- Staged changes don't see each other. Once one is committed, another that replaces the same part, or
  that would use old stock which the first relies on, has no proposal.
- Staging and discarding hold off no upload, plan, commit or reopening, however often they happen. If a
  change is discarded while it's being committed, just one of the two succeeds.
- A substitution *feeds* a group of two or more if its new part is one of that group's old parts, or
  becomes one through further committed replacements, on any day, whichever lists use them.
- A change has no proposal if committing it would newly leave a group switching on an earlier day than
  a substitution that feeds it (409 `splits_group`). That goes whichever is committed first, and for a
  change that only links the two. The same day is fine, and no day is moved to avoid it.
- Reopening gets `splits_group` if it takes back a substitution that feeds another change's group,
  where that group was committed after it and switches today or later. Reopen that change first.
- Any other refusal but `arrives_late` comes before a `splits_group` that feeding causes. But a commit of
  a change that has no proposal is told why, whatever fingerprint it quotes, since there's none to
  compare that with.
- A split that's already saved keeps its lists and proposals, and blocks no unrelated write.
- Reopening is refused if another committed change would then run short or make a loop. Two changes
  that would each leave the other short can be reopened under a plan with no builds.
- Within a change, an old part is named once, and isn't also a new part. A later change may replace
  a new part in its turn.
- A substitution is staged only if some list uses its old part today or later.
- `runs_short_on` is when an old part would run short if it alone were kept, counting its orders.
- `on_order` is the total of a part's orders, whenever they're due. An old part's `leftover` is `stock`
  plus `on_order`, less `used`.
- `cancel` is what's ordered of an old part but never used, with one entry for each such day, earliest
  first. Stock is used first, then the earliest orders. It's advice: committing leaves the plan alone.
- What to buy covers the whole plan, for each new part or the bought parts inside it, including uses
  that it had already. A part inside it in any version of its list has a row, even if none is needed.
- `to_buy` is the fewest more that leave no build short, so an order that comes too late doesn't cover
  it. `needed_by` is the first day short.
- `order_by` is `needed_by` less the lead time, even if that's past. It's null if either is missing, or
  if it would come before 0000-01-01, in which case `late` still counts those parts.
- `late` is how many of `to_buy` are needed before today plus the lead time. Without a lead time it's 0,
  but with one of 0, what past builds lack is late. The lead time of a part with no row is ignored.
- A commit with a late purchase gets 409 `arrives_late`, unless it has `"accept_late": true`. The message
  names the first such part, how many are late, and its `needed_by`. Every other refusal comes first,
  and `accept_late` overrides none. Lateness refuses nothing else. If a reopened change has kept some
  groups, their purchases count too.
- A committed change's proposal keeps its days, and shows its quantities under the current plan.
- Part numbers are 1 to 64 printable ASCII characters, and case matters. A list has 1 to 1,000 lines,
  and an upload up to 5,000 lists. A quantity is 1 to 10^9, and a part's total at most 10^15.
  That also goes for what the plan would need of an old part if it were kept, and for a part's stock
  plus its orders. A lead time is 0 to 3,650 whole calendar days.
- A new assembly's number can't be `.` or `..`, or have one as a piece between `/`, `\` or `;`, since
  no URL could ask for its list.
- An unknown name in a query is ignored, and an empty `on` means today.
- An admin may remove anyone's account but their own.
