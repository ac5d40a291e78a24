# Notes

## Open questions
None.

## Rules that must always hold
1. Parts that must change together always switch on the same day, in every list.
2. No planned build before a changeover needs more of an old part than has arrived by its day.
3. A group with a `switch_on` switches on exactly that day, once it's committed. Any other changeover is
   no earlier than it has to be, so that the old stock is used up.
4. Each assembly has exactly one parts list in force on any day, and a past day's never changes.
5. No assembly contains itself on any day, at any depth.
6. An upload for a later day never changes what goes into an existing assembly, at any depth, from today
   until that day. It stays that day's list, changeovers apart, until another is uploaded for the same day.
7. Only a purchasing manager commits a change, and what's committed is what they reviewed, all of it or
   none. It has no late purchase unless they accept that.
8. No change is both committed and discarded.
9. No commit lets a group switch before a substitution that feeds it. No reopening takes such a
   substitution from a group that was committed on top of it and has yet to switch.
10. Canceling all of a proposal's `cancel`, and receiving each `to_buy` on its `needed_by`, leaves no
    build short of those parts. With one fewer of any `to_buy`, a build is short.
11. No audit runs inside a change to the store, where logins would wait for it.

## Other rules
These are the ones that neither SPEC.md nor README.md gives.

### Lists
- A first list with a later `from` is two versions, which meet on that day, and both count toward the
  quota. It gets `used_before_from` if its part is on any list, as shown before the upload, for a day from
  today until just before `from`.
- A list for today makes no version if it has the same parts and quantities as the one last written for
  today, in any order. That one keeps its order.
- A new assembly gets `unusable_number` if its number is `.` or `..`, or has one as a piece between `/`,
  `\` or `;`, since no URL could ask for its list.
- A committed changeover also applies to lists that are written later. So once its day has passed, a list
  that names the old number is read as naming its replacement.
- Where a ratio doesn't divide a line evenly, the line is rounded up. Lines that have come to name the
  same part are one line, and are rounded once.
- An unknown name in a query is ignored, and an empty `on` means today.

### Stock and builds
- There's one site, and days are those of UTC. A build needs all of its parts on its own day. An order
  joins stock at the start of its day, and never supplies an earlier build.
- A subassembly is taken from stock first, and the rest are built on the day they're needed. An old part
  is only ever taken from stock, even if it's an assembly. But a planned build is always built, even if
  that assembly is in stock or has been replaced.
- A build whose day has passed still uses stock, until a new plan leaves it out. If that puts a changeover
  in the past, the proposal gets `plan_out_of_date`.
- A plan may have stock, orders and lead times for parts that no list uses.
- A plan that leaves a build before a committed changeover short is refused, even if the cause is a lower
  stock count, or an order that's delayed or dropped. The manager reopens the change, uploads the plan and
  commits again.
- The limit on a part's total also goes for its stock plus its orders, and for what the plan would need of
  an old part if it were kept.

### Changes
- Within a change, an old part is named once, and isn't also a new part. Some list has to use it today or
  later. A later change may replace a new part in its turn.
- Staged changes don't see each other. Once one is committed, another that replaces the same part, or that
  would use old stock which the first relies on, has no proposal.
- Reopening is refused if another committed change would then run short or make a loop. Two changes that
  would each leave the other short can be reopened under a plan with no builds.

### Changeover days
- All of a day's builds use the same lists, so a group with no `switch_on` switches on the first day that
  its stock can't cover in full, even if more arrives later. If its stock outlasts the plan, it switches on
  the day after the last build, or today if that's later.
- Days come from stock and `switch_on` alone. None is moved for a lead time, or to avoid a loop or a split.
  To avoid a loop, the engineer names the days, or puts both substitutions in one group.
- Staging a group that names two different days gets `splits_group`. A named day that has passed gets
  `day_has_passed`, at staging and for as long as its group is staged or reopened, so the engineer discards
  it and stages it anew. A named day that makes a loop or a split, or leaves an earlier build short
  (`old_stock_short`), can be staged but has no proposal.
- Feeding goes through committed replacements on any day, whichever lists use them. A proposal that would
  newly break rule 9 gets `splits_group`, whichever of the two is committed first, and even if it only links
  them. So does a reopening that would break it for another change's group, if that switches today or
  later. A group may switch on the same day as its feeder. A split that's already saved keeps its lists and
  proposals, and blocks no unrelated write.

### Proposals
- A committed change's proposal keeps its days, and shows its quantities under the current plan.
- A bought part has a purchase row if it's inside a new part in any version of its list, even if none is
  needed. The lead time of a part with no row is ignored.
- With a lead time of 0, what past builds lack is late. An `order_by` before 0000-01-01 is null, but `late`
  still counts those parts.
- Lateness refuses only a commit. If a reopened change has kept some groups, their purchases count too.

### Refusals
- An upload gets `unusable_number` before `used_before_from`, and that before a refusal for a loop, for
  stock or for a quota. For a change, a `splits_group` that feeding causes comes after every refusal but
  `arrives_late`, which is last, and is the only one that `accept_late` overrides. A commit of a change
  that has no proposal is told why, whatever fingerprint it quotes.
- `contains_itself` names the first day with a loop, and a loop of that day. One that's there from the
  beginning has no day. If a day needs too many of a part to tell which groups switch on it, a proposal
  gets `too_many`, and not a loop from that day which a switch might break.
- `old_stock_short` names the old part that's short earliest, that day, and the fewest more of it that
  would do. Ties go by part number, as purchases are ordered.
- `arrives_late` names the first late purchase, how many are late, and its `needed_by`.
