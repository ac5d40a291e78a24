# Reviews

## 2027-01-08, at 6090ee6
One small bug: a wrong refusal. I saw no lost data, panic, wrong quantity or breach of access.

### Bug: a named day is refused for a loop that wouldn't exist
**Input.** A bike has 1 hub and 1 axle, a kit has 1 axle, and an axle has 1 hub. Stock is 9 hubs and
1 axle. One bike is planned on 2035-03-05, and one on 2035-03-12. Stage this, and ask for its proposal:

    {"title": "t", "groups": [
      {"together": [{"old_part": "hub", "new_part": "kit", "switch_on": "2035-03-12"}]},
      {"together": [{"old_part": "axle", "new_part": "rod"}]}]}

**Right answer.** Both groups switch on March 12. The axles run short that day whatever the hub does,
so no day is brought forward, and from then a kit holds a rod, so there's no loop. README.md says that
there's a proposal whenever some days are safe, unless its days would make a loop or split a group.
The program itself proposes March 12 for the axle alone, and commits these very days if both are named.

**What it did.** 409 `contains_itself`, "an assembly would contain itself on 2035-03-12: kit > axle >
kit". With 1 hub in stock and no `switch_on` it proposes March 12 for both, and refuses once the hub
names that same day. NOTES.md's "No day is brought forward…" could be stretched to allow this. If the
owner reads it so, it's README.md that's wrong. Naming both days gets around it.

### For the owner to decide
I saw each of these happen. They follow NOTES.md or README.md, but could hurt a user.

1. **A lower stock count can undo a contract's day.** Commit a `switch_on` that needs 80 bolts, and then
   count 79. The plan is refused until the change is reopened, and then the change has no proposal. The
   lists keep the bolt past the named day, and nothing reminds anyone. Once that day has passed, it
   can't be recorded. Should a named day stand, with the shortage shown?
2. **A subassembly that's made in house can't be built until its named day.** With 1,000 bolts and nuts
   but no wheels in stock, wheel to disc gets `old_stock_short` if any bike comes before its `switch_on`.
   That leaves entering wheels that don't exist. Should an old assembly be built until then?
3. **A mistyped new part retires the old number for good.** Bolt to `scerw` is committed without a
   warning. After its day, reopening and `scerw` to bolt are both refused, and a new list that names
   bolts gets 204 but shows `scerw`.
4. **A plan with no builds strands everything.** With 1,000 bolts and 500 on order, the proposal is to
   switch today and cancel the 500.
5. **An overdue order counts as arrived.** With 40 bolts in stock, an order of 120 that was due a month
   ago lets all four builds of 40 use bolts.
6. **Staged changes count the same new stock.** With 160 screws, one needs 160 and another 80, and both
   show 0 to buy while both are staged.
7. **A new part that has a list is never late.** Wheel to disc, with a 90-day lead time for discs and a
   build in 4 days, commits without `accept_late`. That's wrong if discs are bought in.
8. **A first list changes the past.** If wheels were bought until today, their first list also shows
   for past days, and past builds then use its bolts. A good proposal became `plan_out_of_date`.
9. **A version for a later day can't be withdrawn.** Overwriting it with today's list seems to undo it,
   but any edit for an earlier day is then reverted on that day.
10. **Reopening can leave a list with half of a group.** Commit bolt to screw with nut to clip, then
    commit pin to bolt for an earlier day, and reopen that. A frame of pins and nuts gets pins and clips.
11. **Planning a subassembly counts its parts twice.** With 20 wheels planned for 10 bikes, and just the
    40 bolts that they need, the proposal buys 40 screws.
12. **A `switch_on` moves its whole group,** which is an open question in NOTES.md. Naming a day for the
    bolt alone also stranded 980 nuts.
13. **The quota on lines is for life.** At 250,000, a new version of a list gets `over_quota`, and no
    route drops old ones.

### What I tried
- 2,760 random histories of lists, plans, commits and reopenings on the built server, against a model
  of my own that tries every choice of days. All 7,749 proposals agreed on days, quantities and affected
  lists, and so did the dated versions. The model had no rule for `splits_group`, and allowed a loop
  refusal that other days would avoid.
- Odd dates, the calendar's ends, misplaced and repeated JSON fields, odd part numbers in URLs, and paging.
- A stranger and each role, 16 competing commits, a repeat across a kill, a kill during an audit, two
  servers on one folder, and a journal cut short.
- Reopening, committing and discarding as named days pass, on a simulated clock.
- 49,801 assemblies, 250,000 lines, the largest plan and change, and 64-character part numbers. A proposal
  with 199,201 purchases took 38 s, which is over README.md's 25 s, and its commit 58 s. Six at once took
  1.3 GB. Reading and reopening also worked with 100,000 substitutions stored.
