# Reviews

The bugs below have since been fixed, and the owner has settled the questions. The program changed for
21, and stays as it was for the others.

## 2027-01-08, at 6090ee6
One small bug: a wrong refusal. I saw no lost data, panic, wrong quantity or breach of access.

### Bug: a named day is refused for a loop that wouldn't exist
**Input.** A bike has 1 hub and 1 axle, a kit has 1 axle, and an axle has 1 hub. Stock is 9 hubs and
1 axle. One bike is planned on 2035-03-05, and one on 2035-03-12. Stage this, and ask for its proposal:

    {"title": "t", "groups": [
      {"together": [{"old_part": "hub", "new_part": "kit", "switch_on": "2035-03-12"}]},
      {"together": [{"old_part": "axle", "new_part": "rod"}]}]}

**Right answer.** Both groups switch on March 12. The axles run short that day whatever the hub does,
so no day is brought forward, and from then a kit holds a rod, so there's no loop. README.md says that
there's a proposal whenever some days are safe, unless its days would make a loop or split a group.
The program itself proposes March 12 for the axle alone, and commits these very days if both are named.

**What it did.** 409 `contains_itself`, "an assembly would contain itself on 2035-03-12: kit > axle >
kit". With 1 hub in stock and no `switch_on` it proposes March 12 for both, and refuses once the hub
names that same day. NOTES.md's "No day is brought forward…" could be stretched to allow this. If the
owner reads it so, it's README.md that's wrong. Naming both days gets around it.

### For the owner to decide
I saw each of these happen. They follow NOTES.md or README.md, but could hurt a user.

1. **A lower stock count can undo a contract's day.** Commit a `switch_on` that needs 80 bolts, and then
   count 79. The plan is refused until the change is reopened, and then the change has no proposal. The
   lists keep the bolt past the named day, and nothing reminds anyone. Once that day has passed, it
   can't be recorded. Should a named day stand, with the shortage shown?
2. **A subassembly that's made in house can't be built until its named day.** With 1,000 bolts and nuts
   but no wheels in stock, wheel to disc gets `old_stock_short` if any bike comes before its `switch_on`.
   That leaves entering wheels that don't exist. Should an old assembly be built until then?
3. **A mistyped new part retires the old number for good.** Bolt to `scerw` is committed without a
   warning. After its day, reopening and `scerw` to bolt are both refused, and a new list that names
   bolts gets 204 but shows `scerw`.
4. **A plan with no builds strands everything.** With 1,000 bolts and 500 on order, the proposal is to
   switch today and cancel the 500.
5. **An overdue order counts as arrived.** With 40 bolts in stock, an order of 120 that was due a month
   ago lets all four builds of 40 use bolts.
6. **Staged changes count the same new stock.** With 160 screws, one needs 160 and another 80, and both
   show 0 to buy while both are staged.
7. **A new part that has a list is never late.** Wheel to disc, with a 90-day lead time for discs and a
   build in 4 days, commits without `accept_late`. That's wrong if discs are bought in.
8. **A first list changes the past.** If wheels were bought until today, their first list also shows
   for past days, and past builds then use its bolts. A good proposal became `plan_out_of_date`.
9. **A version for a later day can't be withdrawn.** Overwriting it with today's list seems to undo it,
   but any edit for an earlier day is then reverted on that day.
10. **Reopening can leave a list with half of a group.** Commit bolt to screw with nut to clip, then
    commit pin to bolt for an earlier day, and reopen that. A frame of pins and nuts gets pins and clips.
11. **Planning a subassembly counts its parts twice.** With 20 wheels planned for 10 bikes, and just the
    40 bolts that they need, the proposal buys 40 screws.
12. **A `switch_on` moves its whole group,** which is an open question in NOTES.md. Naming a day for the
    bolt alone also stranded 980 nuts.
13. **The quota on lines is for life.** At 250,000, a new version of a list gets `over_quota`, and no
    route drops old ones.

### What I tried
- 2,760 random histories of lists, plans, commits and reopenings on the built server, against a model
  of my own that tries every choice of days. All 7,749 proposals agreed on days, quantities and affected
  lists, and so did the dated versions. The model had no rule for `splits_group`, and allowed a loop
  refusal that other days would avoid.
- Odd dates, the calendar's ends, misplaced and repeated JSON fields, odd part numbers in URLs, and paging.
- A stranger and each role, 16 competing commits, a repeat across a kill, a kill during an audit, two
  servers on one folder, and a journal cut short.
- Reopening, committing and discarding as named days pass, on a simulated clock.
- 49,801 assemblies, 250,000 lines, the largest plan and change, and 64-character part numbers. A proposal
  with 199,201 purchases took 38 s, which is over README.md's 25 s, and its commit 58 s. Six at once took
  1.3 GB. Reading and reopening also worked with 100,000 substitutions stored.

## 2027-01-08, second review, at ad41d31
Two bugs: a list that's lost without warning, and a commit that other people's discards can hold off.
The code is the same as at the review above, so that review's bug and questions still stand.

### Bug 1: a new assembly's list for a later day is lost when an earlier one follows it
**Input.** Start empty, and send these to `POST /lists` in this order, as when the production list is
entered before the pilot run's. Each gets 204.

    {"from": "2035-06-01", "lists": [{"assembly": "trike", "lines": [{"part": "bolt", "quantity": 6}]}]}
    {"from": "2035-04-01", "lists": [{"assembly": "trike", "lines": [{"part": "bolt", "quantity": 4}]}]}

Plan 10 trikes on 2035-06-10 with no stock, stage bolt to screw, and ask for the proposal.

**Right answer.** From June 1 a trike has 6 bolts, so there are 60 screws to buy. README.md says that an
upload is in force "from the day `from` … until their next version", and that a further version "keeps
the versions of later days". That a first list also counts for earlier days doesn't take its own day
from it. The program itself gives 60 for the same two uploads if the trike had any list before them.

**What it did.** The versions are 6 bolts until April 1, and 4 bolts from then on for good. The list
for June 1 is in force on none of the days that it was written for, and the proposal buys 40 screws.
The same happens if the second upload has no `from`. With 50 bolts in stock, it then proposed and
committed a changeover on June 11, after a build that needs 60 by the list that was sent for its day.

### Bug 2: discarding unrelated drafts makes a large commit run for 3 minutes and fail
**Input.** There are 49,848 assemblies with 248,000 lines, and 99,000 builds on 1,100 days. Each of the
1,000 bought parts has been replaced 10 times. Stage one substitution, and 12 drafts for another part.
While the manager commits the first, an engineer discards a draft every 20 s by `DELETE /changes/:id`.

**Right answer.** 204 in about 31 s, which is what that commit took alone. The drafts were never
committed, and "staged changes don't see each other", so they have no bearing on it.

**What it did.** After 180 s and 8 discards it got 503 `unavailable`, "it can't be done now", and the
change was still staged. Without the earlier replacements, a commit of 4.5 s failed in the same way with
a discard every 2 s, and a one-line upload that was sent behind it waited 179 s. Nothing was lost. It
takes large data, or a script that stages and discards.

### For the owner to decide
I saw each of these happen. They follow NOTES.md or README.md, but could hurt a user.

14. **An engineer can write half of a group.** With bolt to screw and nut to clip committed together for
    January 19, an upload on January 8 of screws and nuts gets 204. That list then pairs screws with nuts
    for 11 days, with no warning. Should rule 1 cover lists that are written by hand?
15. **What's inside a replaced subassembly is stranded unseen.** Wheel to disc shows a `leftover` of 0 and
    nothing to cancel, though 1,000 spokes in stock and 5,000 on order go into nothing but wheels.
16. **A changeover can come before its new part's list.** Give a kit its first list from 60 days ahead.
    Bolt to kit is then proposed and committed for 4 days ahead, and buys by that list. Only an upload
    gets `used_before_from`.
17. **A corrected mistake still counts as a loop.** Upload "a wheel has a bike", and correct it at once.
    The bike's first list, of 2 wheels, then gets `contains_itself`, since the mistake stays on all past
    days. Giving the bike a made-up first list gets around it.
18. **A part that a kit no longer holds can make it late.** Glue was dropped from the kit's list, but
    other builds lack it. Bolt to kit gets `arrives_late` for glue, which that change doesn't affect.
19. **A part can't be replaced by a kit that holds it.** Bolt to a kit of a bolt and a washer has no
    proposal ("kit > kit"), since the kit's own bolt is replaced too.
20. **A bought part can't be planned as a spare.** README.md says that the plan is for products and
    spares, but shipping 10 spokes gets `no_list`. So the changeover counts on stock that will be sold.
21. **The same lines in another order make a version.** A nightly export whose order varies would use up
    the quota on lines, which is for life (13).
22. **A mistyped query gets today's list.** `GET /lists/bike?date=2035-01-01`, or an empty `on`, gets 200,
    though an unknown name in a body gets 400.

### What I tried
I read all of the code but the lemmas, and tried on the built server what the review above doesn't list.
Apart from the above, I saw no lost data, panic, wrong quantity or breach of access.
- Lists entered out of date order, corrected on the same day, and edited after a commit.
- Data saved by the builds at 78ff5b7 and aa332d6, killed and then opened by this one. Lists, plans,
  proposals, sessions and a repeated commit all held. The build at aa332d6 won't open data with a `switch_on`.
- A write that doesn't fit on the disk (507, and later writes work), a copy of the folder made while in
  use, a folder reached through a link, and a kill after 60 large plans. If the folder is swapped for a
  copy while in use, a later write gets 204 but isn't in the copy.
- A manager removed during their commit (401, nothing saved), hanging up during a commit and repeating it
  twice at once, one idempotency key for different requests and people, and sessions after a new password.
- Repeated and escaped keys in `stock`, fractions and huge numbers, odd titles, and part numbers such as
  `bike/versions` and `%2E%2E`.
- Lists 49,000 deep, a part reached by 2^44 paths, and 24,000 assemblies whose nesting reverses between
  days. None took over 21 s. Time grows with history: on bug 2's lists, a proposal took 2 s with no earlier
  replacements, and 33 s once every part had had 20, which is over README.md's 25 s. Its commit took 62 s.
