# Part substitution across assemblies

An HTTP service that replaces components throughout nested parts lists. An engineer stages the
substitutions. The service expands the production plan through the lists, and proposes for each
group of parts the last changeover day that its old stock and open orders allow, unless the engineer
has named the day. A purchasing manager reviews the days, the leftover stock, the orders to cancel and
what to buy by when, and commits, which gives every affected list a new dated version. NOTES.md has the
rules.

## Running it

    stet build
    ADMIN_NAME=root ADMIN_PASSWORD='a long password' tmp/main

It listens on `HOST` and `PORT` (127.0.0.1:8080), and keeps its data in the folder `DATA` (data/).
This session, in another shell, needs curl and python3:

```sh
field() { python3 -c "import json, sys; print(json.load(sys.stdin)['$1'])"; }
log_in() {
  curl -s 127.0.0.1:8080/login -d "name=$1" -d 'password=a long password' | field token
}
call() { token=$1 path=$2; shift 2; curl -s "127.0.0.1:8080$path" -H "Authorization: Bearer $token" "$@"; }

root=$(log_in root)
call $root /people --json '{"name": "eve", "password": "a long password", "role": "engineer"}'
call $root /people --json '{"name": "pam", "password": "a long password", "role": "purchasing_manager"}'
eve=$(log_in eve) pam=$(log_in pam)

call $eve /lists --json '{"lists": [
  {"assembly": "bike", "lines": [{"part": "wheel", "quantity": 2}]},
  {"assembly": "wheel", "lines": [{"part": "bolt", "quantity": 2}, {"part": "nut", "quantity": 1}]}]}'

call $pam /plan -X PUT --json '{"stock": {"bolt": 50, "nut": 90}, "builds": [
  {"assembly": "bike", "date": "2035-03-05", "quantity": 10},
  {"assembly": "bike", "date": "2035-03-12", "quantity": 10}],
  "orders": [
    {"part": "bolt", "date": "2035-03-13", "quantity": 30},
    {"part": "screw", "date": "2035-03-12", "quantity": 50}],
  "lead_times": {"screw": 14}}'

id=$(call $eve /changes --json '{"title": "New fasteners", "groups": [{"together": [
  {"old_part": "bolt", "new_part": "screw", "ratio": {"old_units": 1, "new_units": 2}},
  {"old_part": "nut", "new_part": "clip"}]}]}' | field id)

# Both switch on March 12, since the bolts on order come a day too late. That leaves 70 nuts and
# 40 bolts, of which 30 can be canceled. There are 20 clips to buy, and 30 more screws, which have to
# be ordered by February 26.
proposal=$(call $pam /changes/$id/proposal); echo "$proposal"
call $pam /changes/$id/commit --json "{\"fingerprint\": \"$(echo "$proposal" | field fingerprint)\"}"
call $eve /lists/wheel/versions
```

Where a contract or a regulation fixes the day, give the substitution a `switch_on`:

    {"old_part": "bolt", "new_part": "screw", "switch_on": "2035-03-10"}

Its whole group then switches on that day, and the old stock that's stranded shows in `leftover` and
`cancel`. The day is never moved, so there's no proposal if the old stock runs short before it, or once
it has passed. A change and its proposal show each substitution's `switch_on`, or null.

## Routes
Anyone with an account may read everything. The role `viewer` can do only that.

| Route | Who | What it does |
|-|-|-|
| `POST /lists` | engineer | Puts lists in force from the day `from`, or today, until their next version. A first list also counts for every earlier day, so it's refused if its part is in use before a later `from` |
| `GET /lists/:assembly?on=DAY` | | The list in force on a day, or today. Send a slash in a part number as %2F |
| `GET /lists/:assembly/versions` | | Its versions. Each is in force on `from`, and no longer on `until` |
| `PUT /plan` | purchasing manager | Replaces the builds of what's shipped, the stock on hand before the first of them, the open `orders`, and the `lead_times` in days. The last two are empty if left out |
| `GET /plan` | | Shows them |
| `POST /changes` | engineer | Stages substitutions, in groups that must switch together. One may name its day with `switch_on`, from today on |
| `GET /changes?old_part=PART`, `GET /changes/:id` | | The changes, newest first, or one of them. The filter is optional |
| `GET /changes/:id/proposal` | | The days, when each old part would run short, what's left, what to `cancel`, the lists affected, what to buy, when to order it and how many are `late` |
| `POST /changes/:id/commit` | purchasing manager | Commits the proposal that has this `fingerprint`. If a purchase is late, it needs `"accept_late": true` too |
| `POST /changes/:id/reopen` | purchasing manager | Takes back the changeovers of today and later, so that they can be proposed again. If a later change's group relies on them, reopen that first |
| `DELETE /changes/:id` | engineer | Discards a change's staged groups |
| `POST /people`, `DELETE /people/:id` | admin | Adds or removes an account |
| `GET /people`, `POST /login`, `POST /logout` | | Lists the accounts, and begins or ends a session |
| `POST /password` | | Takes `old_password` and `new_password` |

The plan is for what's shipped: products and spare assemblies. A planned build supplies no later build,
so listing the wheels for the plan's own bikes counts their parts twice.

A long list has a `next`, to pass as `?from=`. A malformed request gets 400, and one that would break
a rule gets 409 and saves nothing. Both have an `error` code and a `message`. A write can be repeated
safely with an `idempotency-key` header. Lists, plans, commits and reopenings are saved one at a time,
and each has 3 minutes, including its wait.

There's room for 50,000 assemblies, 250,000 lines over all their versions, and 100,000 substitutions,
with 1,000 in a change. A plan may have 100,000 builds on 1,100 different days, 100,000 orders on any
days, and the stock and the lead times of 250,000 parts each. An upload may be 32 MiB, and a plan
64 MiB. With the lists, the plan and a change all at those limits, a proposal took from 2 to 25 s, by
the machine and the lists, and a commit twice that. With the longest part numbers too, the server took
about 700 MB for one request at a time, so give it 2 GB.

## What to watch for
- **A mistyped new part is committed without warning.** Once its day has passed, the old number is
  retired for good.
- **A plan with no builds strands everything.** A group that names no day is proposed for today, with
  all of its old stock left over and all of its orders to cancel.
- **An overdue order counts as arrived,** until a new plan moves or drops it.
- **A new part that has a list is never late.** It's taken to be built, so its own lead time is ignored,
  even if you buy it in.
- **A version for a later day can't be withdrawn,** only overwritten. So it still takes over on its day
  from any edit for an earlier one.
- **An engineer can write half of a group.** A list that pairs one of its new parts with another of its
  old ones is accepted without warning.
- **What's inside a replaced subassembly is stranded unseen.** The proposal shows no leftover for those
  parts, and no orders to cancel.
- **A changeover can come before the `from` of its new part's first list.** It's then planned and bought
  by that list.
- **A bought part can't be planned as a spare.** Take any that you'll sell out of `stock`, or a
  changeover will count on them.
- **Proposals slow down as replacements pile up.** One that took 2 s at the limits took 33 s once every
  part had been replaced 20 times.

## How sure the rules are
The proofs cover the steps below, whenever they give an answer, and trust the store to keep its rows.
**How the steps are joined is mostly only tested:** that a request reaches each step and check with the
right data, and that the proved days and quantities are the ones in the reply. For just what's promised,
read src/meaning.stet, on what goes into an assembly, and src/schedules.stet, on what a plan needs.

**Proved of lists**
- Exactly one version of a list is in force on any day. A further version changes no earlier day, and
  keeps the versions of later days. An upload stores just its own lists.
- A list for a later day gets a version that begins on that day, even if it's a first list, and only an
  upload for that same day replaces it.
- A list for today changes nothing if it has the lines last written for today, in any order. Any other
  is put in force.
- The list for a day has one line for each part that goes into the assembly then, with all of its
  quantity, and is right for every day between its dates. That those dates are as wide as they can be
  is only tested.
- All of a group's old parts are replaced from the group's day on, and none sooner.
- A ratio gives the fewest whole new parts that do the work of an old part's whole line, including
  what other changes have added to it.
- The check on a first list for a later day refuses it just when some assembly uses its part between
  today and the day before `from`. That no upload changes an existing assembly on those days, at any
  depth, is only tested.

**Proved of proposals**
- A proposal starts from all of the stored lists and committed changeovers, and no others.
- Choosing days moves no committed or named day, and puts no other in the past. That the days are late
  enough to use up the old stock is only tested.
- With the chosen days, no build is short of an old part, and no assembly is inside itself. Both are
  checked on every call, and there's no proposal if either fails.
- If a staged part with a `switch_on` gets a proposal, it's for just that day, and so is its commit.
  The check on named days refuses just a group that names two, or a staged group whose day has passed.
- Receiving a purchase's `to_buy` on its `needed_by`, as well as the open orders, leaves no build short
  of that part, and with one fewer a build is short. `late` is how many the builds before today plus the
  lead time lack. That every part to buy is listed, and that `needed_by` is no earlier than it has to
  be, are only tested.
- `cancel` leaves just the earliest orders that are needed, on top of the stock, to cover what's used.
  It has one entry for each day with any others. That canceling them leaves no build short is only tested.

**Proved of commits and reopenings**
- A commit is accepted only with the current proposal's fingerprint, and takes that proposal's days.
  Saving it gives each staged group its own day, and touches no other change. That different days give
  a different fingerprint is only tested.
- A commit is accepted only if its proposal shows no late purchase, or the manager accepts that.
- Reopening a change picks just its changeovers of today and later to take back. That this is what's
  saved, and that no other change is touched, is only tested.
- Staging and discarding leave every committed group, and every other change, alone.
- Staging or discarding a change outdates the audit of no upload or plan, nor of another change's commit
  or reopening. That those aren't held up is only tested.
- A discard outdates the audit of its own change's commit, and fails once every group is committed.

**Proved of keeping groups whole.** A substitution *feeds* a group of two or more if its new part is, or
later becomes, one of that group's old parts.
- If no group switches before a substitution that feeds it, then every part that becomes one of a
  group's old parts does so in time to switch with the group. The check on a proposal refuses just the
  days that would newly break that order.
- A reopening can't take a feeding substitution from another change's group that was committed after it
  and has yet to switch. That check refuses nothing else, so it doesn't protect a group that was
  committed first.

**Checked on every write by a proved audit.** A list, a plan, a commit or a reopening is saved only if,
in the data that it would leave:
- No planned build before a changeover needs more of an old part than the plan's stock and the orders
  due by its day, at any depth.
- No assembly contains itself, at any depth, on any day of the calendar.

It's also proved that no write is saved on an old audit: one from another day, or from before a list,
the plan or a changeover last changed. That the audit refuses no more than it has to is only tested.

**Checked on every write,** which is refused if it fails
- Past days keep their lists and changeovers. The exception is an assembly's first list, which counts
  for past days too.
- Only the right role writes a list or a plan, commits or reopens.
- A part with a `switch_on` is committed for no other day.

**Only tested**
- The chosen days can't be later, and there's a proposal whenever some days are safe, unless its days
  would make a loop or split a group.
- A proposal gets `contains_itself` only if the days from its stock and `switch_on` make a loop.
- All that a proposal shows is right: the days, `used`, the leftovers, `runs_short_on`, `on_order`,
  `cancel`, the lists affected, and what to buy and order by when. Proposals are compared with a slow
  model that tries every choice of days, also with named days, after earlier commits and with builds and
  orders on past days. So are the audit's refusals, and the whole server as it commits one change after
  another.
- A commit is saved whole or not at all, through crashes, disk faults and other people's writes at the
  same time.
- A `switch_on` is shown, is covered by the fingerprint, and outlasts a restart.
- Which refusal comes first, and what its message names, such as the old part that's short earliest, or
  the first day with a loop.
- Who may use each route, and the quotas on lists, substitutions, orders and lead times.
- On the built server, by the scripts in test/: the largest change, logins during overlapping audits,
  and the data that needs the most memory.
