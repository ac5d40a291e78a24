# Part substitution across assemblies

This is an HTTP service for a manufacturer that's replacing components deep inside many products, and
wants to use up the old ones first.

An engineer stages a *change*, which is some substitutions, in *groups* of parts that must switch
together. The service expands the production plan through the nested parts lists, and *proposes* for each
group the last *changeover* day that its old stock and open orders allow. A purchasing manager reviews
the days, the leftover stock and what to buy, and then *commits* the change. That gives every affected
list a new dated version.

NOTES.md has the detailed rules, and AGENTS.md is a guide to the code.

## Running it

    stet build
    ADMIN_NAME=root ADMIN_PASSWORD='a long password' tmp/main

The server listens on `HOST` and `PORT` (127.0.0.1:8080), and keeps its data in the folder `DATA` (data/).

## An example
Run these in another shell, which needs curl and python3. First, the admin adds an engineer and a
purchasing manager.

```sh
field() { python3 -c "import json, sys; print(json.load(sys.stdin)['$1'])"; }
log_in() { curl -s 127.0.0.1:8080/login -d "name=$1" -d 'password=a long password' | field token; }
call() {
  token=$1 route=$2; shift 2
  reply=$(curl -s "127.0.0.1:8080$route" -H "Authorization: Bearer $token" "$@")
  [ -z "$reply" ] || printf '%s\n' "$reply"
}

root=$(log_in root)
call $root /people --json '{"name": "eve", "password": "a long password", "role": "engineer"}'
call $root /people --json '{"name": "pam", "password": "a long password", "role": "purchasing_manager"}'
eve=$(log_in eve) pam=$(log_in pam)
```

Eve uploads the parts lists, and Pam uploads the plan. Each of its builds takes 40 bolts and 20 nuts.

```sh
call $eve /lists --json '{"lists": [
  {"assembly": "bike", "lines": [{"part": "wheel", "quantity": 2}]},
  {"assembly": "wheel", "lines": [{"part": "bolt", "quantity": 2}, {"part": "nut", "quantity": 1}]}]}'

call $pam /plan -X PUT --json '{
  "stock": {"bolt": 50, "nut": 90},
  "builds": [
    {"assembly": "bike", "date": "2035-03-05", "quantity": 10},
    {"assembly": "bike", "date": "2035-03-12", "quantity": 10}],
  "orders": [
    {"part": "bolt", "date": "2035-03-13", "quantity": 30},
    {"part": "screw", "date": "2035-03-12", "quantity": 50}],
  "lead_times": {"screw": 14}}'
```

Eve stages one group, in which each bolt becomes two screws and each nut a clip. Pam asks for its proposal.

```sh
id=$(call $eve /changes --json '{"title": "New fasteners", "groups": [{"together": [
  {"old_part": "bolt", "new_part": "screw", "ratio": {"old_units": 1, "new_units": 2}},
  {"old_part": "nut", "new_part": "clip"}]}]}' | field id)

proposal=$(call $pam /changes/$id/proposal)
echo "$proposal"
```

The reply is one line, which is spread out here. Both parts switch on March 12, since the bolts on order
come a day too late.

```json
{"change": "…",
 "groups": [{"changeover": "2035-03-12", "is_committed": false, "together": [
   {"old_part": "bolt", "new_part": "screw", "ratio": {"old_units": 1, "new_units": 2},
    "switch_on": null, "stock": 50, "on_order": 30, "used": 40, "leftover": 40,
    "cancel": [{"date": "2035-03-13", "quantity": 30}],
    "runs_short_on": "2035-03-12", "assemblies": ["wheel"]},
   {"old_part": "nut", "new_part": "clip", "ratio": {"old_units": 1, "new_units": 1},
    "switch_on": null, "stock": 90, "on_order": 0, "used": 20, "leftover": 70,
    "cancel": [], "runs_short_on": null, "assemblies": ["wheel"]}]}],
 "purchases": [
   {"part": "clip", "needed": 20, "stock": 0, "on_order": 0, "to_buy": 20,
    "needed_by": "2035-03-12", "order_by": null, "late": 0},
   {"part": "screw", "needed": 80, "stock": 0, "on_order": 50, "to_buy": 30,
    "needed_by": "2035-03-12", "order_by": "2035-02-26", "late": 0}],
 "fingerprint": "…"}
```

Pam commits the proposal that she has read, and the wheel's list then has two versions.

```sh
call $pam /changes/$id/commit --json "{\"fingerprint\": \"$(echo "$proposal" | field fingerprint)\"}"
call $eve /lists/wheel/versions
```

```json
{"versions": [
   {"from": null, "until": "2035-03-12",
    "lines": [{"part": "bolt", "quantity": 2}, {"part": "nut", "quantity": 1}]},
   {"from": "2035-03-12", "until": null,
    "lines": [{"part": "screw", "quantity": 4}, {"part": "clip", "quantity": 1}]}],
 "next": null}
```

Where a contract or a regulation fixes the day, give the substitution a `switch_on`:

    {"old_part": "bolt", "new_part": "screw", "switch_on": "2035-03-10"}

Its whole group then switches on that day, however much old stock that strands. The day is never moved,
so there's no proposal if the old stock runs short before it, or once it has passed.

## Reading a proposal
`change` is the change's id. `fingerprint` is a hash of all the rest, which a commit has to quote. Each
of the `groups` has its `changeover`, which is the first day whose builds use the new parts, and says
whether it `is_committed`. Its `together` has a row for each old part:

| Field | Meaning |
|-|-|
| `old_part`, `new_part` | The substitution, as it was staged. |
| `ratio` | `old_units` of the old part do the work of `new_units` of the new one. |
| `switch_on` | The day that this substitution named, or null. |
| `stock` | How many are on hand before the first build, without any orders. |
| `on_order` | The total of its open orders, whenever they're due. |
| `used` | How many the builds before the changeover take. |
| `leftover` | `stock` plus `on_order`, less `used`. |
| `cancel` | What's ordered but never used, with one entry for each day, earliest first. Stock is used first, and then the earliest orders. It's advice, so a commit leaves the plan alone. |
| `runs_short_on` | When it would run short if it alone were kept, counting its orders. It's null if it would outlast the plan. |
| `assemblies` | The lists that get a new version. |

`purchases` has a row for each new part. If that's an assembly, it has rows for the bought parts inside it
instead.

| Field | Meaning |
|-|-|
| `part` | The part to buy. |
| `needed` | How many the whole plan takes, including any use that the part had already. |
| `stock`, `on_order` | The same as for an old part. |
| `to_buy` | The fewest more that leave no build short. An order that comes too late doesn't cover them. |
| `needed_by` | The first day that's short, or null if none is. |
| `order_by` | `needed_by` less the lead time, even if that day has passed. It's null if either is missing. |
| `late` | How many of `to_buy` are needed before today plus the lead time. It's 0 if there's no lead time. |

## Routes
Anyone with an account may read everything. The role `viewer` can do only that.

| Route | Who | What it does |
|-|-|-|
| `POST /lists` | engineer | Puts lists in force from the day `from`, or today, until their next version. A first list also counts for every earlier day, so it's refused if its part is in use before a later `from`. |
| `GET /lists/:assembly?on=DAY` | | Shows the list in force on a day, or today. Send a slash in a part number as %2F. |
| `GET /lists/:assembly/versions` | | Shows its versions. Each is in force on `from`, and no longer on `until`. |
| `PUT /plan` | purchasing manager | Replaces the `builds`, the `stock`, the open `orders`, and the `lead_times` in days. The last two are empty if left out. |
| `GET /plan` | | Shows the plan. |
| `POST /changes` | engineer | Stages a change. |
| `GET /changes?old_part=PART` | | Lists the changes, newest first. The filter is optional. |
| `GET /changes/:id` | | Shows a change. |
| `GET /changes/:id/proposal` | | Shows its proposal. |
| `POST /changes/:id/commit` | purchasing manager | Commits the proposal that has this `fingerprint`. If a purchase is late, it needs `"accept_late": true` too. |
| `POST /changes/:id/reopen` | purchasing manager | Takes back the changeovers of today and later, so that they can be proposed again. If a later change's group relies on them, reopen that first. |
| `DELETE /changes/:id` | engineer | Discards a change's staged groups. |
| `POST /people`, `DELETE /people/:id` | admin | Adds an account, or removes anyone's but their own. |
| `GET /people`, `POST /login`, `POST /logout` | | Lists the accounts, and begins or ends a session. |
| `POST /password` | | Replaces the caller's `old_password` with a `new_password`. |

The plan is for what's shipped: products and spare assemblies. A planned build supplies no later build,
so listing the wheels for the plan's own bikes counts their parts twice.

A long list has a `next`, to pass as `?from=`. A malformed request gets 400, and one that would break
a rule gets 409 and saves nothing. Both have an `error` code and a `message`. A write can be repeated
safely with an `idempotency-key` header.

## Limits
- There's room for 50,000 assemblies, 250,000 lines over all their versions, and 100,000 substitutions,
  with 1,000 in a change. No history is dropped, so once that many lines have been written, no list can
  be given another version.
- An upload may be 32 MiB, with up to 5,000 lists of 1 to 1,000 lines each.
- A plan may be 64 MiB, with 100,000 builds on 1,100 different days, 100,000 orders on any days, and the
  stock and the lead times of 250,000 parts each. A lead time is 0 to 3,650 whole calendar days.
- A part number is 1 to 64 printable ASCII characters, and case matters. A quantity is a whole number
  from 1 to 10^9, so count cable in millimeters. A part's total is at most 10^15.
- Lists, plans, commits and reopenings are saved one at a time, and each has 3 minutes, including its wait.

With the lists, the plan and a change all at those limits, a proposal took from 2 to 25 s, by the machine
and the lists, and a commit twice that. One with nearly 200,000 purchases took 38 s. With the longest part
numbers too, the server took about 700 MB for one request at a time, so give it 2 GB.

## What to watch for
- **A mistyped new part is committed without warning.** Once its day has passed, the old number is
  retired for good.
- **A plan with no builds strands everything.** A group that names no day is proposed for today, with
  all of its old stock left over and all of its orders to cancel.
- **An overdue order counts as arrived,** until a new plan moves or drops it.
- **A new part that has a list is never late.** It's taken to be built, so its own lead time is ignored,
  even if you buy it in.
- **A version for a later day can't be withdrawn,** only overwritten. So it still takes over on its day
  from any edit for an earlier one.
- **An engineer can write half of a group.** A list that pairs one of its new parts with another of its
  old ones is accepted without warning.
- **What's inside a replaced subassembly is stranded unseen.** The proposal shows no leftover for those
  parts, and no orders to cancel.
- **A changeover can come before the `from` of its new part's first list.** It's then planned and bought
  by that list.
- **A bought part can't be planned as a spare.** Take any that you'll sell out of `stock`, or a
  changeover will count on them.
- **Proposals slow down as replacements pile up.** One that took 2 s at the limits took 33 s once every
  part had been replaced 20 times.

## How sure the rules are
These are the rules of SPEC.md. The *audit* looks at the data that a list, a plan, a commit or a reopening
would leave, and refuses the write if that breaks a rule.

| Rule | How sure it is |
|-|-|
| Parts that must change together switch on the same day. | **Proved** of the lists that are shown, and of those that builds use. A part that another change brings into the group is covered under Feeding, below. |
| No planned build before a changeover needs more old stock than exists. | **Checked** by every audit and for every proposal. It's proved that the check misses no shortage, at any depth. |
| Each assembly has exactly one parts list in force on any day. | **Proved.** |
| No assembly contains itself. | **Checked** by every audit and for every proposal. It's proved that the check misses no loop, at any depth or on any day. |
| The chosen days use up the old stock. | **Only tested,** against a slow model that tries every choice of days. |

### Proved
Each proof covers one step, whenever that step gives an answer, and trusts the store to keep its rows.
src/meaning.stet and src/schedules.stet define the terms that they use.

- **Uploads.** An upload stores just its own lists. A further version changes no earlier day, and only an
  upload for its own day replaces a version. A list for a later day gets a version on that day. A list for
  today is put in force unless it has today's lines, in any order. A first list for a later day is refused
  by its check just when some assembly uses its part between today and then.
- **Lists.** A list has one line for each part that goes into the assembly, with all of its quantity, and
  is right for every day between its dates. A ratio gives the fewest whole new parts that do the work of
  an old part's whole line.
- **Days.** A proposal starts from all of the stored lists and committed changeovers, and no others. It
  moves no committed day, and chooses none in the past. A part with a `switch_on` is proposed and committed
  for just that day. That day's check refuses just a group that names two, or a staged one whose day has passed.
- **Quantities.** Receiving `to_buy` on `needed_by` leaves no build short of that part, and one fewer would.
  `late` is how many the builds before today plus the lead time lack. `cancel` leaves just the earliest
  orders that are needed to cover what's used.
- **Commits.** A commit needs the current proposal's fingerprint, and `accept_late` if that shows a late
  purchase. It saves that proposal's days, and touches no other change. A reopening picks just the
  changeovers of today and later.
- **Feeding.** A substitution *feeds* a group of two or more if its new part is, or later becomes, one of the
  group's old parts. If no group switches before its feeders, every such part arrives in time to switch with
  the group. A proposal's check refuses just the days that newly break that order. A reopening's check
  protects just the groups of other changes that were committed later and have yet to switch.
- **Writes that overlap.** No write is saved on an audit from another day, or from before a list, the plan
  or a changeover last changed. Staging and discarding leave committed groups and other changes alone. They
  outdate no audit but that of their own change, and a discard fails once every group is committed.

### Checked by the store on every write
- Past days keep their lists and changeovers, apart from an assembly's first list.
- Only the right role writes a list or a plan, commits or reopens.
- A part with a `switch_on` is committed for no other day.

### Only tested
- **How the steps are joined.** It's mostly tests that show that a request reaches each proved step and
  check with the right data, and that the proved answer is the one that's sent or saved.
- **Uploads and lists.** An upload for a later day changes no existing assembly before then, at any depth.
  A version's dates are as wide as they can be.
- **The rest of a proposal.** All that it shows is compared with the slow model. That covers `used`,
  `leftover`, `runs_short_on`, `assemblies` and `order_by`, that every part to buy is listed, that `needed_by`
  is no earlier than it has to be, and that following `cancel` leaves no build short.
- **Refusals.** The audit refuses no more than it has to. There's a proposal whenever some days are safe,
  unless its days make a loop or split a group. Refusals come in the right order, and name the right part and day.
- **Commits.** Another day or `switch_on` gives another fingerprint. A commit is saved whole or not at all,
  through crashes, disk faults and other people's writes. A reopening touches no other change.
- **Writes that overlap.** Discards hold up no other write. One whose audit runs past midnight is audited again.
- **Access and limits.** Tests try every route as a stranger and as a viewer, and go past the quotas. The
  scripts in test/ take the largest data through the built server.
