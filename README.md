# Clinic Battery Rations

When the grid fails at a clinic, staff have to decide whether the battery can spare a sterilizer
cycle and still keep the vaccines cold. This HTTP service works that out. It sets aside energy for
essential equipment, such as the vaccine refrigerator, and shares the rest among the rooms.

A technician describes the clinic, a monitor reports the battery's level, and nurses ask to run
things. Each request gets a yes, a later start, a list of things to switch off, or a no. A yes
permits one *run*, which is one piece of equipment for a set time. If the battery falls short, the
service *withdraws* runs, the least important first. It switches nothing itself, so staff have to
act on its answers. Read [Limits](#limits) before you rely on it.

## Trying it
Build and start the server. Each role has a list of `name:token` pairs, separated by commas. In a
real clinic, use random tokens of at least 16 characters, and restart the server to change them.

```sh
stet build
export TECHNICIAN_TOKENS=otieno:replace-this-technician-token
export NURSE_TOKENS=amina:replace-this-nurse-token
export MONITOR_TOKENS=meter:replace-this-monitor-token
tmp/main
```

It listens on 127.0.0.1:8080, and keeps its data in the folder `data`. Set `HOST`, `PORT` or `DATA`
to change those. This example starts with no data, and needs curl 7.82 or later and GNU `date`.

In another shell, describe a small clinic with no sun. These calls print nothing.

```sh
as() { curl -s -H "Authorization: Bearer [REDACTED]" -X "$2" "127.0.0.1:8080$3" ${4:+--json} ${4:+"$4"} | grep .; }

as technician PUT /system '{"capacity_wh": 5000, "floor_percent": 20, "max_watts": 2000,
  "solar_watts": [0,0,0,0,0,0,0,0,0,0,0,0,0,0,0,0,0,0,0,0,0,0,0,0]}'
as technician PUT /rooms/theatre '{"share": 3}'
as technician PUT /rooms/ward '{"share": 1}'
as technician PUT /equipment/fridge '{"room": "ward", "watts": 80, "essential": true}'
as technician PUT /equipment/sterilizer '{"room": "theatre", "watts": 1800, "priority": 1}'
as technician PUT /equipment/fan '{"room": "ward", "watts": 150, "priority": 5}'
```

The grid fails. A nurse plans for ten hours without it, and the monitor reports 90%. Each call
answers with the status, and the second is shown here. Your times and ids will differ, and each
reply comes on one line.

```sh
as nurse PUT /outage "{\"until\": \"$(date -u -d '+10 hours' +%FT%R:00Z)\"}"
as monitor POST /readings '{"percent": 90}'
```
```json
{"now":"2027-01-08T00:02:00+03:00","outage_until":"2027-01-08T10:02:00+03:00",
 "battery":{"reported_percent":90,"reported_at":"2027-01-08T00:02:00+03:00","estimated_wh":4500,
 "lowest_wh":3700,"below_floor_at":null,"lasts_until":"2027-01-09T19:48:00+03:00"},
 "essential_watts":80,"rooms":{"theatre":{"allowance_wh":2025,"used_wh":0,"booked_wh":0,
 "borrowed_wh":0,"lent_wh":0},"ward":{"allowance_wh":675,"used_wh":0,"booked_wh":0,"borrowed_wh":0,
 "lent_wh":0}},"permitted":[],"switch_off":[],"cancel":[]}
```

The nurse asks to run the fan for an hour, and gets a yes.

```sh
fan=$(as nurse POST /requests '{"equipment": "fan", "minutes": 60}'); echo "$fan"
```
```json
{"answer":"yes","run":{"id":"06648129257f50d8a21458d541f22ffd","equipment":"fan","room":"ward",
 "watts":150,"priority":5,"starts_at":"2027-01-08T00:02:00+03:00",
 "ends_at":"2027-01-08T01:03:00+03:00","asked_by":"amina","status":"running"}}
```

The sterilizer would now take the system over 2,000 W, so she's told to switch off the fan, or wait.

```sh
as nurse POST /requests '{"equipment": "sterilizer", "minutes": 40}'
```
```json
{"answer":"switch_off","reason":"over_wattage",
 "switch_off":[{"id":"06648129257f50d8a21458d541f22ffd","equipment":"fan","room":"ward","watts":150,
 "priority":5,"starts_at":"2027-01-08T00:02:00+03:00","ends_at":"2027-01-08T01:03:00+03:00",
 "asked_by":"amina","status":"running"}],"cancel":[],"start_at":"2027-01-08T01:15:00+03:00"}
```

She switches off the fan, stops its run by its `id`, and asks again.

```sh
id=$(echo "$fan" | sed 's/.*"id":"\([^"]*\)".*/\1/')
as nurse POST "/runs/$id/stop"
as nurse POST /requests '{"equipment": "sterilizer", "minutes": 40}'
```
```json
{"id":"06648129257f50d8a21458d541f22ffd","equipment":"fan","room":"ward","watts":150,"priority":5,
 "starts_at":"2027-01-08T00:02:00+03:00","ends_at":"2027-01-08T01:03:00+03:00","asked_by":"amina",
 "status":"stopped","ended_early_at":"2027-01-08T00:02:00+03:00","stopped_by":"amina"}
{"answer":"yes","run":{"id":"0664812925f868697c1ca42e894fe091","equipment":"sterilizer",
 "room":"theatre","watts":1800,"priority":1,"starts_at":"2027-01-08T00:02:00+03:00",
 "ends_at":"2027-01-08T00:43:00+03:00","asked_by":"amina","status":"running"}}
```

At 50%, the battery can't carry both the sterilizer and the fridge. The sterilizer's run is
withdrawn, and the status lists it under `switch_off`.

```sh
as monitor POST /readings '{"percent": 50}'
```
```json
{"now":"2027-01-08T00:02:00+03:00","outage_until":"2027-01-08T10:02:00+03:00",
 "battery":{"reported_percent":50,"reported_at":"2027-01-08T00:02:00+03:00","estimated_wh":2500,
 "lowest_wh":1700,"below_floor_at":null,"lasts_until":"2027-01-08T18:48:00+03:00"},
 "essential_watts":80,"rooms":{"theatre":{"allowance_wh":525,"used_wh":0,"booked_wh":0,
 "borrowed_wh":0,"lent_wh":0},"ward":{"allowance_wh":175,"used_wh":0,"booked_wh":0,"borrowed_wh":0,
 "lent_wh":0}},"permitted":[],"switch_off":[{"id":"0664812925f868697c1ca42e894fe091",
 "equipment":"sterilizer","room":"theatre","watts":1800,"priority":1,
 "starts_at":"2027-01-08T00:02:00+03:00","ends_at":"2027-01-08T00:43:00+03:00","asked_by":"amina",
 "status":"withdrawn","ended_early_at":"2027-01-08T00:02:00+03:00"}],"cancel":[]}
```

## Routes
| Route | Who may call it | What it does |
|-|-|-|
| `PUT /system` | technician | Sets the battery's size, the *floor* that it's not planned to go below, the wattage limit, and a cautious solar estimate for each hour of the Kenyan day. |
| `PUT`, `DELETE /rooms/:name` | technician | Lists or removes a room. `share` is its weight in the spare energy. `keep_wh` is how much of its free energy it never lends, and is 0 if left out. |
| `PUT`, `DELETE /equipment/:name` | technician | Lists or removes equipment. It's either `essential` (always on), or has a `priority` from 1 (most important) to 100. Give `watts` as drawn from the battery, with the inverter's losses. |
| `PUT /outage` | nurse, technician | Declares an outage or moves its planned end, `until`. Only a technician may bring that forward. |
| `DELETE /outage` | technician | Says that the grid is back, which ends every permission. |
| `POST /readings` | monitor, technician | Reports the battery's level, as a whole `percent`, rounded down. |
| `POST /requests` | nurse, technician | Asks to run `equipment` for `minutes`, now or at `start_at`. With `"borrow": true`, it may use other rooms' energy. |
| `POST /runs/:id/stop` | nurse, technician | Says that a run is switched off, or won't be started. |
| `GET /status` | all three | Shows the projected battery, each room's share and loans, what's `permitted`, and what was withdrawn and is to `switch_off` or `cancel`. |
| `GET /setup` | all three | Shows what the technician listed. |
| `GET /runs/:id` | all three | Shows what became of a run. |
| `GET /healthz` | anyone | Says whether the server is up. |

Times are RFC 3339. To retry a write safely, send an `idempotency-key` header. A retried request
gets its first answer, even a refusal, except that a yes whose permission has since ended gets 409
`permission_ended`. Readings and changes to the outage always answer with the status as it is then.

The status's `battery` has two warnings. `below_floor_at` is when the battery goes below its floor
within the plan, which ends with the outage or the last permitted run. `lasts_until` is when it does
if the grid stays off, and is null if that's over 7 days away. Neither counts the energy of
withdrawn equipment that's left on.

## Answers
| `answer` | What to do |
|-|-|
| `yes` (201) | Go ahead. `run` has the permission's `id` and its times. |
| `switch_off` | Stop the runs under `switch_off` and `cancel`, and ask again. If waiting would also do, `start_at` says until when. |
| `later` | Ask again with the `start_at` that you're given. Nothing is held until you do. |
| `no` | As things stand, neither switching off nor a later quarter hour before `grid_due_at` would help. A higher reading may change that. |

Every answer but a yes has a `reason`, which is `battery_too_low`, `over_wattage`,
`over_room_share`, `already_permitted` or `too_many_runs`.

**There are two lists of runs to stop.** The status and a `switch_off` answer always have both, and
either may be empty. A run under `cancel` is for equipment that's on now under another permission,
so stop that run by its `id` and **leave the equipment on.** The run moves to `switch_off` once
that's no longer so.

**To keep something running,** ask for the extra minutes before its permission ends, and then ask
again with the `start_at` that you're given, which books a second run from the first one's
`ends_at`. If something's in the way then, the reply has that time as `answered_for`, and its
answer, reason and advice are all about that start. Follow the advice and ask again with
`answered_for` as your `start_at`, or take a break until the later `start_at`.

**A room can borrow.** A request is measured against its room's *free energy*, which is its
allowance, plus what it has borrowed, less what it has lent, used and booked. With `"borrow": true`,
a run takes that first, and borrows the rest from rooms whose equipment is all less important. A
refusal that `borrow` would turn into a yes has `could_borrow`, the loans that it would take, as in
`[{"room": "ward", "wh": 294}]`. A run lists its loans in the same way as `borrowed`, less what it
gave back by ending early. Each room in the status has `borrowed_wh` and `lent_wh`, for this outage.

## Limits
### Size and installation
- **One server serves one clinic,** with up to 100 rooms, 500 pieces of equipment and 200
  permissions at once. Remove what's no longer used, and stop runs that aren't needed.
- **A request can be for up to 24 hours, and an outage can be planned up to 7 days ahead.** Ask for
  more time, or extend the outage, as it goes on.
- **Figures go up to 1,000,000 W and 10,000,000 Wh, and a share goes from 0 to 1,000.** Names have
  up to 40 lower-case letters, digits and hyphens. Anything else gets 400, or 404 in a path, so
  correct it and send it again.
- **The server speaks plain HTTP.** Put a proxy with TLS in front of it before others can reach it.

### Equipment
- **Nobody is alerted to a withdrawal.** Have a screen or a phone watch `GET /status`.
- **Equipment that's on without a permission may be on no list, and then isn't counted.** That
  happens when a run's time is up, even a withdrawn run's, when essential equipment is given a
  priority, and when the grid fails again after an outage was ended. A yes could then overload the
  system. Switch things off on time, and check what's on after either of those changes.
- **Correcting a withdrawn run's watts takes back no yes that was already given.** Switch that
  equipment off, and stop its run, before you correct it.

### Outages and answers
- **The plan keeps no margin for a grid that's late.** All the energy above the floor may be gone by
  the planned end. Plan each outage longer than you expect, and watch `lasts_until`.
- **A nurse can't undo an end that she set too late,** though it can withdraw every run. Check the
  date first. After a slip, a technician has to bring the end forward, and then staff ask again.
- **Extending an outage can raise a room's allowance,** since that counts all the sun until the new
  end. The room can then spend tonight's battery, and leave more important equipment short. Extend
  an outage only as far as it may really last, and follow the advice to switch things off.
- **If nobody ends an outage, the next one inherits each room's use.** A technician should call
  `DELETE /outage` whenever the grid is back.
- **A `no` can hide a start between quarter hours,** or one that takes both waiting and switching
  off. If it matters, ask again with the `ends_at` of the run that's in the way as your `start_at`.

### Readings
- **Rounding alone can withdraw a whole run, even oxygen's.** Readings are rounded down, so any plan
  that comes within 1% of the floor is open to this. Ask again at once for fewer minutes. Book a
  long need as several runs, since the last of them goes first.
- **After 30 minutes without a reading, requests are refused, even for more time.** Permissions
  stand and bookings still start, on an estimate that may be hours old. Only a technician can report
  a level by hand, with `POST /readings`, so have one within reach at night.
- **With an old reading and nothing permitted, the status shows no `battery`,** and so no warnings.
  If the last permission ends early, the old estimate is still shown for the rest of that minute.
  Check `reported_at` before you trust an estimate.

### The clock
- **The server trusts its clock,** which decides when the sun is counted on and how old a reading
  is. Keep it right.
- **Setting the clock back, even by two minutes, can withdraw every run,** and nothing says that the
  clock was the cause. Correct it between outages if you can. Otherwise report a new reading, stop
  the listed runs and ask again.
- **After the clock is set back, a booking can hide equipment that's on.** Booking equipment from
  its withdrawn run's own start takes that run off the lists, though it may be on now. Deal with the
  listed runs first.
- **A clock that jumps ahead ends runs without a warning.** They stay `finished` when it's put
  right, and are on no list. Check what's really on before you ask for more.

### Memory and disk
- **Past permissions are kept for good, so the data only grows.** Once memory or the disk is full,
  new requests get 507, or 503 if memory is very short. `/healthz` may still say `ok`. Watch both,
  and add more before they fill.
- **The server needs at least 48 MB of memory, and more if its lists are long.** With 48 MB full and
  1,400 runs on the lists, a reading of 0% got 507 and withdrew nothing, and the status got 500.
  With 800 runs, both worked, though in other trials the status got 500 even then. So did a status
  that listed 10,000 loans. Stop listed runs promptly, and give a large clinic more memory.
- **With memory full, a lower reading can be refused.** One that has an `idempotency-key` and
  withdraws nothing gets 507, so the status goes on from the older reading. Send readings without a
  key.
- **With the disk full, the status may not warn that the refrigerator is in danger.** Any reading
  that withdraws nothing then gets 507. Treat that as an alarm: read the battery itself, and free
  some space.
- **With the disk full, stops can use up the small reserve that a withdrawal needs.** In one trial,
  50 stops were saved, and then a low reading got 507 and left 150 runs permitted. Send the reading
  before the stops. If it's refused, switch equipment off by hand.

## What's proved
[NOTES.md](NOTES.md) has the exact rules, and the numbers below are from there. `stet prove` checks
the proofs, which hold for every input. They leave out calls that crash, and trust the store to give
back what was put in it.

These hold for every route, even one that's added later.
- **The permitted runs are safe (1, 2).** With the essential loads, they stay within the wattage
  limit, and the projected battery ends every minute of the plan at or above its floor. It can start
  just below the floor, if the sun lifts it there within the minute. With nothing permitted, the
  essential loads alone may still be too much for it. Withdrawn equipment is taken to be off.
- **Only the monitor or a technician can report a level or raise the estimate (6).**
- **A room's use never goes down during an outage, and the plan's time comes from the clock.**

These are proved of the code that decides.
- **A real battery does as well as the projected one (1, 11),** if it starts no lower, gets no less
  sun and gives no more power than planned. So `lasts_until` is never late for such a battery.
- **A request gets a yes exactly when the rules allow it (4, 10).** It takes no more than its room's
  free energy and its loans. When it's given, it fits the wattage limit even if the other equipment
  on both lists is still on.
- **Advice can be trusted, if nothing else changes (5).** The request would be allowed at the later
  start, or without the runs to stop, or with the loans in `could_borrow`. Nobody is told to stop a
  permitted run that's as important as theirs.
- **More time is offered without a break whenever that would be allowed (14).** If it wouldn't, the
  answer is about the permission's end, unless the grid is due back by then. Asking changes no other
  permission.
- **The least important runs are withdrawn first, and that stops once the rest are safe (3).** A
  clock that's two minutes or more behind the last saved change withdraws them all.
- **Equipment that's permitted to be on never has a withdrawn run under `switch_off` (15).** That
  run is under `cancel`.
- **Borrowing makes no energy (12, 13).** A room lends only what it can spare, only to more
  important equipment, and only when a request says `borrow`.

## What's checked on every save
These aren't proved, but the server refuses to save a change that would break one. src/rules.stet
has the whole list.
- Only a technician changes the setup or shortens an outage (6).
- Runs are only permitted in an outage, and one that ended early never comes back.
- Whichever route adds a permission, it keeps to the rules on shares, loans and withdrawn equipment.
- Essential equipment is on neither list (9).
- A run that was listed when the clock went back counts as begun for as long as it's listed.

## What's only tested
`stet test --thorough --scripts` runs the tests. Most are in src/scenes/, and run the real server on
a simulated disk, network and clock. Some compare it with a separate, simple model of a clinic.
- The routes pass on what they're sent, and their replies and the status show what was decided.
- Following the advice, and then asking again, gets a yes.
- Each route is open only to its roles, and a retry never gets a yes that has ended.
- Refusals have the right `reason`, and each permitted run that staff are told to stop is really in
  the way.
- Rooms lend in the right order, and get back the right amounts when a run ends early.
- Runs of equal priority are withdrawn in the right order, and leave the lists at the right time.
- The estimate is never above a simulated battery whose runs stop on the minute.
- A call that finds the clock behind saves the withdrawals, even if it's then refused.
- Racing requests can't both take the same energy, and what was reported survives crashes, power
  cuts and disk faults (7).
- A few runs can be withdrawn and stopped when memory is full (8). A full disk was only tried by
  hand, and so was full memory with loans, long lists or a clock that's set back.
- The largest clinic gets its answers, also with 1,400 withdrawn runs. Its slowest request took
  about 0.3 s.
