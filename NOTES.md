# Notes

## Rules that must always hold
1. Nothing is allowed to run unless the projected battery still carries the essential loads, such
   as the vaccine refrigerator, through the planned outage.
2. The essential loads and everything that's allowed never add up to more than the system's wattage
   limit, in any minute.
3. When the battery falls short, no equipment loses its permission while less important equipment
   keeps one, and withdrawing stops as soon as the rest is safe.
4. No request takes more than its room's free energy and what's lent to it.
5. Advice can be trusted: if nothing else has changed, a request for the later start time, or with
   the runs on both lists stopped, is allowed. Nobody is told to switch off permitted equipment as
   important as what they asked for. With `borrow`, a request that was told `could_borrow` gets a
   yes, and just those loans.
6. Only a technician changes the equipment, the system, the shares or what a room keeps, or cuts an
   outage short. A nurse can't report a battery level, or raise the estimate in any other way.
7. A permission, a loan or a withdrawal that was reported is still there after the server loses
   power.
8. A change that withdraws or stops a run, or finds the clock behind, is still saved when memory or
   the disk is full, for as long as the store's reserve lasts. Other changes may then get 507.
9. Essential equipment is never listed to be switched off.
10. No yes takes the system over its wattage limit, even if all other equipment that's still to be
    switched off or cancelled is on, also after the clock is set back or watts are corrected.
11. `lasts_until` is never later than the minute at which the projected battery first goes below its
    floor.
12. Borrowing makes no energy: all that's borrowed equals all that's lent, and no loan takes what
    its lender has used, booked or asked to keep.
13. No room lends to equipment unless that's more important than all its own. Essential equipment
    doesn't count.
14. Asking for more time never changes the permission that the equipment already has.
15. The status never lists equipment under `switch_off` while it's permitted to be on.

## Other rules
- Time goes in whole minutes. A permission lasts one minute more than was asked for, so that it can
  start partway through the first. A run that's stopped isn't charged for its last part of a minute,
  so many short runs can leave the estimate high until the next reading.
- A `start_at` that has passed means now. A run has to start before the outage's planned end. If it
  ends after that, the battery has to carry it and the essential loads until it does.
- Requests get 409 when no outage is declared, the outage is past its planned end, nothing is listed
  as essential, the equipment is itself essential, or the last reading is over 30 minutes old.
- A request that overlaps its equipment's own permission, running or booked, is refused as
  `already_permitted`. It gets `later`, at the first end of that equipment's permissions, after the
  start asked for, from which the run and its extra minute would overlap none of them. Asking with
  that `start_at` gives an ordinary run, with its own id and loans.
- If the run would be refused from that end, the request gets instead the whole answer that it would
  get with that `start_at`, and `answered_for` is that end. Its advice, under rule 5, is about that
  start. No other reply has `answered_for`.
- If the grid is due back by that end, it isn't offered, and the reason stays `already_permitted`.
  Then, as for every other reason, a later start is the first quarter hour that would be allowed.
- When neither waiting nor switching things off would help, the answer is `no`. So it is if the
  battery would be below its floor at the end of the present minute, even for a start after the sun
  would have filled it. One that's below now, but that the sun lifts to its floor by then, can give
  a yes.
- The plan has no margin beyond the floor and the planned end. All the energy above the floor may be
  gone by then.
- `lasts_until` is the first minute at which the projected battery is below its floor if the grid
  stays off: from the present estimate, with the essential loads, the permitted runs and the
  estimated sun. It's now if the battery is already below, and null if that doesn't come within 7
  days, that last minute included. It's given with or without an outage, and changes no answer.
- The service doesn't choose between essential loads. If the battery can't carry them all, every
  permission is withdrawn, and the status says when it will reach its floor.
- A reading counts as of when it arrives, and needs the system to be listed. From then on the
  battery is taken to carry the essential loads, even before an outage is declared.
- If the monitor goes silent, permissions stand on the estimate, and bookings still start, since its
  failure shouldn't stop planned care. Once the last reading is over 30 minutes old and nothing is
  permitted, the status shows no battery. `lasts_until` goes with it, since an old estimate could
  falsely reassure. If the last permission ends early, the estimate stays for the rest of that
  minute.
- Any change that makes the plan unsafe withdraws as a low reading does. Among equal priorities, the
  run that starts last goes first, and then the one that was asked for last.
- A withdrawn permission never comes back by itself. It's listed in the status until someone stops
  it, its time is up, the equipment is made essential or is permitted again for the run's next
  minute, or the grid is back. So a booking for later in that time clears it only when it starts.
  Nobody is alerted, so a screen or a phone has to watch `GET /status`.
- A listed run is under `cancel` while its equipment is running under another permission, and under
  `switch_off` otherwise. In an answer, that goes for a permitted booking too, even if the run
  that's on is itself listed. Which list a run is on changes nothing else.
- While a withdrawn run is on either list, a request for other equipment counts it against the
  wattage limit, from that run's start to its end. Only the minutes of the new run matter, or of the
  later start that's offered. A piece of equipment counts once in a minute, at the highest watts of
  its runs then, whether they're permitted or withdrawn. One that's now essential counts only as
  that.
- A withdrawn run counts at the higher of its own watts and those now listed for its equipment, or
  at its own if that's been removed. It still shows its own.
- A request that only withdrawn runs refuse gets `switch_off`, with the reason `over_wattage`. Any
  other refusal has the reason that it would have without them.
- A `switch_off` answer has all the listed withdrawn runs of other equipment that count in the time
  asked for, whatever their priority. On each of its lists they come first, in the status's order.
  Then come the less important permitted runs that are in the way once those are off. Stopping a
  withdrawn run leaves any permission that its equipment has for another time.
- Withdrawn runs cost no energy, in the estimate or in a room's use, and never cause another
  withdrawal. If one was left on, the next reading shows it.
- The spare energy is the charge above the floor, plus the estimated sun, less the essential loads,
  until the planned end, plus what the rooms have used. It counts sun that a full battery would
  lose, so an allowance isn't a promise. Shares and loans only limit new requests, and never change
  which runs are withdrawn.
- A share isn't kept for its room: another room's run, such as one that ends after the outage, can
  leave the battery unable to give it. The same goes for `keep_wh`, which only limits lending.
- A room's free energy is its allowance, plus what it has borrowed, less what it has lent, used and
  booked, and never under 0. Every request is measured against that.
- With `borrow`, a run takes its room's free energy first, and borrows exactly the rest. So it never
  borrows to make up for what its room has overspent. If the lenders can't cover it all, nothing is
  lent, and the reason is `over_room_share`.
- A room lends at most its free energy less its `keep_wh`. Lenders are drained one at a time: first
  rooms with no equipment that has a priority, then the room whose most important equipment is least
  important, and so on. Ties go by name.
- When a run is stopped, withdrawn or ended by the grid's return, the energy that it won't now take
  goes back to its lenders, the last one first, up to what each lent it. If the clock was set back,
  that's the energy that it hadn't taken by the last saved change.
- Otherwise a loan stands until the technician ends the outage, whatever happens to readings,
  shares, priorities or `keep_wh`. A room with a loan standing, either way, can't be removed.
- With `borrow`, advice is worked out with borrowing allowed, so a list may name a less important
  run in another room. With or without it, a list allows for what stopping its runs would give back.
- Loans are counted in watt-minutes, and each figure is rounded up only when it's shown. So the
  figures that are shown may not add up exactly.
- A room's use counts until the technician ends the outage. That also ends every permission.
- Any nurse may ask for or stop any room's equipment. The energy counts against the equipment's
  room.
- Equipment with a permission can't be changed or removed, nor can a room with equipment be removed.
  A setup whose essential loads alone are over the wattage limit is refused.
- Lowering the battery's capacity scales the estimate down. Raising it adds nothing until a reading.
- The server's clock is trusted. A wrong one can count on sun that won't come.
- If the server's clock is found more than about a minute behind the last saved change, every
  permission is withdrawn, and a new reading is needed. A call that finds this saves it before it
  answers, even if it's then refused, and gets the store's error if it can't. `GET /setup` doesn't
  look at the clock, nor does a call that's refused for its token, its role or its form. A step back
  that stays after the last saved change isn't noticed.
- Nobody can tell then which runs have begun. So every run that's then on either list, even a
  booking, counts from the clock's new time until its `ends_at`, for the wattage limit and for
  advice, and still does once the clock is put right. It shows its own times, and leaves the lists
  by them. A step back that an earlier release saved isn't known, so those runs count from their
  starts.
- The clock never moves an outage's planned end. While that's over 7 days ahead, readings get 409
  `clock_behind`, until the clock is put right or a technician plans the outage again.
- The limits are 100 rooms, 500 pieces of equipment, 200 permissions at once, 24 hours for a run, 7
  days ahead for an outage's end, 1,000,000 W and 10,000,000 Wh. Past permissions are kept for good.
