# Notes

## Rules that must always hold
1. Nothing is allowed to run unless the projected battery still carries the essential loads, such
   as the vaccine refrigerator, through the planned outage.
2. The essential loads and everything that's allowed never add up to more than the system's wattage
   limit, in any minute.
3. When the battery falls short, no equipment loses its permission while less important equipment
   keeps one, and withdrawing stops as soon as the rest is safe.
4. No request takes more than its room's free energy and what's lent to it.
5. Advice can be trusted: if nothing else has changed, a request for the later start time, or with
   the runs on both lists stopped, is allowed. Nobody is told to switch off permitted equipment as
   important as what they asked for. With `borrow`, a request that was told `could_borrow` gets a
   yes, and just those loans.
6. Only a technician changes the equipment, the system, the shares or what a room keeps, or cuts an
   outage short. A nurse can't report a battery level, or raise the estimate in any other way.
7. A permission, a loan or a withdrawal that was reported is still there after the server loses
   power.
8. A change that withdraws or stops a run, or finds the clock behind, is still saved when memory or
   the disk is full, for as long as the store's reserve lasts. Other changes may then get 507.
   README.md's limits say when that hasn't been enough.
9. Essential equipment is never listed to be switched off.
10. No yes takes the system over its wattage limit, even if all other equipment that's still to be
    switched off or cancelled is on, also after the clock is set back or watts are corrected.
11. `lasts_until` is never later than the minute at which the projected battery first goes below its
    floor.
12. Borrowing makes no energy: all that's borrowed equals all that's lent, and no loan takes what
    its lender has used, booked or asked to keep.
13. No room lends to equipment unless that's more important than all its own. Essential equipment
    doesn't count.
14. Asking for more time never changes the permission that the equipment already has.
15. The status never lists equipment under `switch_off` while it's permitted to be on.

## Other rules
README.md gives the rest, including the limits.

### Requests
- Time goes in whole minutes. A permission lasts one minute more than was asked for, so that it can
  start partway through the first. A run that's stopped isn't charged for its last part of a minute,
  so many short runs can leave the estimate high until the next reading.
- A `start_at` that has passed means now. A run has to start before the outage's planned end. If it
  ends after that, the battery has to carry it and the essential loads until it does.
- Requests get 409 when no outage is declared, the outage is past its planned end, nothing is listed
  as essential, the equipment is itself essential, or there's no recent reading.
- The battery is judged at the end of each minute. If it would be below its floor at the end of the
  present one, the answer is `no`, even for a start after the sun would have filled it. If it's
  below now but the sun lifts it to its floor by then, a request can get a yes.
- A request that overlaps its equipment's own permission, running or booked, is for more time. It's
  tried at the first end of that equipment's permissions, after the start asked for, from which the
  run and its extra minute would overlap none of them. If it would be allowed then, it gets `later`,
  for `already_permitted`, and that start gives an ordinary run with its own id and loans. If not,
  it gets the whole answer for that start, and only such a reply has `answered_for`. If the grid is
  due back by that end, it's just refused as `already_permitted`.
- Any other later start is the first quarter hour that would be allowed.
- A `switch_off` answer has all the listed withdrawn runs of other equipment that count in the time
  asked for, whatever their priority. On each of its lists they come first, in the status's order.
  Then come the less important permitted runs that are in the way once those are off. If only
  withdrawn runs are in the way, the answer is `switch_off`, for `over_wattage`. Any other refusal
  has the reason that it would have without them.
- Any nurse may ask for or stop any room's equipment. The energy counts against the equipment's
  room. Stopping a run leaves its equipment's other permissions, and stopping one that has finished
  changes nothing.
- The status lists permitted runs by priority, and then by start.

### The battery
- A reading counts as of when it arrives, and needs the system to be listed. From then on the
  battery is taken to carry the essential loads, even before an outage is declared.
- Lowering the battery's capacity scales the estimate down. Raising it adds nothing until a reading.
- `lasts_until` goes from the present estimate, with the essential loads, the permitted runs and the
  estimated sun. It's now if the battery is already below its floor, and its 7 days include their
  last minute. It's given with or without an outage.
- The service doesn't choose between essential loads. If the battery can't carry them all, every
  permission is withdrawn, and the status says when it will reach its floor.

### Withdrawn runs
- Any change that makes the plan unsafe withdraws as a low reading does. Among equal priorities, the
  run that starts last goes first, and then the one that was asked for last. Shares and loans play
  no part in that.
- A withdrawn permission never comes back. It's listed in the status until someone stops it, its
  time is up, the equipment is made essential or is permitted again for the run's next minute, or
  the grid is back. So a booking for later in that time clears it only when it starts.
- A permitted booking in an answer goes under `cancel` just as a withdrawn run does, even if the run
  that's on is itself listed.
- While it's on either list, a withdrawn run counts against the wattage limit in requests for other
  equipment, from its start to its end. It counts at the higher of its own watts and those now
  listed for its equipment, or at its own if that's been removed. If it was listed when the clock
  went back, even as a booking, it counts from the clock's new time, and still does once the clock
  is put right. It always shows its own watts and times, and leaves the lists by those times.
- That count covers only the minutes of the new run, or of the later start that's offered. A piece
  of equipment counts once in a minute, at the highest watts of its permitted and withdrawn runs
  then. One that's now essential counts only as that.
- Withdrawn runs cost no energy, in the estimate or in a room's use, and never cause another
  withdrawal. If one was left on, the next reading shows it.

### Shares and loans
- The spare energy is the charge above the floor, plus the estimated sun, less the essential loads,
  until the planned end, plus what the rooms have used.
- An allowance isn't a promise. It counts sun that a full battery would lose, and another room's
  run, such as one that ends after the outage, can leave the battery unable to give it. The same
  goes for `keep_wh`, which only limits lending.
- A room's free energy is never under 0, so a run never borrows to make up for what its room has
  overspent. If the lenders can't cover all that it lacks, nothing is lent, and the reason is
  `over_room_share`.
- Lenders are drained one at a time, each down to its `keep_wh`: first rooms with no equipment that
  has a priority, then the room whose most important equipment is least important, and so on. Ties
  go by name.
- When a run is stopped, withdrawn or ended by the grid's return, the energy that it won't now take
  goes back to its lenders, the last one first, up to what each lent it. If the clock was set back,
  that's the energy that it hadn't taken by the last saved change. Otherwise a loan stands until the
  technician ends the outage, whatever happens to readings, shares, priorities or `keep_wh`.
- With `borrow`, advice is worked out with borrowing allowed, so a list may name a less important
  run in another room. With or without it, a list allows for what stopping its runs would give back.
- Loans are counted in watt-minutes, and each figure is rounded up only when it's shown. So the
  figures that are shown may not add up exactly.

### The setup
- Equipment with a permission can't be changed or removed. Nor can a room be removed while it has
  equipment, or a loan standing either way. A setup whose essential loads alone are over the wattage
  limit is refused.

### The clock
- If the server's clock is found more than about a minute behind the last saved change, every
  permission is withdrawn, and a new reading is needed. A call that finds this saves it before it
  answers, even if it's then refused, and gets the store's error if it can't. `GET /setup` doesn't
  look at the clock, nor does a call that's refused for its token, its role or its form.
- A step back that stays after the last saved change isn't noticed. Runs that were listed at a step
  back under an earlier release, which didn't mark them, count from their own starts.
- The clock never moves an outage's planned end. While that's over 7 days ahead, readings get 409
  `clock_behind`, until the clock is put right or a technician plans the outage again.
