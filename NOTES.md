# Notes

## Open questions about the spec
- **What if none of the three answers is true?** A nurse then gets a fourth, `no`, with the reason
  and the time that the grid is due back.
- **May a room go over its share while other rooms leave theirs unused?** Here it may not, however
  important its equipment is. The technician can change the shares at any time.
- **What if the battery can't carry even the essential loads?** Every permission is withdrawn, and
  the status says when the battery will reach its floor. The service doesn't choose between
  essential loads, so list as essential only what matters as much as the refrigerator.

## Rules that must always hold
1. Nothing is allowed to run unless the projected battery still carries the essential loads, such
   as the vaccine refrigerator, through the planned outage.
2. The essential loads and everything that's allowed never add up to more than the system's wattage
   limit, in any minute.
3. When the battery falls short, no equipment loses its permission while less important equipment
   keeps one, and withdrawing stops as soon as the rest is safe.
4. No request takes a room over its share of the spare energy.
5. Advice can be trusted: at the later start time, or with the listed things switched off, the
   request is allowed. Nobody is told to switch off something as important as what they asked for.
6. Only a technician changes the equipment, the system or the shares, or cuts an outage short. A
   nurse can't report a battery level.
7. A permission or a withdrawal that was reported is still there after the server loses power.
