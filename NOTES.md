# Notes

## Open questions
- **Is a lost drone's stretch "unassigned"?** Nobody can know of a loss at once, so it stays assigned
  to the lost drone until a neighbor gives up on it. A section that no survivor can reach stays so
  for good.
- **Does the fence close in a ring?** It's taken to be a line with two ends, with every charger on it.
- **Does waiting use charge?** No: a drone lands to wait, and its radio's draw is ignored.

## Rules that must always hold
1. Every section is some drone's job, however a boundary exchange is interrupted. Overlap is allowed.
2. No drone sets off on a leg without the charge to reach a charger afterward.
3. A section counts as inspected only when one drone has flown its whole length.
4. Drones learn from each other only while they're within radio range.
5. When a drone never comes back, the survivors take over all of its stretch that they can reach.
6. The report never makes a section look better checked than it was, and lists all damage, found or
   not.
