# Notes

## Open questions about the spec
- **What if someone removes a name that was never added?** The filter keeps no names, so it can't
  tell such a name from a registered one with the same fingerprint, and removing it would hide that
  one. We read "removing one name" as removing a registered name, once for each time it was added.
  A removal that names anything certainly absent is refused as a whole.
- **How few fingerprint bits are too few?** The spec gives no number. We count the bits left in a
  slot, which set the error rate of a full filter. The operator chooses the minimum when creating
  the filter, and it's 8 by default.
- **What does the filter count?** We take it to be how often each name has been added and not yet
  removed. Names that share a fingerprint share a count, so a count may be too high, but never too
  low.

## Rules that must always hold
1. A registered name is never reported absent, even during a doubling or after a kill.
2. Removing one name never hides another with the same fingerprint.
3. Growth is refused when too few fingerprint bits would remain.
4. An add or a removal happens whole or not at all, and once it's reported done, it survives a kill
   or a power cut.
5. I can check, add and remove names while the filter doubles, and an interrupted doubling goes on
   from where it stopped.
6. A damaged file gives me an error, and never a wrong "absent".
7. The error rate that's reported is the one I get.
