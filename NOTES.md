# Notes

## Open questions
- **May a flag be revised after it's been signed off?** The spec says that the record of a sign-off never changes, and also that flags get revised. Here the flag may be revised, since otherwise a fault that's found after the handover could never keep its blocks out of a list. The sign-off stays as it was, with the flags that it signed, and the revised flag is unsigned until someone signs it.
- **Does a flag count before it's signed off?** Here it does, since the spec says "exactly when every required subsystem marked it good".

## Rules that must always hold
1. A block is in my list exactly when every subsystem that I asked for has marked it good. A block that's bad or unmarked for one of them is never in it.
2. The intervals of a run are sorted and disjoint, and no two touch.
3. The luminosity that I'm given is exactly the sum over the blocks in my list.
4. A revision of a run is saved whole or not at all, and never loses another that's made at the same time.
5. Only a subsystem's crew changes its flags or signs them off.
6. A sign-off says who signed, covers just the flags that they saw, and never changes afterward.
