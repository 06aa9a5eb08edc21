# Notes

## Open questions
SPEC.md is a short brief, so these were decided here. The owner may want them otherwise.

- **What does the allowance cover?** Only shortcuts. Every sealed patch and a full copy of the latest
  edition are always kept, so that any ship can catch up even with an allowance of 0.
- **What does "save most" mean?** The fewest bytes for the whole fleet to reach the latest edition,
  with each ship counted once, at the edition that it last reported.
- **How do bytes reach a ship?** The brief names no link, so a ship reads the office's folder, a
  limited number of bytes at a time if it likes.

## Rules that must always hold
1. A shortcut gives me exactly the rows that its patches would have given me in order, and I don't
   download a change that was later undone.
2. My ship never applies a patch to the wrong edition.
3. No other way through the kept patches and full copies takes fewer bytes than my plan.
4. The shortcuts never take more than the allowance, and they're the ones that save the fleet most.
5. An edition that has been sealed never changes, and is never lost.
6. If the link or the power fails, my ship still holds one whole edition, and carries on from where
   it stopped.
