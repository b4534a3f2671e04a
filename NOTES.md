# Notes

## Open questions about the spec
None.

## Rules that must always hold
1. A sequence comes back exactly as I stored it or last corrected it, including unknown letters and lowercase stretches. That holds once the bank is saved and loaded, too.
2. A region is exactly that part of the whole sequence.
3. Neither growing the reference nor correcting another sequence ever changes how a sequence decodes.
4. A stretch is added to the reference only after all of it has appeared in the number of different sequences that I chose. Repeats inside one sequence count once. A corrected sequence counts once, and only by its new letters.
5. A saved bank that's damaged is refused.
6. A place's letters are exactly that region of the sequence, turned if it's on the other strand. Making its differences in the part of the reference that it covers gives those letters, apart from case.
7. A sequence's places for a region never change when sequences are added, another is corrected, the reference grows, or the bank is saved and loaded.
8. Outside the limits that README.md gives, the differences are exactly the changes that were made, on either strand.
9. No answer lists the same place twice.

## Other rules
### Storing
- A bank that an earlier version saved has to load, and can then be corrected and asked for places like any other.
- Any 27 bases of the reference are found, on either strand, though the suffix array lists only every twelfth ending. A shorter match may be spelled out and not copied, and so may a longer one whose letters also run into a gap elsewhere in the reference.
- Which copies are chosen isn't promised, so coded sizes and the ends of added stretches can differ a little between versions, or if the bank was loaded in between. They don't differ between machines.
- A copy from the other strand doesn't complement an ambiguous letter such as R. That's stored exactly, as a small change.

### Growing
- Each call of `add` is a different sequence, even if it has the same letters as another, as twins are two people. A sample that's added twice counts twice.
- A stretch is "missing" only where it couldn't be copied. One that differs from the reference by scattered small changes is coded as those changes, and is never added.
- An unknown letter ends a stretch, and a stretch is added in uppercase.
- If carriers differ inside a stretch, the parts that enough of them share are added as separate stretches. What's left between two of those isn't added if it's under `min_size`, however many sequences have it. So when carriers have changes of their own, a high `min_sequences` adds less: 99% of a long stretch at 3, and about 75% at 100 or more, with one change in 1,000 letters.
- A short recurring stretch can be missed for good, if 16 or more new stretches that are nearly the same come between its carriers, as barcodes with common flanks do.
- If a new stretch repeats a part of itself, one `add` may append that part more than once.
- The sequence that completes the count still spells the stretch out. Only later ones copy it, and an earlier one is coded again only if it's corrected.

### Places
- On the other strand, a place's letters are reversed and complemented (A-T, C-G, R-Y, K-M, B-V, D-H), in their own case. Other bytes are only reversed.
- A place runs on through a deletion of any size. It makes no difference to an insertion whether its letters are new, from an added stretch or from elsewhere in the reference.
- If a second copy of more than 100 letters is right beside the first, one place ends with the first copy and the next starts with the second, and it isn't also an insertion. A second copy of up to 100 letters has no place of its own, and beside the first it's an insertion.
- Other letters that replace as many of the reference's are paired with them one for one. So a region may begin or end among them, or be a single substituted letter. That holds however many nearby parts came from one other copy.
- Among paired letters, each run of unequal ones is one difference. Case makes no difference.
- An insertion or deletion that could be at several positions is at the lowest in the reference, whatever the sequence's strand and whatever region is asked for.
- An insertion exactly at either end of the region is outside it. A deletion that crosses an end, or only reaches it, shortens the part that's covered, and isn't a difference.
- An empty region has no places.

### Speed
- One correction among 2,000 generated sequences of 5 million letters takes under a second.
- Correcting all of up to 2,000 samples that each have letters of their own takes at most ten times as long as adding them.
- Asking 2,000 sequences of 5 million letters for one gene each takes under a second, also if they have millions of N.
