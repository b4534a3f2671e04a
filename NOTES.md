# Notes

## Open questions about the spec
None.

## Rules that must always hold
1. A sequence comes back exactly as I stored it or last corrected it, including unknown letters and lowercase stretches.
2. A region is exactly that part of the whole sequence.
3. Growing the reference never changes how an earlier sequence decodes.
4. A stretch is added to the reference only after all of it has appeared in the number of different sequences that I chose. Repeats inside one sequence count once. A corrected sequence counts once, and only by its new letters.
5. A bank that I save and load gives the same sequences, and a damaged one is refused.
6. A place's letters are exactly that region of the sequence, turned if it's on the other strand. Making its differences in the part of the reference that it covers gives those letters, apart from case.
7. A sequence's places for a region never change when sequences are added, the reference grows, or the bank is saved and loaded.
8. After a correction, the id gives exactly the new letters, also once the bank is saved and loaded.
9. A correction never changes another sequence's letters or places.
10. Outside the limits that README.md gives, the differences are exactly the changes that were made, on either strand.
11. No answer lists the same place twice.

## Other rules
### Storing and growing
- Each call of `add` is a different sequence, even if it has the same letters as another, as twins are two people. A sample that's added twice counts twice.
- A stretch has "appeared" in a sequence that has it on the other strand, or in lowercase.
- The suffix array is sparse, and lists every twelfth ending, on both strands. That finds any 27 bases of the reference.
- A gap between two added stretches isn't added if it's under `min_size`, however many sequences have it. So when carriers have changes of their own, a high `min_sequences` adds less: 99% of a long stretch at 3, and about 75% at 100 or more, with one change in 1,000 letters.
- A short recurring stretch can be missed for good, if 16 or more new stretches that are nearly the same come between its carriers, as barcodes with common flanks do.
- `from_bytes` doesn't limit the reference by default, so 30 forged bytes can use up the machine's memory unless the caller passes `max_reference_size`.
- Only A, C, G and T are added to the reference, in uppercase. An unknown letter ends a stretch.
- A stretch is "missing" only where it couldn't be copied. One that differs from the reference by scattered small changes is coded as those changes, and is never added.
- If carriers differ inside a stretch, the parts that enough of them share are added as separate stretches.
- If a new stretch repeats a part of itself, one `add` may append that part more than once.
- The sequence that completes the count still spells the stretch out. Only later ones copy it, and an earlier one is coded again only if it's corrected.
- `min_size` can't be under 32, since the parser might not find a much shorter stretch.
- A match of under 27 bases may be spelled out and not copied, and so may a longer one whose letters also run into a gap elsewhere in the reference. Which copies are chosen isn't promised, so coded sizes and the ends of added stretches can differ a little between versions, or if the bank was loaded in between. They don't differ between machines.
- A copy from the other strand doesn't complement an ambiguous letter such as R. That's stored exactly, as a small change.
- A sequence can't be removed, and has no name but its id.
- A saved bank keeps its growth settings, and later versions have to load it.

### Correcting
- A correction puts any bytes, or none, in place of a sequence's letters. The sequence keeps its id, and the count and the next id stay as they were.
- From then on its letters, size, regions and places are those of the new letters.
- The new letters are coded against the reference as it is now, and count toward its growth in place of the old ones.
- A correction takes nothing out of the reference, even a stretch that no sequence has any more. Apart from such stretches, a saved bank keeps nothing of the old version.
- A bad id fails as in the other calls, and leaves the bank as it was.
- Banks that were saved by earlier versions can be corrected too.
- One correction among 2,000 generated sequences of 5 million letters takes under a second.
- Correcting all of up to 2,000 samples that each have letters of their own takes at most ten times as long as adding them.

### Places
- On the other strand, a place's letters are reversed and complemented (A-T, C-G, R-Y, K-M, B-V, D-H), in their own case. Other bytes are only reversed.
- A place runs on through substitutions, unknown letters, deletions of any size, and insertions of up to 10,000 letters, whether those are new, from an added stretch or from elsewhere in the reference.
- It ends at a longer insertion, and where the region changes strand.
- A second copy of more than 100 letters of the reference makes a place of its own. If it's right beside the first, one place ends with the first copy and the next starts with the second, and it isn't also an insertion.
- A second copy of up to 100 letters has no place of its own. Beside the first, it's an insertion.
- Other letters that replace as many of the reference's are paired with them one for one. So a region may begin or end among them, or be a single substituted letter. That holds however many nearby parts came from one other copy.
- Among paired letters, each run of unequal ones is one difference. Case makes no difference.
- An insertion or deletion that could be at several positions is at the lowest in the reference, whatever the sequence's strand and whatever region is asked for.
- An insertion exactly at either end of the region is outside it. A deletion that crosses an end, or only reaches it, shortens the part that's covered, and isn't a difference.
- An empty or wholly deleted region has no places. A few letters that match by chance make none.
- An answer doesn't say when it's inside one of README.md's limits, and so may not be the changes that were made.
- Banks that were saved by earlier versions answer too, and finding places adds nothing to a saved bank.
- Asking 2,000 sequences of 5 million letters for one gene each takes under a second, also if they have millions of N.
