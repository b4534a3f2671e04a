# Notes

## Open questions about the spec
- Are two sequences with the same letters "different sequences"? Here they are: each call of `add` is one sequence, as twins are two people. A caller who adds one sample twice makes it count twice.
- Has a stretch "appeared" in a sequence that has it on the other strand, or in lowercase? Here it has, since a copy can bridge both.
- Does the suffix array have to list every ending? Here it's sparse, and lists every twelfth, on both strands. That still finds any 27 bases of the reference, and is built 50 times sooner in a ninth of the memory.
- Should the gap between two added stretches be added too? Here it isn't if it's under `min_size`, however many sequences have it. So when carriers have changes of their own, a high `min_sequences` adds less: 99% of a long stretch at 3, and about 75% at 100 or more, with one change in 1,000 letters.
- Must every recurring stretch be found? Here a short one can be missed for good, if 16 or more new stretches that are nearly the same come between its carriers, as barcodes with common flanks do. In a trial with 400 between them, 13 in 100 were missed. Trying them all would make `add` slower with each one.
- Should `from_bytes` limit the reference by default? Here it doesn't, like Stet's own decoders, so 30 forged bytes can use up the machine's memory unless the caller passes `max_reference_size`.

## Rules that must always hold
1. A sequence comes back exactly as I stored it, including unknown letters and lowercase stretches.
2. A region is exactly that part of the whole sequence.
3. Growing the reference never changes how an earlier sequence decodes.
4. A stretch is added to the reference only after all of it has appeared in the number of different sequences that I chose. Repeats inside one sequence count once.
5. A bank that I save and load gives the same sequences, and a damaged one is refused.

## Other rules
- Only A, C, G and T are added to the reference, in uppercase. An unknown letter ends a stretch.
- A stretch is "missing" only where it couldn't be copied. One that differs from the reference by scattered small changes is coded as those changes, and is never added.
- If carriers differ inside a stretch, the parts that enough of them share are added as separate stretches.
- If a new stretch repeats a part of itself, one `add` may append that part more than once.
- The sequence that completes the count still spells the stretch out. Only later ones copy it, and earlier ones are never coded again.
- `min_size` can't be under 32, since the parser might not find a much shorter stretch.
- A match of under 27 bases may be spelled out and not copied, and so may a longer one whose letters also run into a gap elsewhere in the reference. Which copies are chosen isn't promised, so coded sizes and the ends of added stretches can differ a little between versions, or if the bank was loaded in between. They don't differ between machines.
- On the other strand, an ambiguous letter such as R isn't complemented. It's stored exactly, as a small change.
- A sequence can't be changed or removed, and has no name but its id.
- A saved bank keeps its growth settings, and later versions have to load it.
