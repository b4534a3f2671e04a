# Notes

## Open questions about the spec
- Are two sequences with the same letters "different sequences"? Here they are: each call of `add` is one sequence, as twins are two people. A caller who adds one sample twice makes it count twice.
- Has a stretch "appeared" in a sequence that has it on the other strand, or in lowercase? Here it has, since a copy can bridge both.
- Does the suffix array have to list every ending? Here it's sparse, and lists every twelfth, on both strands. That still finds any 27 bases of the reference, and is built 50 times sooner in a ninth of the memory.

## Rules that must always hold
1. A sequence comes back exactly as I stored it, including unknown letters and lowercase stretches.
2. A region is exactly that part of the whole sequence.
3. Growing the reference never changes how an earlier sequence decodes.
4. A stretch is added to the reference only after all of it has appeared in the number of different sequences that I chose. Repeats inside one sequence count once.
5. A bank that I save and load gives the same sequences, and a damaged one is refused.

## Other rules
- Only A, C, G and T are added to the reference, in uppercase. An unknown letter ends a stretch.
- A stretch is "missing" only where it couldn't be copied. One that differs from the reference by scattered small changes is coded as those changes, and is never added.
- If carriers differ inside a stretch, the parts that enough of them share are added as separate stretches.
- The sequence that completes the count still spells the stretch out. Only later ones copy it, and earlier ones are never coded again.
- `min_size` can't be under 32, since the parser might not find a much shorter stretch.
- A match of under 27 bases may be spelled out and not copied, and so may a longer one whose letters also run into a gap elsewhere in the reference. Which copies are chosen isn't promised, so coded sizes and the ends of added stretches can differ a little between versions. They don't differ between machines.
- On the other strand, an ambiguous letter such as R isn't complemented. It's stored exactly, as a small change.
- A sequence can't be changed or removed, and has no name but its id.
- A saved bank keeps its growth settings, and later versions have to load it.
