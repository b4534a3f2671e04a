# Reviews

The bugs below have been fixed, apart from the second review's fifth, which README.md now gives as a limit. The owner has settled the seven questions as built.

## 2027-01-09, of 8badb8d
I found four bugs: three wrong answers from `places`, and one slow use of `correct`. No sequence or region came back wrong.

I tried these through a caller that isn't committed:
- Known changes of every kind, on both strands, in references with gaps, scattered repeats, long duplications and tandem repeats. Substitutions, insertions, deletions and runs of N were found exactly, except in or beside imperfect tandem repeats.
- Rotated, doubled, swapped and nested sequences, and empty and tiny references.
- 200,000 small, repetitive banks, each with a random mix of `add`, `correct`, `places`, saves and loads. Nothing panicked or was slow.
- A reference of 2.3 billion letters, a saved bank stored inside another, two saved banks joined together, and forged bytes.

### Bugs
Below, `+` joins letters. Each bank is new, with the default growth.

**1. A large deletion in one copy of a doubled region isn't reported.**
- Input: R is 50,000 random bases. Add `R[..12000] + R[10000..10500] + R[11500..]`, which doubles 10,000..12,000 and deletes 10,500..11,500 from the second copy. Call `places(0, 9000, 13000)`.
- Right answer: two places. The second is at 12,000..14,000, covers 10,000..13,000, and has that deletion. NOTES.md says that a place runs on through deletions of any size. The changes are 500 letters apart and R has no repeats, so none of README.md's limits applies.
- It gave three places, none with a difference: 9,000..12,000, 12,000..12,500 and 12,500..14,000. (Letters that match by chance can move those ends a little.) The same happens if the deletion is in the first copy. Deleting only 10,800..11,200 or 10,600..11,300 gives the right answer.

**2. A short doubling in an imperfect tandem repeat gets a false place of one letter.**
- Input: add `R[..158] + R[124..]`, which doubles 34 letters of this R. Call `places(0, 0, 328)` and `places(0, 125, 126)`.

      ATAAGGGATTGAGGGGTGAGTGTGCGGGTATTCACTTCAGATGTTGTATAGCCTCGATGTAGCAAGTACACTGGGCTTTG
      ACTTCGCGGATGTACGGGCATGACACCCCGACTCGACCAGTAGGCTGTCATGCCGGAAGGATCCAGACTCGCCCAGTACG
      CTGTCATGCCGGATGCATCCAGACTCGACCAGTAGGCTGTCATGCCGGATGGATCCAGTCTTGTCCGCAACCAGCCCCAA
      TAAATACATCGTATGTATTGTTGCCTAGCGGAATGGAGCGTCAAGCGGCGGTCTTATCTACTTAACATATCGCCTGTCCG
      ACTTCGTT

- Right answer: one place each time. The whole reference is at 0..362, with the 34 letters inserted at 124. NOTES.md says that a second copy of up to 100 letters has no place of its own, and README.md that it takes 27 bases to make one.
- The first call gave that place and another, 159..160, which covers 125..126. The second gave **the same place twice**, 159..160, so a caller who counts copies gets two. About 1 in 300 doublings of 20 to 100 letters went wrong, in repeats of 3 to 7 units that each have one letter in 25 changed.

**3. One insertion of new letters at an imperfect tandem repeat is reported as a loss and a second copy.**
- Input: add `R[..110] + "ATAACTTTTGCTAGTCTTGCAGTCAAAGATCAACATGCGC" + R[110..]`, with this R. Call `places(0, 0, 475)`.

      GGTCACCACATGAACACCCTGTATCCTGACGTTTCTTAAAGCACATCGGTAAAGCACGACGAAGGATCGTGATTCCCTAA
      TTCGTTAAAGTATCCGACGCCGTATAAGATTAATTAAGTTGCGCTGTTCTACTACAGTTGCCTGGTGCATGGCCCGCTTC
      CTAATTAAGTTGCGCTGTTCTACTACAATTGCCTGGTCCATGGCCCGCTTCCTAATTAAGTTGCGCTGTTCTACTACAGT
      TGCCTGGTGCATGGCCCGCTTCCTAATTAAGTTGCGCTGTTATACTACAGTTCCCTGGTGCATGGCCCGCTTGCTAATTA
      AGTTGCGCTGTTCTACTACAGTTGCCTGGTGCATGGCCCGCTTCCAGAGGGATCCATAGTCGTGGCGGGCTTGTCCACTT
      AGAACGTTCGGTTAACGTTCAAAATGGTAGCTGGTGCGCTTGGGTTATTGGTATTGCGGGAGCCAAAGGTCGCCG

- Right answer: one place, 0..515, with those 40 letters inserted at 110. It's the only change, and a place runs on through insertions of up to 10,000 letters.
- It gave two places. 0..150 covers 0..212 and says that 110..211 was replaced by 39 letters, and 150..515 covers 110..475. This is rare: 1 insertion in 200,000 in repeats like that one, and 2 in 6,000 in repeats of fifty 171-letter units.

**4. Correcting a whole bank takes minutes, where adding it takes seconds.**
- Input: add members 0 to 1,999 of `Population.new(5_000_000)`, each followed by 20,000 random bases of its own, as a sample with a plasmid has. Then correct each id in turn to the same letters with N at 1,000.
- Right answer: about as long as adding them, which took 2.3 s. Without the extra bases, the 2,000 corrections take 2 s.
- They took 465 s. With 100,000 bases of its own in each sequence, every correction took 2 s, though adding all 2,000 took 6.5 s. README.md says that such a correction goes through the bank's new letters again, but only warns of a high `min_sequences`, and this is the default.

### For the owner to decide
These are within what README.md or NOTES.md allows, but could hurt a user.
- **Should `from_bytes` have a limit by default?** Without `max_reference_size`, these 41 bytes end the caller's program with "ran out of memory". With it, they're refused. In hex: `47454e4f42414e4b83df300541709e614b058280808080808080024e82aa0e45e6031840601afce7f6`.
- **Should "no places" always mean that the region is gone?** If 1,000..2,000 is replaced by 1,001 other letters, 1,200..1,800 has none, just as if it were deleted. Nor did 7 of 100 sequences that were a 300-letter gene alone, with one letter in 10 changed.
- **Should the same letters always have the same differences?** I added one sequence four times, with a part changed at one letter in 7. In about 1 trial in 9, the last, which came after the reference grew, had other differences than the first: in one, 178 and not 260. So a comparison of samples can find variants that aren't there.
- **Should an unsure answer say so?** Deletions and insertions hundreds of letters apart in a tandem repeat can come back as dozens of substitutions that were never made. And `R[..10020] + R[11500..15000] + R[10000..]`, a copy that's inserted with 20 letters doubled beside it as a transposon's is, comes back as a doubling with 10,020..11,500 deleted. With 10 letters doubled, it's an insertion.
- **Does a donor's data have to be erasable?** After all three carriers of a new stretch were corrected to be without it, the saved bank still had its 5,000 letters.

## 2027-01-09, of 487cd53
I found five more bugs, all in `places`: four wrong answers, and one slow case. No sequence or region came back wrong. The code is the same as in the review above, so its four bugs are still open.

I looked where that review didn't, through a caller that isn't committed:
- Sequences that are only a part of the reference, with other letters at an end.
- 30,000 random pairs of large changes that overlap or are close, on both strands, and 60,000 insertions of a nearby copy.
- Sequences that are long enough to be parsed in parts, with 12,000 changes near where the parts meet. In references made of long, slightly different duplications, small changes were all found exactly. So were 27,000 short tandem repeats that grew or shrank.
- Contigs that are inverted, lost, doubled or out of order between gaps, and sequences that are mostly N.
- Growth under 4,000 mixes of partial or changed carriers, corrections and loads, and a reference of 5 million letters that's learned from nothing. About 1 mix in 60 missed a part of around 100 letters that enough carriers had. README.md allows for that where carriers differ closely.
- 10 million sequences in one bank, a sequence of 4.5 billion letters, and a saved bank of 4.5 GB. Each was saved and loaded. Populations of 0 to 2,999 letters, with extreme seeds, work too.

### Bugs
As above, `+` joins letters, and each bank is new, with the default growth.

**1. Up to 16 unrelated letters at a sequence's end are reported as substitutions in the reference.**
- Input: R is the reference in README.md's "Finding a gene", `GATTACAGGCTTACGATCCGTAGAAAACTGCATGGTCAGTTCGAGGATCCATTGCAACGTCTAGCA`. Add `R[..40] + "AAAAAAAAAAAA"`, as a fragment with a tail of A or a bit of adapter would be. Call `places(0, 0, 66)` and `places(0, 42, 48)`.
- Right answer: one place, 0..40, with no differences, and then no place. README.md pairs a sequence's last letters only while about three in four match. Here 3 of 12 do, and the sequence doesn't end where the reference does.
- The first call gave 0..52, with four differences that were never made. The second gave a place, with three differences, for a region that the sequence doesn't have. The same sequence on the other strand gets the right answers. In random references, it happened in all 1,000 trials for each of 1, 3, 8, 12 and 16 letters, though none of those letters matched.

**2. Two nearby parts that were replaced from the same other copy are reported as a huge deletion, and have no place.**
- Input: R is 50,000 random bases. Add `R[..10000] + R[40000..41000] + R[11000..11500] + R[41500..42500] + R[12500..]`. Call `places` for 10,200..10,800, for 9,000..13,000 and for the whole reference.
- Right answer: one place for each of the first two regions, with the replaced letters paired, and no deletion anywhere. NOTES.md says that other letters that replace as many of the reference's are paired one for one. The changes are 500 letters apart, and with only the first of them it does pair them.
- 10,200..10,800 had no place. 9,000..13,000 had three, none with a difference. The whole reference's first place says that **10,000..40,000 is deleted**.
- This is what a gene looks like when two parts of it have been converted to its pseudogene's letters. With R[39000..44000] made a copy of R[9000..14000], the same input went wrong in 192 of 200 trials when the copy differs at one letter in 10, in 27 at one in 20, and in none at one in 50.
- Two insertions give the same false deletion: `R[..10000] + R[40000..41000] + R[10000..10500] + R[41000..42000] + R[10500..]`.

**3. A long run of N at a sequence's end makes every `places` call slow, however far away the gene is.**
- Input: add members 0 to 1,999 of `Population.new(5_000_000)`, each with all its letters from 2,000,000 on set to N, as in samples that were only partly read. Ask each for 1,000,000..1,002,000.
- Right answer: under a second, which NOTES.md promises for 2,000 sequences of 5 million letters. README.md says that the time grows with the number of changes, and these have fewer than the whole members, which take 0.18 s.
- It took 17.7 s for that one gene. With N from 4,000,000 on, it took 6.1 s.

**4. A reference of under 27 letters has no places if it has an unknown letter.**
- Input: the reference and the sequence are both `GATTACAGATTNNNCATTAGGATCCA`. Call `places(0, 0, 26)`. One R does the same, as in `GATTACAGATTACRCATTAGGATCCA`.
- Right answer: one place, 0..26, with no differences. README.md says that all of a shorter reference makes a place, and it does when `ACA` stands for `NNN`.
- It gave no places, as if the region were deleted.

**5. In a long sequence, a short inversion is missed at a few positions.**
- Input: R is 540,000 random bases. Add R with 270,002..270,026 inverted, and call `places(0, 250000, 290000)`.
- Right answer: three places, the middle one on the other strand. README.md reports an inversion as substitutions only up to 16 letters, or rarely if it partly reads the same on both strands.
- For 67 of 300 references it gave one place, with substitutions. The same inversion at 260,002 was found in all 300. I only saw this for inversions of 19 to 24 letters just after the middle of the sequence, so it's rare in practice.

### For the owner to decide
These are within what README.md or NOTES.md allows, but could hurt a user. R is 50,000 random bases.
- **Should letters that only moved be called deleted?** For `R[..10000] + R[25000..40000] + R[10000..25000] + R[40000..]`, as when two contigs are joined in the wrong order, the last place says that 25,000..40,000 is deleted, though the second place has all of it. A caller who collects the differences will report lost genes.
- **Should a gap of unknown size be called a deletion?** Assemblies often write 100 N for one. For `R[..10000] + 100 N + R[15000..]`, the answer is that 10,000..14,900 is deleted, and a gene at 11,000..12,000 has no place, though it may only not have been read.
