# genobank
genobank is a Stet package for a biobank, or any program that keeps thousands of long, nearly identical DNA sequences. You give it one reference genome, and it stores each sequence in a small fraction of its size. For example, 2,000 sequences of 5 million letters are saved in 25 MB.

Every sequence comes back exactly, and you can extract any region without decoding the rest. You can also correct a sequence, or ask where it has a gene of the reference and how it differs there.

Before you rely on it, read [the two warnings](#two-warnings), [the limits](#limits), [what's proved](#whats-proved) and [what's only tested](#whats-only-tested).

## Storing and extracting sequences
Make a program, and add the package to it:

    stet new my_bank tool empty
    cd my_bank
    stet add PATH/TO/genobank lab/genobank

Put this in src/main.stet, and run it with `stet run src/main.stet`. It stores a sequence, extracts a region, and then saves and loads the bank. The comments show what it prints.

    import lab/genobank { Bank, Growth }

    fn main() {
      var bank = Bank.new("GATTACAGATTACACATTAGGATCCA", Growth { min_sequences: 3 })
      id = bank.add("GATTACAGATTNNNcattagGATCCA")
      Console.print(bank.region(id, 10, 16).utf8_lossy())  // TNNNca

      loaded = Bank.from_bytes(bank.to_bytes())
      Console.print(loaded.sequence(id).utf8_lossy())  // GATTACAGATTNNNcattagGATCCA
    }

The bank keeps each sequence as copies from the reference, on either strand, with the changes between them. If enough sequences have had a stretch that the reference lacks, the bank adds it to the reference, so that later sequences can copy it too. That's called growth, and those sequences are the stretch's carriers.

| Call | What it does |
|-|-|
| `Bank.new(reference, growth)` | Makes an empty bank. A stretch is added once the growth's `min_sequences` have had it, if it has at least `min_size` bases. Those are 3 and 64 by default, and `min_size` can't be under 32. `growth: none` keeps the reference fixed. |
| `add(sequence)` | Stores any bytes, and returns an id. Ids count up from 0. Strip a FASTA file's headers and line breaks first, or it will compress badly. |
| `correct(id, sequence)` | Puts any bytes in place of that sequence's letters, under the same id. A bad id fails, and changes nothing. |
| `sequence(id)`, `region(id, start, end)` | Returns the letters. Positions count from 0, and `end` isn't included. A bad id or region fails. |
| `append_region(id, start, end, edit out)` | The same, into a buffer that you reuse. |
| `places(id, start, end)` | Finds where the sequence has that region of the original reference, and how it differs there. A bad id fails, and so does a region that isn't inside the original reference. |
| `count()`, `size_of(id)`, `coded_size_of(id)` | Counts sequences, letters and coded bytes. |
| `original()`, `added_stretches()` | Shows the reference, and what it has gained. |
| `to_bytes()`, `Bank.from_bytes(saved)` | Saves and loads the whole bank. For bytes that you don't trust, see [the limits of a bank](#limits-of-a-bank). |

To try it without data of your own, `lab/genobank/synthetic` makes up a reference and its descendants. The demo stores 200 of those, and shows the reference growing. Run it from this package's folder:

    stet build demo/main.stet -o tmp/demo && tmp/demo

## Correcting a sequence
When a sample is assembled again, `correct` stores the better version under the id that your records already name:

    import lab/genobank { Bank }

    fn main() {
      var bank = Bank.new("GATTACAGATTACACATTAGGATCCA")
      id = bank.add("GATTACAGATTNNNcattagGATCCA")
      bank.correct(id, "GATTACAGATTACGcattagGATCCA")
      Console.print(bank.region(id, 10, 16).utf8_lossy())  // TACGca
      Console.print("{bank.count()}")                      // 1
    }

From then on, the sequence's size, regions and places are those of the new letters. They're coded against the reference as it is now, and count toward its growth in place of the old ones.

## Finding a gene
Every insertion, deletion and change of strand shifts a sequence's own positions. `places` takes the reference's positions instead, and returns each place where the sequence has that region:

    import lab/genobank { Bank }

    fn main() {
      var bank = Bank.new("GATTACAGGCTTACGATCCGTAGAAAACTGCATGGTCAGTTCGAGGATCCATTGCAACGTCTAGCA")

      // This is the other strand, with one of the four A deleted and a C in place of the G at 38.
      id = bank.add("TGCTAGACGTTGCAATGGATCCTCGAAGTGACCATGCAGTTTCTACGGATCGTAAGCCTGTAATC")
      for place in bank.places(id, 20, 44) {
        Console.print("{place.start}..{place.end} {place.strand}")  // 22..45 other
        Console.print(place.letters.utf8_lossy())                   // TAGAAACTGCATGGTCACTTCGA
        for each in place.differences {
          // 23..24 [], and then 38..39 [C]
          Console.print("{each.start}..{each.end} [{each.letters.utf8_lossy()}]")
        }
      }
    }

| A `Place` has | Which is |
|-|-|
| `start`, `end`, `strand` | Where it is in the sequence, and whether it's on the `same` strand as the reference or the `other`. |
| `reference_start`, `reference_end` | The part of the region that it covers. |
| `letters` | Its letters, read in the reference's direction. |
| `differences` | In the reference's order, each `start` and `end` in the reference, and the `letters` that stand there instead. An insertion starts where it ends, and a deletion has no letters. |

The places come in the sequence's order. There's usually one, which runs on through substitutions, unknown letters, deletions and insertions of up to 10,000 letters. A longer insertion or an inversion divides it, a second copy of more than 100 letters adds one, and a deleted region has none. NOTES.md has the finer rules.

## Two warnings
**A deletion or a missing place may only mean that letters were moved, replaced or not read.** Letters that moved are reported as deleted from where they were. A region has no place if it's among letters that were replaced by a different number of others. And if 100 N stand for 5,000 letters, as in an assembly's gap of unknown size, 4,900 are reported as deleted.

**Among dense changes, equal sequences can get other differences if the reference grew between them.** So a comparison of samples can show variants there that aren't real.

## Limits
### Limits of a bank
- A sequence can't be removed, and has no name but its id.
- After a correction, the old version can't be had back, and a saved bank doesn't keep it. But any of its stretches that the reference has gained stay there, even if no sequence has them any more.
- `from_bytes` has no limit by default, so 30 forged bytes can use up the machine's memory. For bytes that you don't trust, pass `max_reference_size`, and look at `size_of` before you extract a whole sequence.
- `max_reference_size` counts the added stretches as well as the original reference.
- Some inputs are much slower than others, as [Speed](#speed) describes.

The rest of these limits are those of `places`. Its answer is exactly the changes that were made, on either strand, except where the letters can't settle that. There it follows the rules below. Its letters and differences are still true, but they may not be the changes that were made, and the answer doesn't say so.

### Short matches
- It takes 27 bases of the reference to make a place, or all of a shorter reference. So a few letters that match by chance make none.
- Those bases may have small changes between them, but have to include a match that's long enough for the coder to find. So a part that's changed at more than about one letter in 15 may have no place, unless it replaces as many letters of the reference and is paired with them.

### Changes that are close together
These rules are for changes within 100 letters of each other, in the sequence or in the reference.
- The sequence's letters are paired with the reference's for as long as about three in four match or are unknown.
- If what's left has another size than what it replaces, it's one difference. A region can't begin or end in that, so like a deletion it shortens the part that's covered.
- Such a difference ends the place if it adds more than 10,000 letters.

### A sequence's ends
These rules hold at both ends, and on both strands.
- A sequence's first and last letters are paired for as long as about three in four match or are unknown. So a tail or an adapter is in no place, unless it starts with letters that pass that test by chance.
- If the sequence ends just where the reference does, all the letters at that end are paired.
- An insertion or a deletion of up to 16 letters is only found if about a dozen matching letters lie beyond it, or six that end the reference.

### Breaks and inversions
A break is where one place ends and another starts.
- Letters that match on both sides of a break go to just one place.
- A change right beside a break can leave some letters in no place.
- An inversion of up to 16 letters is reported as substitutions.
- Rarely, so is a somewhat longer inversion that partly reads the same on both strands, or one of under 27 letters in a sequence of over half a million.
- A place ends at a replacement that's made of more than 1,000 pieces from elsewhere.

### Doubled and copied regions
- A deletion of more than 10,000 letters from one copy of a doubled region may divide that copy into two places.
- If a copy from nearby is inserted with more than 16 letters doubled beside it, it can be reported as a doubling with a deletion.
- A second copy gets a place at just one of its possible sources.
- Letters that were taken from a similar copy, as a gene's are from its pseudogene, have no sharp ends. So their own place in that copy can run on, with the two copies' differences as its own.
- A sequence that ends soon after such letters may be reported as having a deletion from one copy to the other.

### Repeats
- Letters in a repeat belong to the copy that their neighbors lead into.
- If they have a large change on both sides, they belong to the nearest copy within 10,000 letters that fits as well. If there's none, they belong to the copy that they were coded from.
- Two changes that have only a tandem repeat or a gap of the reference between them may be divided differently than they were made.
- In an imperfect tandem repeat, a doubling of over 100 letters is sometimes reported as an insertion.
- Very rarely, one short change in such a repeat is reported as two, with substitutions between them.

## What's proved
Stet's prover has checked these rules for every input. They hold for a loaded bank as for a new one. The claims are on the calls in genobank.stet, and proved.stet puts several calls together.

- **A sequence comes back exactly,** whatever its bytes and its size.
- **A region is exactly that part of the whole,** from `region` or `append_region`. Both fail exactly when the id or the positions are out of range. `append_region` keeps what the buffer had, and a failure leaves it as it was.
- **After a correction, the id gives exactly the new letters, and every other id gives what it did.** The count and the others' coded bytes stay the same. `correct` fails exactly when the id is out of range, and then changes nothing.
- **Growing the reference never changes an earlier sequence or region.** `add` and `correct` may append stretches, but never change the original reference or a stretch that's already there.
- **A stretch is appended only if the chosen number of the bank's sequences each have all of it,** on either strand, in uppercase or lowercase. A corrected sequence counts once, and only by its new letters. The stretch has at least `min_size` letters, and only A, C, G and T. A fixed reference never grows.
- **A saved bank that loads has the same sequences, reference and growth settings,** with any corrections that were made.
- **A place's letters are exactly that region of the sequence,** turned if it's on the other strand. **Making its differences in the part of the reference that it covers gives those letters,** apart from case. That part is inside the region that was asked for, the differences and the places are in order, and **no place is listed twice.** `places` fails exactly when the id or the region is out of range.
- **Forged bytes can't make `from_bytes` panic or loop forever, but they can use up the memory.** The same goes for extracting a sequence or a region from what it loaded. Running out of memory ends the program, so pass `max_reference_size` and look at `size_of`.

Where those proofs stop:
- **That `places` finds the right places is only tested.** The proof would allow a place that's missing, extra, overlaps another or is in the wrong part of the sequence, and differences that aren't the changes that were made.
- **That `new`, `add`, `correct`, `places` and `to_bytes` don't panic or loop forever is only tested.** The rules above cover the calls that return. Counting a stretch's carriers and growing the reference are proved to do neither, even in a forged bank, and the parser's main loops are proved to end. Elsewhere, indexes and sums are checked at run time, as is that a sequence's copies stay inside the reference.
- That `from_bytes` accepts every saved bank, refuses a damaged one and keeps to `max_reference_size` is only tested.
- The proofs say when a stretch may be appended, and not that it has to be, or that the reference lacked it.
- They say nothing about memory or time.
- They take Stet's own libraries as given, including its binary format, and that a parallel loop gives a plain loop's results.

## What's only tested
Tests check these on chosen and generated inputs, and no proof covers them.

- A stretch that recurs does get added, also when a correction completes its count or the bank was loaded in between, apart from the cases in NOTES.md. A part counts the same on either strand, and a tandem repeat that its carriers all have is added whole. The stretches that recur are those that a plain version finds, unless carriers differ from each other at places closer than `min_size`, and then about as many letters are.
- `places` gives exactly the changes that were made, when changes of every kind are more than 100 letters apart in a random reference (finder/plain_places.tests), when several come from one source, at a fragment's ends, for one short change in an imperfect tandem repeat, and in examples with other repeats. It pairs a letter the same way whatever region is asked for.
- A sequence's places never change when sequences are added, another is corrected, the reference grows, or the bank is saved and loaded. They're worked out from its coded bytes, its letters and the original reference alone.
- A corrected sequence has the places that its letters would have had under a new id. A saved bank keeps nothing of a version that was replaced, apart from stretches that the reference gained (corrections.tests).
- Sequences compress well. The suffix array and its search agree with plain versions. The parser codes small changes just as a plain one does, and a sample of all kinds in no more bytes.
- The coded sizes, the added stretches and the saved bytes are the same on one, two, three and up to eight cores, as far as the machine has them (test/cores.sh).
- A saved bank is accepted, and so is one from the first version, which can then be corrected. One that's cut short or has a bit flipped is refused, by a CRC-32 that's checked on every load.
- Finding a gene stays quick beside a long gap of N (test/gaps.sh), and so does correcting a batch of samples with letters of their own (test/batch_*.sh).
- `add`, `correct` and `places` return in seconds on hard inputs, on both strands and with many carriers (test/hard_inputs.sh). They also return on generated forgeries with odd phrases and extreme sizes and settings (coder/archive.tests).

The proved rules are tested too, against a plain list: on generated sequences with unknown letters, lowercase, inversions and arbitrary bytes, on ones that are long enough to be parsed and decoded in parts, and on 35 billion letters in test/biobank.sh and test/round.sh.

## Speed
These are from a shared four-core server, where times vary by a third from run to run. Adding, loading and extracting a long region use every core, and the results don't depend on how many there are.

bench/round.stet is a biobank's round of work on a chromosome of 50 million letters. It adds 500 sequences, saving and loading after 400 and at the end, and extracts them all and two million regions of 100 to 10,000 letters. That takes 3.5 s, or 6.5 s on one core, and peaks at 630 MB while it holds two banks and the saved bytes.

The table is from bench/main.stet, with sequences that differ from the reference at one place in 1,000.

| | 2,000 sequences of 5 million letters | 100 sequences of 250 million |
|-|-|-|
| Saved size, with the reference | 25 MB | 123 MB |
| Indexing, on the first `add` or `correct` after `new` or `from_bytes` | 3 ms | 0.3 s |
| Adding | 20 billion letters a second | 32 billion |
| Extracting whole sequences | 29 billion letters a second | 19 billion |
| A random region of 100 letters | 0.3 µs | 0.3 µs |
| The places of a gene of 2,000 letters | 0.1 ms | 9 ms |
| Correcting a sequence, once the reference is indexed | 1 ms | 14 ms |

A bank takes 1.75 bytes for each letter of its reference, and about a quarter more than its coded bytes. The index takes another 1.1 bytes a letter, and a bank that's only read never builds it. Letters that aren't in the reference are far slower to add, at 70 to 100 million a second. A growing bank also keeps them in memory, at a byte or two each, in case they recur.

`places` keeps nothing between calls and needs no index. It reads all of one sequence's coded bytes, so its time grows with the number of changes, and not with the length of a run of N. It takes seconds for two million letters in shuffled short pieces.

`correct` moves the coded bytes of all the later sequences, so its time grows with the bank. Correcting all of 2,000 samples that each have 50,000 bases of their own takes about twice as long as adding them, and up to six times if those are in hundreds of pieces or partly shared (stress/batch.stet).

The first `add` or `correct` after a load goes through all the letters that aren't in the reference again. So does a correction, once old versions have left about as many of those in memory as the bank has. One that changes such letters also goes through the sequences that share them. A high `min_sequences` makes that slow. With 1,000, and a new stretch of a million letters that all the sequences have, it takes 24 s. At worst, counting carriers grows with the square of their number, when one part of a stretch stays a carrier short while many sequences have another part. That takes 7 s with a `min_sequences` of 15,000.

## Working on the package
Run `stet test` after an edit. A change has to pass `stet prove --thorough` and `stet test --thorough --scripts`. `stet doc FILE --code` prints a file without its proofs.

| Where | What's there |
|-|-|
| genobank.stet | It has the public calls, with their claims. |
| coder/ | This is a relative Lempel-Ziv coder, which finds its copies with a sparse suffix array. A substitution and the copy that resumes after it take about two bytes. Start from parser.stet. phrases.stet describes the format, and record.stet decodes it. |
| coder/census.stet | Growth starts here. It passes each sequence's new stretches to pool.stet, which counts their carriers, and candidates.stet matches them with earlier ones. |
| finder/ | It finds places. The top of places.stet lists the stages. |
| The two meaning.stet files, and coder/carriers.stet | They define what the claims are about. The coder's lemmas are in coder/proofs/. |
| bench/ | It has the two benchmarks. |
| stress/ | It has the tests of speed and of large inputs, which the scripts in test/ build and run. |
