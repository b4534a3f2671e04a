# genobank
A Stet package that stores thousands of nearly identical DNA sequences as copies from one shared reference (relative Lempel-Ziv). Copies come from either strand and are found with a sparse suffix array. A substitution and the copy that resumes after it take about two bytes. Stretches that the reference lacks are appended to it once enough sequences have had them, and any region can be extracted by itself.

Add it to a program with `stet add PATH/TO/genobank lab/genobank`, and then:

    import lab/genobank { Bank, Growth }

    fn main() {
      var bank = Bank.new("GATTACAGATTACACATTAGGATCCA", Growth { min_sequences: 3 })
      id = bank.add("GATTACAGATTNNNcattagGATCCA")
      Console.print(bank.region(id, 10, 16).utf8_lossy())  // TNNNca

      loaded = Bank.from_bytes(bank.to_bytes())
      Console.print(loaded.sequence(id).utf8_lossy())  // GATTACAGATTNNNcattagGATCCA
    }

| Call | What it does |
|-|-|
| `Bank.new(reference, growth)` | Makes an empty bank. By default a stretch is added once 3 sequences have had it, if it has 64 bases or more. `growth: none` keeps the reference fixed. |
| `add(sequence)` | Stores any bytes, and returns an id. Ids count up from 0. Strip a FASTA file's headers and line breaks first, or it will compress badly. |
| `sequence(id)`, `region(id, start, end)` | Returns the letters. Positions count from 0, and `end` isn't included. A bad id or region fails. |
| `append_region(id, start, end, edit out)` | The same, into a buffer that you reuse. |
| `count()`, `size_of(id)`, `coded_size_of(id)` | Counts sequences, letters and coded bytes. |
| `original()`, `added_stretches()` | Shows the reference, and what it has gained. |
| `to_bytes()`, `Bank.from_bytes(saved)` | Saves and loads the whole bank. For bytes that you don't trust, pass `max_reference_size`, and look at `size_of` before you extract a whole sequence. |

`lab/genobank/synthetic` makes up a reference and its descendants. demo/main.stet uses both modules:

    stet build demo/main.stet -o tmp/demo && tmp/demo

The coder is in coder/. parser.stet is the place to start, phrases.stet describes the format, and record.stet decodes it. meaning.stet and carriers.stet define what the claims are about, and the lemmas are in coder/proofs/. `stet doc FILE --code` prints a file without its proofs.

## Speed
These are from a shared four-core server, where times vary by a third from run to run. Adding, loading and extracting a long region use every core, and the results don't depend on how many there are.

bench/round.stet is a biobank's round of work on a chromosome of 50 million letters. It adds 500 sequences, saving and loading after 400 and at the end, and extracts them all and two million regions of 100 to 10,000 letters. That takes 3.5 s, or 6.5 s on one core, and peaks at 630 MB while it holds two banks and the saved bytes.

The table is from bench/main.stet, with sequences that differ from the reference at one place in 1,000.

| | 2,000 sequences of 5 million letters | 100 sequences of 250 million |
|-|-|-|
| Saved size, with the reference | 25 MB | 123 MB |
| Indexing, on the first `add` after `new` or `from_bytes` | 3 ms | 0.3 s |
| Adding | 20 billion letters a second | 32 billion |
| Extracting whole sequences | 29 billion letters a second | 19 billion |
| A random region of 100 letters | 0.3 µs | 0.3 µs |

A bank takes 1.75 bytes for each letter of its reference, and about a quarter more than its coded bytes. The index takes another 1.1 bytes a letter, and a bank that's only read never builds it. Letters that aren't in the reference are far slower to add, at 70 to 100 million a second. A growing bank also keeps them in memory, at a byte or two each, in case they recur.

The first `add` after a load goes through all those letters again, so a high `min_sequences` makes it slow. With 1,000, and a new stretch of a million letters that all the sequences have, it takes 24 s. At worst, counting carriers grows with the square of their number, when one part of a stretch stays a carrier short while many sequences have another part. That takes 7 s with a `min_sequences` of 15,000.

## What's proved
The claims are on the calls in genobank.stet, and proved.stet puts several calls together. They hold for a loaded bank as for a new one.

- **A sequence comes back exactly,** whatever its bytes, and however it's cut into parts to be parsed.
- **A region is exactly that part of the whole,** from `region` or `append_region`, in one part or several. Both fail exactly when the id or the positions are out of range. `append_region` keeps what the buffer had, and a failure leaves it as it was.
- **Growing the reference never changes an earlier sequence or region.** Nor does any number of calls of `add` change the original reference or a stretch that was added.
- **A stretch is appended only if the chosen number of the bank's sequences each have all of it,** on either strand, in uppercase or lowercase. It has the minimum size, and only A, C, G and T. A fixed reference never grows.
- **If the bytes that `to_bytes` gave are loaded, the bank has the same sequences, reference and growth settings.** That `from_bytes` accepts them is only tested.
- **No bytes, even with the right checksum, make `from_bytes` panic or loop forever,** and nor does extracting from what it loaded.

Where those proofs stop:
- The claims about `new`, `add` and `to_bytes` cover calls that return. Inside `add`, counting carriers and growing the reference are proved to end without a panic. No other step reads the earlier sequences, forged or not. Looking for a cut and parsing a part are proved to end. That the rest of `add` doesn't panic, which is mostly the parser and building the suffix array, and that the building ends, are only tested. Their indexes and sums are checked at run time, and every `add` checks that its copies stay inside the reference.
- They say when a stretch may be appended, and not that it has to be, or that the reference lacked it.
- They say nothing about memory or time. A few forged bytes can stand for more letters than memory holds, so pass `max_reference_size` and look at `size_of`.
- They take Stet's own libraries as given, including its binary format, and that a parallel loop gives a plain loop's results.

## What's only tested
- A stretch that recurs does get added, also when the bank was loaded in between, apart from the cases in NOTES.md. A part counts the same on either strand, and a tandem repeat that its carriers all have is added whole. The stretches that recur are those that a plain version finds, unless carriers differ from each other at places closer than `min_size`, and then about as many letters are.
- Sequences compress well. The suffix array and its search agree with plain versions. The parser codes small changes just as a plain one does, and a sample of all kinds in no more bytes.
- The coded sizes, the added stretches and the saved bytes are the same on one, two, three and up to eight cores, as far as the machine has them (test/cores.sh).
- A saved bank is accepted, and so is one from the first version. One that's cut short or has a bit flipped is refused, by a CRC-32 that's checked on every load.
- `add` returns in seconds on hard inputs, on both strands and with many carriers (test/hard_inputs.sh). It also returns on generated forgeries with odd phrases and extreme sizes and settings (coder/archive.tests).

The proved rules are tested too, against a plain list: on generated sequences with unknown letters, lowercase, inversions and arbitrary bytes, on ones that are long enough to be parsed and decoded in parts, and on 35 billion letters in test/biobank.sh and test/round.sh.
