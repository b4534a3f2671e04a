# genobank
A Stet package that stores thousands of nearly identical DNA sequences as copies from one shared reference (relative Lempel-Ziv). Copies come from either strand and are found with a suffix array. A substitution and the copy that resumes after it take about two bytes. Stretches that the reference lacks are appended to it once enough sequences have had them, and any region can be extracted by itself.

Add it to a program with `stet add PATH/TO/genobank lab/genobank`, and then:

    import lab/genobank { Bank, Growth }

    fn main() {
      var bank = Bank.new("GATTACAGATTACACATTAGGATCCA", Growth { min_sequences: 3 })
      id = bank.add("GATTACAGATTNNNcattagGATCCA")
      Console.print(bank.region(id, 10, 16).utf8_lossy())  // TNNNca

      loaded = Bank.from_bytes(bank.to_bytes())
      Console.print(loaded.sequence(id).utf8_lossy())  // GATTACAGATTNNNcattagGATCCA
    }

| Call | What it does |
|-|-|
| `Bank.new(reference, growth)` | Makes an empty bank. By default a stretch is added once 3 sequences have had it, if it has 64 bases or more. `growth: none` keeps the reference fixed. |
| `add(sequence)` | Stores any bytes, and returns an id. Ids count up from 0. Strip a FASTA file's headers and line breaks first, or it will compress badly. |
| `sequence(id)`, `region(id, start, end)` | Returns the letters. Positions count from 0, and `end` isn't included. A bad id or region fails. |
| `append_region(id, start, end, edit out)` | The same, into a buffer that you reuse. |
| `count()`, `size_of(id)`, `coded_size_of(id)` | Counts sequences, letters and coded bytes. |
| `original()`, `added_stretches()` | Shows the reference, and what it has gained. |
| `to_bytes()`, `Bank.from_bytes(saved)` | Saves and loads the whole bank. For bytes that you don't trust, pass `max_reference_size`, and look at `size_of` before you extract a whole sequence. |

`lab/genobank/synthetic` makes up a reference and its descendants. demo/main.stet uses both modules:

    stet build demo/main.stet -o tmp/demo && tmp/demo

The coder is in coder/. parser.stet is the place to start, and phrases.stet describes the format.

## Speed
These are from bench/main.stet on a four-core server, with sequences that differ from the reference at one place in 1,000. Only indexing uses more than one core.

| | 2,000 sequences of 5 million letters | 100 sequences of 250 million |
|-|-|-|
| Saved size, with the reference | 25 MB | 123 MB |
| Indexing, on the first `add` after `new` or `from_bytes` | 0.4 s | 20 s |
| Adding | 7 billion letters a second | 3.9 billion |
| Extracting whole sequences | 10 billion letters a second | 6.7 billion |
| A random region of 100 letters | 0.8 µs | 0.9 µs |

The larger run peaks at 5.5 GB, mostly for the index, which a bank that's only read never builds. Letters that aren't in the reference are far slower to add, at about 10 million a second. A growing bank also keeps them in memory, in case they recur.

## What's proved
- Growing the reference never changes how an earlier sequence decodes: any region has the same letters after any number of calls of `add` (proved.stet).
- A part of a stretch is chosen for the reference only if the chosen number of different sequences were each recorded as having all of it, and it has the minimum size. That those records are true, that the chosen letters are the ones appended, and that a stretch which recurs does get added, are only tested.
- `region` fails exactly when the id or the positions are out of range.
- No sequence, even in a loaded bank, counts on more of the reference than there is.

The proofs cover calls that return. They don't rule out a panic or an endless loop, and indexes are checked at run time.

## What's only tested
- Sequences and regions come back exactly. That's tested against a plain list, on generated sequences with unknown letters, lowercase, inversions and arbitrary bytes, and on ten billion letters in test/biobank.sh. The same list is searched for each stretch that's added, to count the sequences that have it.
- The suffix array and its search agree with plain versions.
- A saved bank loads with the same sequences, and goes on counting stretches where it left off. One that's cut short or has a bit flipped is refused, by a CRC-32 that's checked on every load.
