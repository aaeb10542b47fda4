# Flour lot recall tracer

This program is for a mill's quality manager, when a delivery of wheat turns out to be suspect. It
reads the mill's journal, and says which packed lots may hold that wheat, which bins are still
affected, which customers to call, and where every kilogram went. It errs towards recall: only a
recorded complete cleanout clears a bin, and nothing clears a lot.

SPEC.md gives the journal's format, the rules and the exit codes.

## Running a recall
In the project's folder, build the program, write a small journal, and recall the delivery D1:

```sh
stet build

cat > tmp/journal.txt <<END
2024-03-01T08:00 bin S1
2024-03-01T08:00 bin F1
2024-03-01T08:00 receive D1 S1 20000
2024-03-01T09:00 move S1 F1 5000
2024-03-01T10:00 pack F1 L1 3000
2024-03-01T11:00 clean F1 complete
2024-03-02T08:00 dispatch L1 Ash 1000
2024-03-03T08:00 return Ash L1 400
2024-03-03T09:00 destroy L1 50
END

tmp/main recall D1 tmp/journal.txt
```

The recall prints this:

```text
delivery D1
lot L1 line 5 packed 3000 reworked 0 destroyed 50 out 600 stock 2350
bin S1 line 3
customer Ash lots 1 out 600
sent L1 first 2024-03-02T08:00 last 2024-03-02T08:00 dispatched 1000 returned 400 out 600
total lots 1 bins 1 customers 1 packed 3000 reworked 0 destroyed 50 out 600 stock 2350
```

The wheat reached the lot L1 on line 5 of the journal. There are 2,350 kg of it to hold on site, and
the customer Ash has 600 kg. The bin S1 is still affected, but F1 isn't, since it was cleaned out.

To recall several deliveries at once, join their names with commas, as in `recall D1,D2`.

A recall also follows flour that changes its name. The event `relabel L1 OWN 200` puts 200 kg of
L1's stock under the name OWN, which may be a new lot or an existing one. Whatever affects L1 at
that moment then affects all of OWN. The weight counts in L1's `reworked` and in OWN's `packed`, as
it does for flour that's reworked and packed again. So a total's `packed` can be more than was ever
bagged, and its `reworked` is larger by as much.

## The other commands

```sh
tmp/main check tmp/journal.txt       # Is every line good?
tmp/main forward D1 tmp/journal.txt  # Which lots and bins does D1 affect?
tmp/main back L1 tmp/journal.txt     # Which deliveries affect L1?
tmp/main why D1 L1 tmp/journal.txt   # Which records link the two?
```

`forward` prints each lot's `left`, which includes flour that has been dispatched or destroyed. For
what's on site, use the `stock` that `recall` prints.

With no file, or with `-`, any command reads standard input. Each holds the journal in memory, and
takes time in proportion to it. A journal of ten million events (420 MB) took about 5 seconds and
1.9 GB, whether `recall` named one delivery or 900. One of that size with 1.7 million customers took
about 6 seconds and 2.3 GB.

## A journal that's being written
A file that's written during a run gives one whole version's answer or `unreadable`, whether it's
named or redirected to standard input. After `unreadable`, run the command again. A file that only
gains whole lines is answered, apart from a rare `unreadable` when an append has only just begun.

In these three cases an answer can miss a lot or a customer, with no warning:
- **Standard input that's partly read, or open for writing too (`<> FILE`), is taken as it comes,
  like a pipe.** Name the file, or use a plain `< FILE`.
- **A journal that's cut short or half saved is answered as it stands, wherever nothing tells it
  from a file at rest or one that gained whole lines.** A last line needs no LF, so a cut
  `dispatch L Ash 1000` can count as 100 kg. That can happen if a command that pipes the journal in
  dies, if a save began before the run and is paused while it reads, if an unfinished save has made
  the file longer, or if a correction is half done while another program appends whole lines. So let
  a save, a copy or a correction finish before you ask. Better still, save under another name and
  rename that over the journal, and have a logger write each line in one piece.
- **An event that's appended to a last comment with no LF is part of that comment.** End every
  comment with LF, and check that the journal ends in one before you append.

A comment that holds a CR, besides one at its end, is refused with `stray-cr`, since an event could
hide behind it. Change that CR to LF, or delete it.

## What's proved
These hold for every journal, from the bytes that were read to the report that's printed.

- **A recall misses nothing and adds nothing.** It lists a lot exactly when a chain of events links
  it to one of the deliveries, with no complete cleanout of a linking bin in between. It lists a bin
  exactly when such a chain ends there and no complete cleanout follows. It lists exactly the
  customers who were ever sent those lots. Relabelling affected flour doesn't hide it, and
  forgetting to record a cleanout can only widen a recall.
- **Every kilogram is accounted for.** The weights are the journal's sums, and the totals are those
  of the lines listed. Nobody takes more than is in stock or returns more than they have, and a
  relabel makes and loses no flour.
- **The commands agree with each other.** `forward`, `back`, `why` and `recall` find the same links,
  and the chain that `why` prints is a real one.
- **A run that succeeds has printed the whole report** that was asked for, with the words, order,
  times and line numbers that SPEC.md gives, and nothing else.
- **A journal with a bad line gets no answer,** and a good line is never called bad. The first bad
  line is the one that's found, and a CR inside any line makes it bad. No event is dropped, repeated
  or made up. A good journal is answered unless a delivery or a lot that you named isn't in it, or
  the output can't be written.
- **If a file at rest is answered, the answer is from all of it.** A regular file is answered only
  if a second reading finds the same bytes, and at most an unfinished last line is left out.
- **The program changes no file and never panics,** and no total overflows. Once it has read a
  journal, checking and answering it always ends. Its own code uses no clock, randomness or
  environment variable.

The proofs trust Stet's own library to read and write bytes. They don't say how long a run takes, or
cover running out of memory, which ends a run with exit 102. They compare the code with SPEC.md's
rules written out a second time, so a misreading that's in both would pass. For that reason the
tests check examples too, and compare the reports with a plain model's on random journals.

## What's only tested
- The tests check which command lines are refused, and that the right file or standard input is
  read.
- They check each failure's message and exit code, and which failure comes first.
- They check that a journal which arrives slowly is read to its end, and that a disk which fails
  partway gives `unreadable`.
- They check that a file which is written during a run gives one whole version's answer or
  `unreadable`, and that one which is at rest or only gains whole lines is answered.
- The scripts in test/ try real files and pipes, lost output, and large journals, on which a recall
  of 10,000 deliveries has to finish in good time.

## What's checked at run time
The runtime lets the program read only the files that its command line names. It can't write a file,
use the network or run another program. The runtime itself draws random bytes as it starts, and
reads a few STET_ variables: `STET_ACCESS_LIMITS=report-only` turns these checks into warnings.

## Changing the program
NOTES.md has the rules that must always hold. Check a change with `stet prove --thorough` and
`stet test --thorough --scripts`. The files in src/ are of four kinds:

- **The code** starts in main.stet, which takes the arguments. reading.stet gets a file's bytes,
  syntax.stet and journal.stet check them, tracing.stet and origins.stet follow the wheat, and
  reports.stet writes the answer.
- **The rules that it's proved against** are in grammar.stet, validity.stet, terms.stet and
  wording.stet. Like the model in model.tests, they must call none of the code that they check.
- **The lemmas** that support a module are in its `_proof` part. promises.stet goes on from the
  rules to what a quality manager relies on.
- **The tests** of the whole program are in commands.tests, main.tests and reading.tests. Shared
  helpers are in samples.tests and tool.tests.
