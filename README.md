# Flour lot recall tracer

Reads a mill's journal, and finds every packed lot that may hold a suspect wheat delivery, every bin
that's still affected, and the chain of records that shows it. Its recall list adds the customers to
call, and where every kilogram went. SPEC.md gives the journal's format, the rules and the exit
codes.

## Running it

    stet build

    cat > tmp/journal.txt <<END
    2024-03-01T08:00 bin S1
    2024-03-01T08:00 bin F1
    2024-03-01T08:00 receive D1 S1 20000
    2024-03-01T09:00 move S1 F1 5000
    2024-03-01T10:00 pack F1 L1 3000
    2024-03-01T11:00 clean F1 complete
    2024-03-02T08:00 dispatch L1 Ash 1000
    2024-03-03T08:00 return Ash L1 400
    2024-03-03T09:00 destroy L1 50
    END

    tmp/main check tmp/journal.txt       # is every line good?
    tmp/main forward D1 tmp/journal.txt  # which lots and bins does D1 affect?
    tmp/main back L1 tmp/journal.txt     # which deliveries affect L1?
    tmp/main why D1 L1 tmp/journal.txt   # which records link the two?
    tmp/main recall D1 tmp/journal.txt   # whom to call, and what to hold? Or D1,D2 for several

With no file, or `-`, it reads standard input. `forward` prints this:

    delivery D1
    lot L1 line 5 packed 3000 reworked 0 left 3000
    bin S1 line 3
    total lots 1 bins 1 left 3000

Its `left` includes flour that has been dispatched or destroyed. `recall` shows what's on site, as
`stock`:

    delivery D1
    lot L1 line 5 packed 3000 reworked 0 destroyed 50 out 600 stock 2350
    bin S1 line 3
    customer Ash lots 1 out 600
    sent L1 first 2024-03-02T08:00 last 2024-03-02T08:00 dispatched 1000 returned 400 out 600
    total lots 1 bins 1 customers 1 packed 3000 reworked 0 destroyed 50 out 600 stock 2350

`relabel L1 OWN 200` puts 200 kg of L1's stock under the name OWN, which may be a new lot or an
existing one. The weight counts in L1's `reworked` and in OWN's `packed`. Whatever affects L1 at that
moment then affects all of OWN, so a recall lists OWN and its customers too.

Each command holds the journal in memory, and takes time in proportion to it. A journal of ten
million events (420 MB) took about 5 seconds and 1.9 GB, whether `recall` named one delivery or 900.
One of that size with 1.7 million customers took about 6 seconds and 2.3 GB.

## A journal that's being written
A file that's written during a run gives one whole version's answer or `unreadable`, whether it's
named or redirected to standard input. After `unreadable`, run the command again. A file that only
gains whole lines is answered, unless an append has moved its times and not yet added a byte, which
is rare and looks like a half-done correction.

In these cases an answer can miss a lot or a customer, with no warning:
- **Standard input that's partly read, or open for writing too (`<> FILE`), is taken as it comes,
  like a pipe.** Name the file, or use a plain `< FILE`.
- **A journal that's cut short or half saved is answered as it stands, wherever nothing tells it
  from a file at rest or one that gained whole lines.** A last line needs no LF, so a cut
  `dispatch L Ash 1000` can count as 100 kg. That can happen if a command that pipes the journal in
  dies, if a save began before the run and is paused while it reads, or if an unfinished save has
  made the file longer. So let a save or a copy finish before you ask. Better still, save under
  another name and rename that over the journal, and have a logger write each line in one piece.
- **An event that's appended to a last comment with no LF is part of that comment.** End every
  comment with LF, and check that the journal ends in one before you append.

A comment that holds a CR, besides one at its end, is refused with `stray-cr`, since an event could
hide behind it. Change that CR to LF, or delete it.

## What's proved
The proofs run from the bytes that were read to the report that's printed, for every journal. Getting
those bytes is partly proved, and printing a failure's line is only tested. Numbers such as R8 and P3
are SPEC.md's rules and promises.

**Reading a file**
- If a file is answered, and its bytes, size and times stayed the same, the answer is from all of it.
- A regular file is answered only if a second reading finds the same bytes. Of those, at most a last
  line with no LF is left out.

**Checking the journal**
- Each line that isn't blank or a comment becomes exactly one event, in order, with that line's
  number, verb and fields. No event is dropped, repeated or made up.
- A journal is refused exactly when it has a bad line. The refusal has the first bad line's number
  and R10's word for it.
- No journal with a CR inside a line gets an answer (P10).
- A rework, a dispatch, a destroy or a relabel that's otherwise good is allowed exactly when it takes
  at most the lot's stock, and a return when it brings at most that customer's out for the lot. A
  refusal changes no weight, and reworked never passes packed (P3). Each lot's weights, and each
  customer's, are R8's sums.
- After every line of a journal that's accepted, no stock or out is negative, and a lot's packed is
  its reworked, destroyed, out and stock together (P7).
- `relabel FROM TO KG` moves exactly KG from FROM's stock to TO's. That weight is added to FROM's
  reworked and to TO's packed. No other lot's weights change, and no customer's out (P9).

**Tracing**
- Tracing a delivery finds a lot exactly when a chain of events links the two, with no complete
  cleanout of a linking bin in between (P1). It finds a bin exactly when such a chain ends there,
  and the bin has had no complete cleanout since.
- A bin or a lot becomes affected exactly when it takes in the delivery, or anything from an affected
  bin or lot. Only a complete cleanout clears a bin, and nothing clears a lot (P2). So a dispatch, a
  return or a destroy spreads nothing and clears nothing (R11).
- A cause line is the line that first affected the lot, or that first affected the bin since its last
  complete cleanout (R7).
- If a lot is affected when some of its bags are relabelled, `forward` lists the lot that they join,
  whatever happens later. A relabel affects no other lot, and no bin (R13, R14).
- Taking a `clean` out of the events leaves every affected lot and bin affected (P5).

**The reports**
- `forward` lists every affected lot and bin, once each and in byte order, and nothing else. Each
  has its cause line, and each lot has R8's weights. The counts are those of the lists, and the
  total is the sum of the listed lots' left. So a lot that any chain links to the delivery has a
  line.
- `back` lists exactly the deliveries that affect the lot, once each and in byte order, with the
  cause lines that `forward` gives. `why` prints a chain exactly when the lot is affected. So the
  three agree (P4).
- `why`'s chain is R9's, and each event in it takes from where the one before put the wheat, with no
  complete cleanout between.
- `recall` lists each named delivery once, and exactly the lots and bins that `forward` lists for
  any of them, once each and in byte order, with the smallest of their cause lines (P8). Each lot
  has R8's weights, and the total line has the lists' counts and the listed lots' sums.
- `recall` lists exactly the customers who were ever dispatched those lots, once each, by largest
  out and then by name (P8). Each has a line for every such lot, with R8's weights and the times of
  the first and last dispatch. The customers' outs add up to the total's (P7).
- `check` prints the number of events.
- A query is refused exactly when a delivery that it names is never received or its lot is never
  packed, and the delivery is checked first.

**The whole program**
- A run that exits with 0 has printed the whole report for the query that was typed, and nothing
  else.
- A run fails only if its command line, its journal or its query is refused, or reading or writing
  fails.
- It exits with 4 exactly when it has read a journal with a bad line. Only a run that exits with 0
  or 6 writes to standard output, and none changes a file (P6).
- It never panics, and no weight or total overflows. Checking and answering a journal that has been
  read always ends.
- Its own code uses no clock, randomness or environment variable.

### Where the proofs stop
They take the bytes that were read to be the journal, and trust std's writer with the report. They
don't cover running out of memory, which ends a run with exit 102, or say how long a run takes.

The proofs compare the code with SPEC.md's rules, written out again in src/grammar.stet (a line),
src/validity.stet (R10), src/terms.stet (tracing and weights) and src/wording.stet (the reports). A
misreading of SPEC.md that's in both those and the code would pass, so the tests check examples too.

## What's only tested
- Which command lines are refused, and that the named file or standard input is the one that's read.
- The line on standard error, which of exits 2, 3, 5 and 6 a failure gets, and the failures' order.
- That a journal is read to its end, even if it arrives slowly, and that a disk which fails partway
  gives `unreadable` and no answer.
- That a file which is written during a run gives one whole version's answer or `unreadable`, and
  that one which is at rest or only gains whole lines is answered (R15). The tests put up to four
  random writes among a run's file operations, and test/live.sh writes to a real file.
- That `recall` with 10,000 deliveries finishes in good time on a large journal.
- Real files and pipes and large journals, by the scripts in test/. They try exit 6 on a full
  device, a closed output, a pipe whose reader has gone and one whose reader leaves partway.

The reports are also compared with a plain model's on random journals, and P4 to P8 and R11 are
tested on such journals too. So is that `forward`, `back` and `recall` treat a relabel as a rework
and a pack through a bin of its own.

## What's checked at run time
The runtime lets the program read only the files that its command line names. It can't write a file,
use the network or run another program. The runtime itself draws random bytes as it starts, and
reads a few STET_ variables: `STET_ACCESS_LIMITS=report-only` turns these checks into warnings.
