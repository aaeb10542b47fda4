# Flour lot recall tracer

Reads a mill's journal, and finds every packed lot that may hold a suspect wheat delivery, every bin
that's still affected, and the chain of records that shows it. SPEC.md gives the journal's format,
the rules and the exit codes.

## Running it

    stet build

    cat > tmp/journal.txt <<END
    2024-03-01T08:00 bin S1
    2024-03-01T08:00 bin F1
    2024-03-01T08:00 receive D1 S1 20000
    2024-03-01T09:00 move S1 F1 5000
    2024-03-01T10:00 pack F1 L1 3000
    2024-03-01T11:00 clean F1 complete
    END

    tmp/main check tmp/journal.txt       # is every line good?
    tmp/main forward D1 tmp/journal.txt  # which lots and bins does D1 affect?
    tmp/main back L1 tmp/journal.txt     # which deliveries affect L1?
    tmp/main why D1 L1 tmp/journal.txt   # which records link the two?

With no file, or `-`, it reads standard input. `forward` prints this:

    delivery D1
    lot L1 line 5 packed 3000 reworked 0 left 3000
    bin S1 line 3
    total lots 1 bins 1 left 3000

Each command holds the journal in memory, and takes time in proportion to it. A journal of ten
million events (420 MB) took about 5 seconds and 1.8 GB.

## What's proved
These hold for every list of events. Reading the journal's text into that list, and writing the
answers out as text, are only tested.

- Tracing a delivery finds a lot exactly when a chain of events links the two, with no complete
  cleanout of a linking bin in between (P1). It finds a bin exactly when such a chain ends there,
  and the bin has had no complete cleanout since.
- Each event changes what's affected exactly as P2 says, and each cause is the one that R7 gives.
- The search behind `back` finds the same deliveries and causes for a lot as tracing each one forward.
- The search behind `why` finds a chain exactly when the lot is affected. It's R9's chain, and each
  event in it takes from where the one before put the wheat, with no complete cleanout between.
- A rework is allowed exactly when it takes at most what's left, a refusal changes nothing, and
  reworked never passes packed (P3). Applying it to the right lot's weights is only tested.

It's also proved that the list of events is in line order. src/terms.stet defines the claims' terms.

## What's only tested
- The journal's format, which bad line and word are reported (R10), the arguments and the exit codes.
- The printed reports, with their order and totals. They're compared with a plain model's on random
  journals, and P4, P5 and P6 are tested on such journals too.
- Real files and pipes, lost output and large journals, by the scripts in test/.

## What's checked at run time
The program can't write any file, and can read only those that its command line names. Weights are
added in 128 bits, and an overflow would stop the program, though no journal that fits in memory
can cause one.
