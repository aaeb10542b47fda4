# Notes

## Open questions about the spec
1. Does a relabel carry suspect wheat to TO? The ticket on relabelling doesn't say. The bags hold
   the same flour, so rule 1 below requires it, and SPEC.md's R14 now says so: all of TO is affected
   by whatever affects FROM at that moment. So a few bags that make up a pallet bring that whole
   lot, and all its customers, into a recall. As with a rework, bags that were relabelled before
   FROM became affected pass nothing on. Is that what the owner wants?

## Rules that must always hold
1. No lot that may hold the suspect wheat is left out of a recall, and no lot is recalled unless
   the journal links it to that delivery (P1). A new name doesn't hide flour from a recall (R14).
2. Only a recorded complete cleanout clears a bin, and nothing clears a lot (P2). Forgetting to
   record a cleanout can only widen a recall (P5).
3. Nobody reworks, dispatches, destroys or relabels more of a lot than is in stock, and no customer
   returns more of it than they have (P3, R8).
4. `forward`, `back` and `why` never disagree about a delivery and a lot (P4).
5. The chain that `why` prints is real: each record takes from where the one before put the wheat,
   with no complete cleanout between them (R9).
6. A journal with a bad line gives no answer at all, and no run changes the journal (P6).
7. An answer comes from every event of one version of the journal, and is printed whole. If the
   journal can't be read to its end or the output is lost, the run fails.
8. A report's weights are R8's sums, and its totals are those of the lines that it lists.
9. Every kilogram is accounted for. After every line, no stock or out is negative, and a lot's
   packed equals reworked plus destroyed plus out plus stock. In a recall, the customers' outs add
   up to the total's (P7).
10. `recall` lists exactly the lots and bins that `forward` lists for any of its deliveries, once
    each, and exactly the customers ever dispatched those lots (P8).
11. A dispatch, a return or a destroy changes nothing that `forward`, `back` or `why` finds (R11).
    On a journal without them or a relabel, those commands and `check` answer as they did before
    there were any, apart from `stray-cr`.
12. A relabel makes and loses no flour. FROM's stock falls by exactly what TO's rises, and no other
    lot's weights or customer's out change (P9). Nor does any bin (R13).
13. A journal with no relabel answers as it did before there were any, apart from `stray-cr`.
14. No journal with a CR inside a line gets an answer (P10).

## Other rules that a user would notice
- A failure's line is only the word that SPEC.md gives, as in `usage` or `line 7: no-bin`.
- Relabelled flour counts in both lots' packed, as reworked flour that's packed again does. So a
  total's packed can be more than was ever bagged, and its reworked is larger by as much.
- A journal needs no closing line, so one that's cut short is answered as if it were whole.
- A journal file may be appended to while it's being read. If it's rewritten or cut meanwhile, the
  run answers from one whole version or fails with `unreadable`, and can be tried again.
- There are no options, so `--help` is a `usage` failure, and a FILE may start with a dash.
- A comment needn't be UTF-8.
- A byte-order mark isn't skipped: it is part of the first field, so line 1 fails with `time`.
