# Notes

## Open questions about the spec
1. May a file that only gains whole lines be `unreadable` once in a while? R15 says no. But an
   append moves a file's times just before its size, and until then it looks exactly like a
   half-done correction. If the writer is held up there until the reading ends, the run can't tell
   which it is without waiting, so rule 7 wins and it refuses. That was 1 run in 3,200 beside busy
   loggers. Is that acceptable, or may a run wait briefly?

## Rules that must always hold
1. No lot that may hold the suspect wheat is left out of a recall, and no lot is recalled unless
   the journal links it to that delivery (P1). A new name doesn't hide flour from a recall (R14).
2. Only a recorded complete cleanout clears a bin, and nothing clears a lot (P2). Forgetting to
   record a cleanout can only widen a recall (P5).
3. Nobody reworks, dispatches, destroys or relabels more of a lot than is in stock, and no customer
   returns more of it than they have (P3, R8).
4. `forward`, `back` and `why` never disagree about a delivery and a lot (P4).
5. The chain that `why` prints is real: each record takes from where the one before put the wheat,
   with no complete cleanout between them (R9).
6. A journal with a bad line gives no answer at all, and no run changes the journal (P6).
7. Within R15's three limits, an answer comes from every event of one whole version of the journal,
   never a mixture or half a line. It's printed whole. If the journal can't be read to its end or
   the output is lost, the run fails.
8. A report's weights are R8's sums, and its totals are those of the lines that it lists.
9. Every kilogram is accounted for. After every line, no stock or out is negative, and a lot's
   packed equals reworked plus destroyed plus out plus stock. In a recall, the customers' outs add
   up to the total's (P7).
10. `recall` lists exactly the lots and bins that `forward` lists for any of its deliveries, once
    each, and exactly the customers ever dispatched those lots (P8).
11. A dispatch, a return or a destroy changes nothing that `forward`, `back` or `why` finds (R11).
    On a journal without them or a relabel, those commands and `check` answer as they did before
    there were any, apart from `stray-cr`.
12. A relabel makes and loses no flour. FROM's stock falls by exactly what TO's rises, and no other
    lot's weights or customer's out change (P9). Nor does any bin (R13).
13. A journal with no relabel answers as it did before there were any, apart from `stray-cr`.
14. No journal with a CR inside a line gets an answer (P10).

## Other rules that a user would notice
- A failure's line is only the word that SPEC.md gives, as in `usage` or `line 7: no-bin`.
- Relabelled flour counts in both lots' packed, as reworked flour that's packed again does. So a
  total's packed can be more than was ever bagged, and its reworked is larger by as much.
- A file that's written during the reading and hasn't grown is `unreadable`, even if its bytes are
  the same. So is one that's touched or renamed. One that gets a new mode, owner or link, or is
  removed or replaced by another file, is answered.
- A file that has grown during the reading and doesn't end in LF is `unreadable`, unless its size is
  a multiple of 4,096 bytes. A write of whole lines can be seen half done there, so the new,
  unfinished line is left out and the rest is answered.
- There are no options, so `--help` is a `usage` failure, and a FILE may start with a dash.
- A comment needn't be UTF-8.
- A byte-order mark isn't skipped: it is part of the first field, so line 1 fails with `time`.
