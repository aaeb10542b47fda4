# Notes

## Rules that must always hold
1. No lot that may hold the suspect wheat is left out of a recall, and no lot is recalled unless
   the journal links it to that delivery (P1). A new name doesn't hide flour from a recall (R14).
2. Only a recorded complete cleanout clears a bin, and nothing clears a lot (P2). Forgetting to
   record a cleanout can only widen a recall (P5). A dispatch, a return or a destroy changes nothing
   that `forward`, `back` or `why` finds (R11), and a relabel changes no bin (R13).
3. Every kilogram is accounted for (R8, P3, P7, P9). Nobody takes more of a lot than is in stock or
   returns more of it than they have, so no stock or out is ever negative. After every line, a lot's
   packed equals reworked plus destroyed plus out plus stock. A relabel lowers FROM's stock by
   exactly what it raises TO's, and changes no other lot's weights or customer's out. A report's
   weights are R8's sums, its totals are those of the lines that it lists, and in a recall the
   customers' outs add up to the total's.
4. The commands never disagree. `forward`, `back` and `why` say the same of a delivery and a lot
   (P4). `recall` lists exactly the lots and bins that `forward` lists for any of its deliveries,
   once each, and exactly the customers ever dispatched those lots (P8).
5. The chain that `why` prints is real: each record takes from where the one before put the wheat,
   with no complete cleanout between them (R9).
6. A journal with a bad line, or with a CR inside any line, gives no answer at all, and no run
   changes the journal (P6, P10).
7. Within R15's three limits, an answer comes from every event of one whole version of the journal,
   never a mixture or half a line. It's printed whole. If the journal can't be read to its end or
   the output is lost, the run fails.

## Other rules that a user would notice
- A failure's line is only the word that SPEC.md gives, as in `usage` or `line 7: no-bin`.
- A file that's written during the reading and hasn't grown is `unreadable`, even if its bytes are
  the same. So is one that's touched or renamed. One that gets a new mode, owner or link, or is
  removed or replaced by another file, is answered.
- A file that has grown during the reading and doesn't end in LF is `unreadable`, unless its size is
  a multiple of 4,096 bytes. A write of whole lines can be seen half done there, so the new,
  unfinished line is left out and the rest is answered.
- There are no options, so `--help` is a `usage` failure, and a FILE may start with a dash.
- A byte-order mark isn't skipped: it is part of the first field, so line 1 fails with `time`.
