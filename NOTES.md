# Notes

## Open questions about the spec
- Is a failure's line only the word that SPEC.md gives, or may it say more? It is only the word,
  as in `usage` or `line 7: no-bin`, so that a script can match it exactly.
- Should a journal have to show that it's complete, say by a closing line? SPEC.md has none, and
  lets the last line go without an LF. So a journal that's cut short is answered as if it were
  whole: a final `pack B L17 3000` that's cut to `pack B L17 300` is accepted.
- Should a CR inside a line be refused? SPEC.md ends lines only at LF. So a journal whose lines end
  in CR alone, and whose first is a comment, is one long comment, and `check` says `ok 0 events`.

## Rules that must always hold
1. No lot that may hold the suspect wheat is left out of a recall, and no lot is recalled unless
   the journal links it to that delivery (P1).
2. Only a recorded complete cleanout clears a bin, and nothing clears a lot (P2). Forgetting to
   record a cleanout can only widen a recall (P5).
3. Nobody reworks more of a lot than is left of it (P3).
4. `forward`, `back` and `why` never disagree about a delivery and a lot (P4).
5. The chain that `why` prints is real: each record takes from where the one before put the wheat,
   with no complete cleanout between them (R9).
6. A journal with a bad line gives no answer at all, and no run changes the journal (P6).
7. An answer comes from every event of one version of the journal, and is printed whole. If the
   journal can't be read to its end or the output is lost, the run fails.
8. A report's weights are R8's sums, and its totals are those of the lines that it lists.

## Other rules that a user would notice
- A journal file may be appended to while it's being read. If it's rewritten or cut meanwhile, the
  run answers from one whole version or fails with `unreadable`, and can be tried again.
- There are no options, so `--help` is a `usage` failure, and a FILE may start with a dash.
- A comment may hold any bytes, even ones that aren't UTF-8.
- A byte-order mark isn't skipped: it is part of the first field, so line 1 fails with `time`.
