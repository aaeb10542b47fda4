# Reviews

## 2027-01-06, of e13b547 (with `relabel`)
No bug found, apart from gaps that README.md or NOTES.md already names. Those are listed below.

### What I tried
- All five commands on 2,500 random journals, against a model written for this review from SPEC.md.
  The journals had every verb, every word of R10, names shared between the four sets, mixed line
  endings and years from 0001 to 9999. Output, error line and exit code always agreed.
- Odd arguments and file names, links, named pipes, a socket, a terminal, slow writers and readers,
  and the program piped into itself.
- A 40 MB journal that was rewritten, cut, replaced, removed or appended to while it was being read.
  Except in gap 1, each run answered from one whole version or failed with `unreadable`.
- Ten million events with two million lots and a million customers. Each command took 4 to 11 s and
  at most 2.2 GB, and `recall` took about as long for 900 deliveries as for one. A line of over 4 GB
  was read too. Running out of memory gave exit 102 and no answer.

### For the owner to decide
Events are shown without their TIME.

1. **Some saves during a run aren't noticed, and give a wrong answer with exit 0.** README.md names
   these cases, but NOTES.md promises one whole version with no exception (rule 7).
   - Input: `bin B`, `receive D1 B 1`, 40 MB of comments, `pack B L 5`, `receive E1 B 1`,
     `pack B L 5`. While `back L` is reading it, overwrite D1 with D2 and E1 with E2, in place.
   - Right answer: D1 and E1, or D2 and E2, or `unreadable`.
   - The program listed D1 and E2, in 12 runs out of 12, in each of three cases: the save kept the
     file's size and modification time; standard input was open for writing too (`<> FILE`); or
     standard input was partly read already. In the last two, cutting the file also went unnoticed.
   - All three are unusual. Should they be caught, or should rule 7 allow them?
2. **Bags relabelled before their lot became affected aren't recalled.** This is NOTES.md's open
   question. After `bin B`, `pack B L 10`, `relabel L OWN 5`, `receive D B 1`, `pack B L 5`,
   `recall D` lists L and not OWN. In the other direction, relabelling 1 kg of an affected lot to
   OWN recalls a customer's 1,000 kg of OWN that had already left. Both follow R14, which the owner
   hasn't confirmed.
3. **A damaged journal can hide a customer, with exit 0.** The owner accepted both of these before
   there was a `recall`, so this is only to show what they now cost. Take `bin B`, `receive D B 1`,
   `pack B L 3000`, `dispatch L Ash 1000`.
   - Without the last line, `recall D` has no customer and 3,000 kg in stock. Without just the last
     two bytes, it says that Ash has 100 kg.
   - If a comment just before the dispatch ends in CR alone, it swallows the dispatch, and Ash isn't
     listed.

### What's called proved
I read each sentence under "What's proved" in README.md against its claims, and found no rule that
they fail to support. Its opening line could be taken to cover reading the file and the line on
standard error, which are only tested.

## 2027-01-06, of 2513b5a (a second look at the same code)
Two bugs, both in a journal file that's written during a run. I found none with a file at rest.
Events are shown without their TIME, which is 2024-03-01T08:00 throughout.

### Bugs
1. **A correction that starts during a run, and is still under way when the reading ends, can give
   `not affected` for an affected lot.**
   - Input: `bin A`, `bin B`, 4 MB of comments, `receive D A 1`, `pack A L 5`, `dispatch L Ash 5`.
     Start `why D L FILE`. Once it has begun to read (`rchar` in /proc/PID/io passes 50,000), open
     the file without truncating it, overwrite the receive's A with B, wait 0.1 s, and overwrite the
     pack's A with B.
   - Right answer: the chain through A, the chain through B, or `unreadable`. D reaches L in both
     versions, and NOTES.md says that if a file is "rewritten or cut meanwhile, the run answers from
     one whole version or fails" (see also its rule 7).
   - The program printed `not affected` with exit 0, in 20 runs out of 20. `recall D < FILE` listed
     no lot and no customer, also in 20 out of 20. It was the same with 40 MB.
   - README.md's exceptions don't cover this, and nor does gap 1 above. The save starts after the
     run does, it changes the modification time, and the file is named or is plain standard input.
   - It needs a slow writer that overwrites in place. With 40 MB, a pause of 0.05 s was enough for a
     mixed answer from `back`, and 0.01 s wasn't. `cp` over the file gave `unreadable` every time.
2. **A line that's being appended is read half written, which gives a wrong weight or blames a good
   journal.**
   - Input: `bin B`, `receive D B 1`, `pack B L 3000`, 4 MB of comments. Start `recall D FILE`. Once
     it has begun to read, append `dispatch L Ash 1000` and its LF in two writes 0.1 s apart, the
     second being the last two bytes.
   - Right answer: no customer, or Ash with 1,000 kg out (or at worst `unreadable`). The journal was
     whole when the run began. NOTES.md says that it "may be appended to while it's being read", and
     README.md that "appending to it does no harm".
   - The program printed `dispatched 100 returned 0 out 100` for Ash and `stock 2900`, with exit 0,
     in 20 runs out of 20. With the last 12 bytes in the second write, it gave exit 4 and
     `line 40004: missing` every time.
   - Any logger with a block buffer splits lines like this. I ran `forward D` on 40 MB while a C
     program kept appending `pack B L 1000` by `fputs`. Of 150 runs, 131 gave exit 4, 15 gave a wrong
     weight with exit 0, and 4 were right. That logger was started before the run, so those figures
     overlap the known gap about a journal that's cut short.
   - A writer that flushed whole lines did no harm, and nor did a quick `cat`, `awk`, `sed` or `grep`.

### What else I tried
- A report of 2.3 GB, from 15 million dispatches. It came out whole in 27 s, and the same through
  pipes. A `recall` of 19,001 deliveries worked too. The system refuses a list of 29,001 as too long.
- Twelve families of 400,000 names meant to upset a hash or a sort, with every bin cleaned out and
  affected again. `recall`, `back` and `why` each took under 5 s.
- Non-blocking pipes, signals while reading and writing, a locked journal, a limit on the output's
  size, and errors injected into the calls that open, read and write. No run exited with 0 unless it
  had printed the whole report.
- Paths with `/./`, `..` after a link or 3,000 characters, and a deleted file that's still open. Each
  read the file that it named. UTF-16, gzip, trailing NULs and a journal joined to itself are refused.
- I read the claims' grammar, rules and wording against SPEC.md, and found no difference.

### For the owner to decide
The three gaps above still stand. Gap 3 has one more form: if a journal ends in a comment with no LF,
the next event that's appended becomes part of that comment. After `# end of day` with no LF, an
appended `dispatch L Ash 1000` leaves Ash out of `recall D`, with exit 0. That follows SPEC.md.
