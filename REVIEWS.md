# Reviews

## 2027-01-06, of e13b547 (with `relabel`)
No bug found, apart from gaps that README.md or NOTES.md already names. Those are listed below.

### What I tried
- All five commands on 2,500 random journals, against a model written for this review from SPEC.md.
  The journals had every verb, every word of R10, names shared between the four sets, mixed line
  endings and years from 0001 to 9999. Output, error line and exit code always agreed.
- Odd arguments and file names, links, named pipes, a socket, a terminal, slow writers and readers,
  and the program piped into itself.
- A 40 MB journal that was rewritten, cut, replaced, removed or appended to while it was being read.
  Except in gap 1, each run answered from one whole version or failed with `unreadable`.
- Ten million events with two million lots and a million customers. Each command took 4 to 11 s and
  at most 2.2 GB, and `recall` took about as long for 900 deliveries as for one. A line of over 4 GB
  was read too. Running out of memory gave exit 102 and no answer.

### For the owner to decide
Events are shown without their TIME.

1. **Some saves during a run aren't noticed, and give a wrong answer with exit 0.** README.md names
   these cases, but NOTES.md promises one whole version with no exception (rule 7).
   - Input: `bin B`, `receive D1 B 1`, 40 MB of comments, `pack B L 5`, `receive E1 B 1`,
     `pack B L 5`. While `back L` is reading it, overwrite D1 with D2 and E1 with E2, in place.
   - Right answer: D1 and E1, or D2 and E2, or `unreadable`.
   - The program listed D1 and E2, in 12 runs out of 12, in each of three cases: the save kept the
     file's size and modification time; standard input was open for writing too (`<> FILE`); or
     standard input was partly read already. In the last two, cutting the file also went unnoticed.
   - All three are unusual. Should they be caught, or should rule 7 allow them?
2. **Bags relabelled before their lot became affected aren't recalled.** This is NOTES.md's open
   question. After `bin B`, `pack B L 10`, `relabel L OWN 5`, `receive D B 1`, `pack B L 5`,
   `recall D` lists L and not OWN. In the other direction, relabelling 1 kg of an affected lot to
   OWN recalls a customer's 1,000 kg of OWN that had already left. Both follow R14, which the owner
   hasn't confirmed.
3. **A damaged journal can hide a customer, with exit 0.** The owner accepted both of these before
   there was a `recall`, so this is only to show what they now cost. Take `bin B`, `receive D B 1`,
   `pack B L 3000`, `dispatch L Ash 1000`.
   - Without the last line, `recall D` has no customer and 3,000 kg in stock. Without just the last
     two bytes, it says that Ash has 100 kg.
   - If a comment just before the dispatch ends in CR alone, it swallows the dispatch, and Ash isn't
     listed.

### What's called proved
I read each sentence under "What's proved" in README.md against its claims, and found no rule that
they fail to support. Its opening line could be taken to cover reading the file and the line on
standard error, which are only tested.
