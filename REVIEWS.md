# Reviews

## 2027-01-08, after assays

One bug, in the use of memory. I saw no wrong figure.

### What I tried
- 30,000 generated scenarios against a model written from SPEC.md, TICKET.md and NOTES.md. They mixed
  assays, corrections, voids, crashes, paper, ties, shuffled lines, CRLF, names such as `assay` and
  `weighed`, huge weights and times, up to 95% loss, and checkpoint intervals from 1 to 2^63 - 1. The
  piles, flags, amended and oversized tables, revised shipments and each ticket's chain of revisions
  all matched.
- Sixteen malformed assays, each refused with its line. An empty, doubled, missing or non-UTF-8 file, a
  folder, a full disk, and `random --print-scenario` piped into `run -` on 50 seeds.
- Large runs: 100,000 weighings, 99% loss, 200 stations, 1,000 piles, 200,000 amendments, and backlogs
  of weighings and of assays at a station that's down or disconnected.

### Bug: a restart with many amendments on paper takes gigabytes
The input is under 1 MB. A pile is built from 10,000 loads and shipped out. Then the lab's node is down
while the lab reports one assay for each load.

    awk 'function t(m) { return sprintf("%d:%02d", m / 60, m % 60) }
    BEGIN {
      n = 10000
      print "stations pit lab port"; print "piles north"
      for (i = 0; i < n; i++) print t(5 * i), "pit load north 40000 8000"
      for (i = 0; i < n; i++) print t(5 * (n + i)), "port ship north 40000"
      print t(10 * n), "lab crash"
      for (i = 1; i <= n; i++) print t(10 * n + i), "lab assay pit#" i, 14000
    }' > tmp/backlog.txt
    tmp/main run tmp/backlog.txt --quiet

**The right answer** is the summary, in about the 50 MB that the same file takes without its `lab crash`
line. The same assays are keyed in either way, and the ticket has them wait on paper as a matter of
course. README.md warns of memory only for hundreds of piles.

**The program** took 10 GB, even with `--quiet`, and 1.3 GB with `n = 2500`. It finished here, with 24 GB
to draw on. On a 2 MB file with 20,000 assays, whose loads and shipments alternate, I stopped it at 12 GB,
where the run without the crash takes 100 MB. Corrections on paper do the same. A station that's only
disconnected doesn't.

### For the owner to decide
1. **A mistyped assay undoes a good one.** A load of `40000 8000` is assayed at 14000, and then at
   140000. Its shipments go from 35% back to the 20% estimate, and the run exits with 0. The timeline
   shows an ordinary revision, and only the summary says that the assay wasn't counted. The ticket has
   the latest assay stand, which can't be done here. This is NOTES.md's open question. Should it be
   refused, or should the earlier assay stand?
2. **A shipment that's corrected to another pile isn't a revised shipment** if its figures stay the
   same. It gets no `revises` line, and shows only as a correction and in "Amended tickets". NOTES.md
   says so. Does "every shipment that it changes is reported" ask for more?
3. **A bare carriage return after a comment hides the next step.** In a file with mixed line endings,
   `# lab sheet<CR>09:00 lab assay pit#1 14000` drops the assay, and the run exits with 0. Should a bare
   CR end a line, or be refused?
4. **Assaying every load of a long-lived pile takes quadratic time,** since each assay revises the
   shipments after it. With loads and shipments in turn on one pile, 10,000 of each and 10,000 assays
   take 11 s, 20,000 take 48 s, and I stopped 50,000 after two minutes. README.md's 2 ms for an amended
   ticket leaves this work out. Is that fast enough?
