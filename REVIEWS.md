# Reviews

The bugs in the two reviews of 2027-01-08 are fixed, and their questions are settled in NOTES.md and README.md.

## 2027-01-08, after assays

One bug, in the use of memory. I saw no wrong figure.

### What I tried
- 30,000 generated scenarios against a model written from SPEC.md, TICKET.md and NOTES.md. They mixed
  assays, corrections, voids, crashes, paper, ties, shuffled lines, CRLF, names such as `assay` and
  `weighed`, huge weights and times, up to 95% loss, and checkpoint intervals from 1 to 2^63 - 1. The
  piles, flags, amended and oversized tables, revised shipments and each ticket's chain of revisions
  all matched.
- Sixteen malformed assays, each refused with its line. An empty, doubled, missing or non-UTF-8 file, a
  folder, a full disk, and `random --print-scenario` piped into `run -` on 50 seeds.
- Large runs: 100,000 weighings, 99% loss, 200 stations, 1,000 piles, 200,000 amendments, and backlogs
  of weighings and of assays at a station that's down or disconnected.

### Bug: a restart with many amendments on paper takes gigabytes
The input is under 1 MB. A pile is built from 10,000 loads and shipped out. Then the lab's node is down
while the lab reports one assay for each load.

    awk 'function t(m) { return sprintf("%d:%02d", m / 60, m % 60) }
    BEGIN {
      n = 10000
      print "stations pit lab port"; print "piles north"
      for (i = 0; i < n; i++) print t(5 * i), "pit load north 40000 8000"
      for (i = 0; i < n; i++) print t(5 * (n + i)), "port ship north 40000"
      print t(10 * n), "lab crash"
      for (i = 1; i <= n; i++) print t(10 * n + i), "lab assay pit#" i, 14000
    }' > tmp/backlog.txt
    tmp/main run tmp/backlog.txt --quiet

**The right answer** is the summary, in about the 50 MB that the same file takes without its `lab crash`
line. The same assays are keyed in either way, and the ticket has them wait on paper as a matter of
course. README.md warns of memory only for hundreds of piles.

**The program** took 10 GB, even with `--quiet`, and 1.3 GB with `n = 2500`. It finished here, with 24 GB
to draw on. On a 2 MB file with 20,000 assays, whose loads and shipments alternate, I stopped it at 12 GB,
where the run without the crash takes 100 MB. Corrections on paper do the same. A station that's only
disconnected doesn't.

### For the owner to decide
1. **A mistyped assay undoes a good one.** A load of `40000 8000` is assayed at 14000, and then at
   140000. Its shipments go from 35% back to the 20% estimate, and the run exits with 0. The timeline
   shows an ordinary revision, and only the summary says that the assay wasn't counted. The ticket has
   the latest assay stand, which can't be done here. This is NOTES.md's open question. Should it be
   refused, or should the earlier assay stand?
2. **A shipment that's corrected to another pile isn't a revised shipment** if its figures stay the
   same. It gets no `revises` line, and shows only as a correction and in "Amended tickets". NOTES.md
   says so. Does "every shipment that it changes is reported" ask for more?
3. **A bare carriage return after a comment hides the next step.** In a file with mixed line endings,
   `# lab sheet<CR>09:00 lab assay pit#1 14000` drops the assay, and the run exits with 0. Should a bare
   CR end a line, or be refused?
4. **Assaying every load of a long-lived pile takes quadratic time,** since each assay revises the
   shipments after it. With loads and shipments in turn on one pile, 10,000 of each and 10,000 assays
   take 11 s, 20,000 take 48 s, and I stopped 50,000 after two minutes. README.md's 2 ms for an amended
   ticket leaves this work out. Is that fast enough?

## 2027-01-08, a second look

The memory bug above is still there, and it needs no amendments. I saw no wrong figure, and no other bug.

### What I tried
- How much history was replayed, which the last review didn't compare. I ran 20,000 generated scenarios
  against a model of the nodes, on a perfect network, with outages, crashes, paper, backdated tickets,
  amendments and checkpoint intervals from 1 to 16. Every `gets`, `restarts`, `revises` and `sees` line
  matched, as did the first estimates, "History replayed" and the counts of messages. The model follows
  the program's choice of peers and placing of checkpoints, so it doesn't judge those.
- That a run without assays "prints what it does today, as fast". 3,000 random runs with mixed options
  printed the same bytes as a build of ce1730c, and three large ones took about the same time and memory.
- The edges of the options. Files reached through a link or a pipe, odd file names, closed input and
  output, a scenario cut off at every byte, and Chinese, Arabic and accented names.
- Large runs: archives keyed in all at once or newest first, 10,000 steps in one second, a link that
  keeps dropping, delays of a day, and 1,000 stations.

### Bug: a restart with many backdated weighings on paper takes gigabytes too
The input is 0.8 MB, and has no amendment. A stack of old load tickets turns up while the pit's node is
down, after the pile has been shipped from.

    awk 'function t(m) { return sprintf("%d:%02d", m / 60, m % 60) }
    BEGIN {
      n = 10000
      print "stations pit port"; print "piles north"; print "0:00 pit load north", 40000 * n, 8000 * n
      for (i = 1; i <= n; i++) print t(5 * (n + i)), "port ship north 40000"
      print t(10 * n + 60), "pit crash"
      for (i = 1; i <= n; i++) print t(10 * n + 60 + i), "pit load north 40000 14000 weighed", t(5 * i)
    }' > tmp/backdated.txt
    tmp/main run tmp/backdated.txt --quiet

**The right answer** is the summary, in about the 31 MB that the same file takes without its `pit crash`
line. The pit keys in the same tickets, and rewinds 10,000 times, either way.

**The program** took 7 GB, and 2.3 GB with `n = 5000`. It finished, and passed its audit. This looks like
the bug above, so try a fix on both inputs.

### For the owner to decide
1. **Adding a forgotten step can move an amendment to another load.** Tickets are numbered by their
   steps' times, wherever those are in the file, and README.md doesn't say so. Take
   `06:00 pit load north 40000 8000` and `54:00 lab assay pit#1 14000`, and add
   `05:00 pit load south 40000 9000` at the end. The assay now goes to the south load, and the run exits
   with 0. A later step with `weighed 05:00` would keep the numbers. Should README.md warn of it?
2. **A night shift in clock times is reordered without a warning.** `23:50 pit load north 40000 8000`
   and then `00:10 pit ship north 40000` ships nothing, and is flagged as short. NOTES.md allows steps in
   any order, and the user has to write `24:10`. Should a step that goes back in time get a warning?
3. **A file that's cut short in its last number is accepted.** `ship north 40000`, cut to `ship north 400`,
   ships 400 kg, and the run exits with 0. Should a last line with no line ending get a warning?
4. **A long crash is slow on the perfect network that README.md's examples use.** The pit is down for
   50,000 loads, in turn with 50,000 shipments at the port. With `--loss 0 --repeats 0 --delay 0`, each of
   two peers rewinds once for every load, and the run takes 50 s. With `--delay 1`, or `disconnect` for
   `crash`, it takes 0.3 s. Sending each ticket by itself looks deliberate. Should paper go in one message?
