# Notes

## Open questions
None.

## Rules that must always hold
1. No kilogram of rock or of phosphate is made or lost. What leaves one pile reaches the next pile or
   the shipment, and all that was loaded is in a pile or has been shipped.
2. A loader takes the pile's blend, to the nearest kilogram. No pile holds less than nothing, or more
   phosphate than rock.
3. A station's piles, shipments and flags are exactly those of replaying all of its tickets from the
   start, whatever order things arrived in. Each ticket counts as its standing correction or void says,
   with the phosphate of its standing assay if it's a load that has that much rock.
4. A removal is flagged exactly when it's larger than the pile was at that time, by all the records
   that have arrived so far.
5. A late record or an amendment only rewinds the piles that it affects, to a checkpoint that's less than
   two intervals before its ticket, and every shipment that it changes is reported.
6. No weighing or amendment is lost or counted twice, whatever the outages, crashes, and lost or repeated
   messages. A run never exits with 0 unless every station has all of those in the scenario, even an
   amendment that's outranked, and the figures that replaying them gives.
7. An assay changes no weight of rock and no flag, at any station.
8. What waits on paper takes about as much memory as it does when it's keyed in at once. A run takes no
   more than about twice what it does without the crash, with or without `--quiet`. The owner accepts
   2.26 times, with hundreds of piles, as about twice.
9. A scenario gives the same output, or the same refusal, whichever of the three endings its lines have.

## Other rules

### Ore
- Piles start empty.
- Half a kilogram of phosphate rounds up, in favor of the removal.
- The stations' clocks are trusted, and a tie between stations goes by the `stations` line. So a removal
  can stay short if another station weighed the load that it needed in the same second, even if the
  removal's station had seen that load.

### Amendments
- An amendment that waited on paper ranks by its step's time, and not by the restart's.
- An assay that's more than its load's rock isn't refused, and the run still exits with 0. It outranks
  the load's earlier assays, so none of those counts in its place.

### Snapshots and messages
- A node's snapshot is renewed when its ledger has grown by a quarter, and amendments don't make one due.
  A restart reads the whole snapshot, and then takes in the tickets and amendments that came after it,
  whatever `--checkpoint-every` is.
- Late records can stretch the gap between two checkpoints, which is halved when it reaches twice
  `--checkpoint-every`.
- A node polls one peer a minute, or once in twice `--delay` if that's longer.
- A node ignores a ticket that has overtaken an earlier one from the same station, and fetches both by
  polling. It does the same with amendments. A missing amendment holds up no ticket, and a missing ticket
  holds up only its own amendments.
- `--loss` stops at 99, so that every run can end.

### What's printed
- A station announces revisions only of its own tickets. The summary shows each revised shipment's first
  estimate at that station and its final figures, even if the revisions cancelled out.
- A revision in the timeline ends with the change in phosphate, with a minus sign for a fall and
  otherwise a plus sign.
- A correction that moves a ticket to other piles and leaves its figures alone isn't a revision. It shows
  in "Amended tickets", as does a ticket that ends up reading as it was first keyed.
- A record counts as replayed when a node that already had it applies it to a pile again, after a late
  record or a restart. Stepping over void tickets or other piles' records, and saving checkpoints, aren't
  counted. A restart counts every ticket that came after the snapshot, even a void one. It doesn't count
  one in the snapshot that has since come to read differently.
- While all the stations that are in touch have the same records and amendments, the simulation skips
  their polls, and doesn't count those as sent.
- A message counts as lost if the network drops it, or either end is disconnected when it's sent or
  when it's due. One that reaches a crashed node is ignored, and isn't counted as lost.

### Scenarios
- Steps with the same time happen as listed. A step that changes nothing, such as crashing a node that's
  down, is passed over.
- A transfer from a pile to itself is refused.
- A byte order mark at the start of a file is ignored, and so is a second one.
- Hours go up to 2^32 - 1.
- An amendment's ticket has to come from a step that happens earlier, wherever that is in the file. A
  step's own time decides that, and not its `weighed` time. Tickets and kinds are checked once every line
  has been read, so a scenario's other mistakes are reported first.
- An assay's ticket has to be a load as first keyed. An assay adds nothing to the limit on all the loads.
- Only the first `#` in the word after a step's `correct`, `void` or `assay` is part of a name. Any other
  starts a comment, even in the middle of a word.
- `random --amendments` leaves a seed's weighings and outages as they are. Each amendment comes within
  four hours of its ticket's step, and of any two or more, some compete for a ticket. None is an assay.
