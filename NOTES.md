# Notes

## Open questions
None.

## Rules that must always hold
1. No kilogram of rock or of phosphate is made or lost. What leaves one pile reaches the next pile or
   the shipment, and all that was loaded is in a pile or has been shipped.
2. A loader takes the pile's blend, to the nearest kilogram. No pile holds less than nothing, or more
   phosphate than rock.
3. After a late record, every pile and shipment is exactly what replaying everything from the start
   would give.
4. A removal is flagged exactly when it's larger than the pile was at that time, by all the records
   that have arrived so far.
5. A late record only rewinds the piles that it affects, to a checkpoint that's less than two
   intervals back, and every shipment that it changes is reported.
6. Stations that have the same records and amendments show the same figures, whatever order those
   arrived in.
7. No weighing is lost or counted twice, whatever the outages, crashes, and lost or repeated messages.
8. A run never exits with 0 unless every station has every weighing in the scenario, and the figures
   that replaying those gives, as amended.
9. At every station, piles, shipments and flags are those it would have if each ticket had been written
   as its standing correction or void says, with the phosphate of its standing assay if it's a load that
   has that much rock, whatever order things arrived in.
10. No amendment is lost, whatever the outages and crashes. A run never exits with 0 if a station lacks
    one, even one that's outranked.
11. An amendment rewinds only the piles that it affects, from less than two intervals before its ticket,
    and every shipment that it changes is reported.
12. An assay changes no weight of rock and no flag, at any station. It's an amendment, so by rules 10 and
    11 none is lost, and every shipment that one changes is reported.
13. What waits on paper takes about as much memory as it does when it's keyed in at once. A run takes no
    more than about twice what it does without the crash, with or without `--quiet`.
14. A scenario gives the same output, or the same refusal, whichever of the three endings its lines have.

## Other rules
- A removal that's larger than its pile takes all that the pile holds, and is short by the rest. A load
  that's weighed after it never makes up the difference.
- A weight of rock includes its phosphate, so 1,000 kg of rock with 300 kg of phosphate has a grade of 30%.
- The stations' clocks are trusted. Records go by the time of weighing, then by the `stations` line, then
  by ticket number. So a removal can stay short if another station weighed the load that it needed in the
  same second, even if the removal's station had seen that load.
- A crash leaves a node its journal and a snapshot, which is renewed when the ledger has grown by a
  quarter. A restart reads the whole snapshot, and then takes in the tickets and amendments that came
  after it, whatever `--checkpoint-every` is. Amendments don't make a snapshot due.
- Half a kilogram of phosphate rounds up, in favor of the removal. Piles start empty.
- A record is late if the node already has one that comes after it.
- A weighing at a station that's down waits on paper. It's keyed in at the restart, with its own time.
- A station announces revisions only of its own tickets. The summary shows each revised shipment's first
  estimate at that station and its final figures, even if the revisions cancelled out.
- A revision in the timeline ends with the change in phosphate, with a minus sign for a fall and
  otherwise a plus sign.
- A record counts as replayed when a node that already had it applies it to a pile again, after a late
  record or a restart. Stepping over void tickets or other piles' records, and saving checkpoints, aren't
  counted. A restart counts every ticket that came after the snapshot, even a void one. It doesn't count
  one in the snapshot that has since come to read differently.
- Checkpoints are `--checkpoint-every` records apart. Late records can stretch a gap, which is halved
  when it reaches twice that.
- A node polls one peer a minute, or once in twice `--delay` if that's longer. It ignores a record that
  has overtaken an earlier ticket from the same station, and fetches both by polling. It does the same
  with an amendment that has overtaken an earlier amendment from the same station. A missing amendment
  holds up no ticket, and a missing ticket holds up only its own amendments.
- While all the stations that are in touch have the same records and amendments, the simulation skips
  their polls, and doesn't count those as sent.
- A message counts as lost if the network drops it, or either end is disconnected when it's sent or
  when it's due. One that reaches a crashed node is ignored, and isn't counted as lost. `--loss` stops
  at 99, so that every run can end.
- A scenario's steps may be in any order, and those with the same time happen as listed. A step that
  changes nothing, such as crashing a node that's down, is passed over.
- A transfer from a pile to itself is refused. Hours count on past 24, up to 2^32 - 1.
- An amendment's ticket has to come from a step that happens earlier, wherever that is in the file. A
  step's own time decides that, and not its `weighed` time. Tickets and kinds are checked once every line
  has been read, so a scenario's other mistakes are reported first.
- Only the first `#` in the word after a step's `correct`, `void` or `assay` is part of a name. Any other
  starts a comment, even in the middle of a word.
- An amendment that waited on paper ranks by its step's time, and not by the restart's.
- Assays rank only against assays, and corrections and voids only against each other. An assay doesn't
  revive a void ticket, and counts once a correction does.
- An assay that's more than its load's rock isn't refused. It's kept but doesn't count, and the load has
  the phosphate of its standing correction, or as first keyed, and not that of an earlier assay. It counts
  once a correction makes room for it. If it still doesn't fit at the end, the summary lists it, and the
  run exits with 0.
- An assay's ticket has to be a load as first keyed. An assay adds nothing to the limit on all the loads.
- A correction that moves a ticket to other piles and leaves its figures alone isn't a revision. It shows
  in "Amended tickets", as does a ticket that ends up reading as it was first keyed.
- `random --amendments` leaves a seed's weighings and outages as they are. Each amendment comes within
  four hours of its ticket's step, and of any two or more, some compete for a ticket. None is an assay.
