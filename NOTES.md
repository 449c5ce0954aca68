# Notes

## Open questions
- **What does a removal move while it's larger than the known pile?** SPEC.md only says that it's
  flagged. Here it takes all that the pile holds, and is short by the rest. A load that's weighed
  after it never makes up the difference. The other reading is that it moves nothing.
- **Does a weight of rock include its phosphate?** Here it does, so 1,000 kg of rock with 300 kg of
  phosphate has a grade of 30%.
- **Can the stations' clocks be trusted?** Here they are. Records go by the time of weighing, then by
  station, then by ticket number. So a removal can be short if another station weighed the load that
  it needed in the same second, even after the removal's station has seen that load, and it stays
  short. The order of the `stations` line decides. The alternative is to break a tie by what each
  station had seen, and then the final figures would depend on the network.
- **What survives a crash?** Here it's the journal and a snapshot, which is renewed when the ledger has
  grown by a quarter. So a restart reads the whole snapshot and replays up to a fifth of a long history,
  whatever `--checkpoint-every` is. The alternative is that every checkpoint is on disk, so that a
  restart costs about as much as a late record.

## Rules that must always hold
1. No kilogram of rock or of phosphate is made or lost. What leaves one pile reaches the next pile or
   the shipment, and all that was loaded is in a pile or has been shipped.
2. A loader takes the pile's blend, to the nearest kilogram. No pile holds less than nothing, or more
   phosphate than rock.
3. After a late record, every pile and shipment is exactly what replaying everything from the start
   would give.
4. A removal is flagged exactly when it's larger than the pile was at that time, by all the records
   that have arrived so far.
5. A late record only rewinds the piles that it affects, to a checkpoint that's less than two
   intervals back, and every shipment that it changes is reported.
6. Stations that have the same records show the same figures, whatever order those arrived in.
7. No weighing is lost or counted twice, whatever the outages, crashes, and lost or repeated messages.
8. A run never exits with 0 unless every station has every weighing in the scenario, and the figures
   that replaying those gives.

## Other rules
- Half a kilogram of phosphate rounds up, in favor of the removal. Piles start empty.
- A record is late if the node already has one that comes after it.
- A weighing at a station that's down waits on paper. It's keyed in at the restart, with its own time.
- A station announces revisions only of its own tickets. The summary shows each revised shipment's first
  estimate at that station and its final figures, even if the revisions cancelled out.
- A revision in the timeline ends with the change in phosphate, with a minus sign for a fall and
  otherwise a plus sign.
- A record counts as replayed when a node that already had it applies it to a pile again, after a late
  record or a restart. Stepping over other piles' records and saving checkpoints aren't counted.
- Checkpoints are `--checkpoint-every` records apart. Late records can stretch a gap, which is halved
  when it reaches twice that.
- A node polls one peer a minute, or once in twice `--delay` if that's longer. It ignores a record that
  has overtaken an earlier ticket from the same station, and fetches both by polling.
- While all the stations that are in touch have the same records, the simulation skips their polls, and
  doesn't count those as sent.
- A message counts as lost if the network drops it, or either end is disconnected when it's sent or
  when it's due. One that reaches a crashed node is ignored, and isn't counted as lost. `--loss` stops
  at 99, so that every run can end.
- A scenario's steps may be in any order, and those with the same time happen as listed. A step that
  changes nothing, such as crashing a node that's down, is passed over.
- A transfer from a pile to itself is refused. Hours count on past 24, up to 2^32 - 1.
