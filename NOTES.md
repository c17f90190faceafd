# Notes

## Open questions about the spec
- **What hardware is there?** The spec names none. The keeper takes each level sensor, and the panel
  that switches the pumps and valves, to be a small HTTP device on a trusted network.
- **Should a leak stop a tank's filling?** The spec only asks that it's listed. While some water
  still arrives, the tank is filled as usual. If next to none does, it isn't filled until the manager
  clears the fault, since pumping would flood the building and empty every tower's cistern.
- **Does the last pump go out for being weak?** Yes. The spec makes no exception, so the towers then
  get no water until the manager clears a pump.
- **How sure must a verdict be?** Two levels can't tell every case apart, and the thresholds in
  README.md are guesses that want trying on a real site. These are the known confusions:
  - A shut valve looks like a dry pump, so the first pump that meets one goes out.
  - While the street holds the cistern at its float valve, a big leak can look like a bad pump.
  - A dry tower that swallows nearly all that's pumped looks like a burst pipe.
  - A leaking tank only looks like a thirsty tower, and isn't listed.
  - A cistern sensor that's stuck but keeps answering looks like a generous street, so the reserve
    isn't protected from it.

## Rules that must always hold
1. No pump is started more often in any hour than it's allowed, even if the keeper restarts or the
   date is changed.
2. Pumping stops when the cistern reaches its reserve.
3. Nothing is pumped into a tank that's full, or whose reading is stale.
4. A pump that was judged faulty stays out until the manager clears it, even after a power cut.
5. Of the tanks that need water and can take it, the one that will run out soonest is filled first.
6. A pump isn't blamed for a leak while the cistern shows it moving its water.
7. No pump is left running when the keeper is gone.

## Other rules
- Pumping stops a little above the reserve, by what the pump could move before its lease ends. A pump
  only starts if there's water for a lease, a pause and a check, which is 4 minutes by default.
- Pumping also stops when the cistern's reading is stale.
- Every start that's decided on counts for 62 minutes, even if the pump didn't run. Time with no
  keeper running doesn't count toward those, so after an outage a pump may wait longer than it has to.
- After 15 minutes a fill gives way to a waiting tank that will run out sooner. After an hour the
  pump is chosen again. Neither happens unless some pump may start.
- Of two tanks that will run out at the same time, the one that was filled longer ago goes first.
- A pump that the panel won't run isn't a fault. It's the last choice for an hour.
- A tower's draw is what was last measured while its tank wasn't being filled, or its
  `usual_litres_per_hour` if that's more.
- The low end of the supply counts only the tanks' own water if a leak is listed, the panel isn't
  answering, or a pump in service can't keep up with the towers.
- The supply is unknown while any reading is stale, or if the keeper hasn't reported for a minute.
- A negative level, or one over 100 million litres, is no reading.
- A fill that ends before a pause and a check have passed isn't judged.
- No pump starts while the ledger can't be saved, and the keeper won't run on a damaged ledger.
- A restart keeps the starts, the wear and the faults. It forgets a check that was under way, and a
  tank that was being filled but is above its low mark waits until it's low again.
- Pumps and tanks are known by name, so a renamed one has no starts, wear or faults.
