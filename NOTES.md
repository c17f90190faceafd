# Notes

## Open questions about the spec
- **What hardware is there?** The spec names none. The keeper takes each level sensor, and the panel
  that switches the pumps and valves, to be a small HTTP device on a trusted network.
- **Should a leak stop a tank's filling?** The spec only asks that it's listed. While some water
  still arrives, the tank is filled as usual. If next to none does, it isn't filled until the manager
  clears the fault, since pumping would flood the building and empty every tower's cistern.
- **Does the last pump go out for being weak?** Yes. The spec makes no exception, so the towers then
  get no water until the manager clears a pump.

## Rules that must always hold
1. No pump is started more often in any hour than it's allowed, even if the keeper restarts or the
   date is changed.
2. Pumping stops when the cistern reaches its reserve.
3. Nothing is pumped into a tank that's full, or whose reading is stale.
4. A pump that was judged faulty stays out until the manager clears it, even after a power cut.
5. Of the tanks that need water and can take it, the one that will run out soonest is filled first.
6. A good pump isn't blamed for a leak.
7. No pump is left running when the keeper is gone.
