# Reviews

## 2027-01-08, of c46e20b
Four bugs, and some gaps for the owner to decide.

### What was tried
- **The built program, with real sockets:** odd addresses, names and sensors' replies, redirects and
  503s, 299 hung sensors of 300, twelve kills with replacements between them, `nohup`, a suspended
  keeper, and state that was cut short, removed, swapped or reached through a link.
- **Its `main` on the simulated machine,** in about 20 stories of up to 14 hours.
- **Its decisions in 3,300 random buildings,** with mixed pumps, leaks, noisy sensors and three timings.
  In the 300 sound ones, no tower went dry over 15 minutes before the low end of the supply.

Unless said otherwise: default timing, pumps P1 and P2 of 12,000 L/h and 6 starts, a cistern of 40,000
litres with a reserve of 5,000, and no street. Tanks A and B hold 1,000 and 8,000, have marks of 4,000
and 9,000, and draw their usual 500 L/h.

### Bugs, worst first
**1. With a stuck sensor, pumps that beat their rating empty the cistern.**
- Input: the cistern's sensor always answers 40,000. The pumps really move 13,800 L/h, 15% over their
  rating, and each tower draws 2,000 L/h. Run for ten hours. README.md says to rate a pump by the
  highest tank, so beating the rating into a lower one is normal.
- Right: the reserve is left. Rule 11 allows only "the margin's known limit", which README.md puts at
  about 40 litres for a quarter over the rating, and none of the rule's exceptions applies.
- Seen: the cistern was pumped to **0 litres**, while the status said "5,095 litres (stuck reading)".
  From a stuck 15,000 with B at 3,000, pumps a quarter over their rating left 2,625 within 70 minutes.
  The built program did likewise from a stuck 5,300.
- The ticket that set rule 11 also asked for a count at the rated flow. Here the two conflict.

**2. A dry tank on a leaking line is paused over and over, so it never recovers.**
- Input: A is empty and draws 2,700 L/h. Its line loses 70%, so 3,600 L/h arrives. Run for two hours.
- Right: the leak is listed, and A then gains 900 L/h. NOTES.md says "While some water still arrives, a
  leak is only listed, and the tank is filled as usual." With A at 1,000 and B at 800, it is.
- Seen: the leak was listed with its true flows, but all **17 fills** were stopped after about 3.6
  minutes, as "the flows look wrong". The tower was dry for 39 minutes in all, and ended at 0 litres.
  The same happened with losses of 60%, 50% and 40% and draws of 3,600, 4,500 and 5,700 L/h, though
  the site gave each draw as the usual one.

**3. Pumping by hand while the panel can't be reached is listed as a leak in the cistern.**
- Input: A holds 4,100. At minute 5 the panel stops answering, but the sensors go on. At minute 35 the
  caretaker runs P1 into A by hand, for 20 minutes. The panel is back at minute 60.
- Right: no fault. That fault needs "the pumps off for five checks". They weren't off, the panel hadn't
  said that they were, and A's sensor showed the water arriving.
- Seen: "Likely leak at the cistern: it lost 679 L/h with every pump off." Until that was cleared, the
  low end of the supply was 14.4 hours and not 35.5. The built program lists it at the demo's timing.

**4. A pump is charged with the time that the keeper was stalled.**
- Input: two minutes after the keeper starts, while P1 fills A, a call to the disk hangs for two hours.
- Right: P1 shows 0.0 hours, since its lease stopped it after about two minutes of running.
- Seen: it shows **2.0 hours**, which misleads the choice of pumps and the timing of services. With the
  built program suspended by SIGSTOP for 400 seconds, a run of under a minute was saved as 425 seconds.

### For the owner to decide
Each was seen, and could hurt. These are named in README.md or NOTES.md:
- **The supply can promise a day while a tower is dry.** With both tanks empty at the start, the status
  said "25.1 to 34.1 hours" at minute 10, while B had 0 litres and waited for its turn.
- **A valve that fails without a 409 to the start takes every start.** If the panel answers A's starts
  with 500, or accepts them and drops the run after 3 seconds, B gets nothing until it's dry too. From
  3,000 litres that took six hours, with no fault listed.
- **A strong street can leave the towers dry beside a full cistern.** With 13,000 L/h holding it at
  50,000, the sensor is listed as stuck, and pumping ends for good after 45,000 litres unless the
  manager clears that. With 11,000 L/h and a line that loses half, sound P1 went out and A was cut off.
- **One odd reading from a stuck sensor gives away the reserve,** even once it's listed. Stuck at 9,000,
  it read 8,999 for six seconds, and the cistern was pumped to 1,140.
- **A dry pump is never caught if fills are short.** A's sensor gave a new value once a minute, with its
  age. Dry P1 kept using all six starts an hour, and after four hours no fault was listed.
- **A faulty pump comes back uncleared** if it's judged while the disk is full, and the keeper is
  stopped before there's room. Rule 4 has no such exception.
- **An empty tank that could recover is cut off.** With a loss of 80% and a draw of 1,500 L/h, A would
  gain 900 L/h, but it's listed as a burst pipe.
- These went as README.md says: a rush of 200 seconds listed a leak, a shut valve put a sound pump out,
  a burst pipe under a stuck sensor took 1,440 litres uncounted, and A was still passed over 25 minutes
  after one of two tripped pumps was reset. A cistern that was drained under a stuck sensor and then
  released was pumped dry, which the last ticket settled as a limit.

These aren't named:
- **A tank's sensor that sticks above the low mark is never noticed.** With A's stuck at 6,000, the
  tower had been dry for two hours while the status said "ok", 32.1 to 41.0 hours, and no faults.
- **One that sticks late in a fill can overflow the tank.** Stuck at 8,766, it let A get about 275
  litres past its full mark. README.md advises room for 200.
- **A street that goes off can put a sound pump out.** The cistern stands at its float valve, at 50,000,
  the street sends 6,000 L/h, and A's line loses half. The street goes off as the fill is paused, at
  250 seconds, and P1 goes out as weak. "Limits" says only that such a change can hide a leak.
- **While the cistern's sensor is stuck, a leak costs a pump and a tower.** With A's line losing 40%, P1
  went out as weak, and A was cut off as blocked though 7,200 L/h reached it.
- **`run` starts afresh without a word if the state folder is missing,** as it would be with
  `--state state` in the wrong directory. A pump that was both faulty and held was started. And with the
  folder swapped for a copy, a second keeper ran beside the first: 23 starts, where 12 are allowed.

### What's called proved
In a scratch copy, all 253 claims were still proved with these six slips made together. So these jobs
are only tested:

| Slip | The job |
|-|-|
| `judged_flows` passes `after` in place of `measured.least` | Finding no leak after a fill that measured well |
| `heed` doesn't call `heed_tank` for the first tank | Forgetting a held tank's draw, need and refusals |
| `Tally.time` counts a hundredth of the latest fill | Timing the pumping that lists a stuck sensor |
| `hear` records an unanswered start as refused | Recording the refusals that pass a tank over |
| `Works.release` gives every release the number 0 | Noticing a hold that's already been released |
| `Works.ask_for_top_up` sets `top_up` to 0 | Beginning a top-up when it's asked for |
