# Reviews

## 2027-01-08, of c46e20b
Four bugs, and some gaps for the owner to decide.

### What was tried
- **The built program, with real sockets:** odd addresses, names and sensors' replies, redirects and
  503s, 299 hung sensors of 300, twelve kills with replacements between them, `nohup`, a suspended
  keeper, and state that was cut short, removed, swapped or reached through a link.
- **Its `main` on the simulated machine,** in about 20 stories of up to 14 hours.
- **Its decisions in 3,300 random buildings,** with mixed pumps, leaks, noisy sensors and three timings.
  In the 300 sound ones, no tower went dry over 15 minutes before the low end of the supply.

Unless said otherwise: default timing, pumps P1 and P2 of 12,000 L/h and 6 starts, a cistern of 40,000
litres with a reserve of 5,000, and no street. Tanks A and B hold 1,000 and 8,000, have marks of 4,000
and 9,000, and draw their usual 500 L/h.

### Bugs, worst first
**1. With a stuck sensor, pumps that beat their rating empty the cistern.**
- Input: the cistern's sensor always answers 40,000. The pumps really move 13,800 L/h, 15% over their
  rating, and each tower draws 2,000 L/h. Run for ten hours. README.md says to rate a pump by the
  highest tank, so beating the rating into a lower one is normal.
- Right: the reserve is left. Rule 11 allows only "the margin's known limit", which README.md puts at
  about 40 litres for a quarter over the rating, and none of the rule's exceptions applies.
- Seen: the cistern was pumped to **0 litres**, while the status said "5,095 litres (stuck reading)".
  From a stuck 15,000 with B at 3,000, pumps a quarter over their rating left 2,625 within 70 minutes.
  The built program did likewise from a stuck 5,300.
- The ticket that set rule 11 also asked for a count at the rated flow. Here the two conflict.

**2. A dry tank on a leaking line is paused over and over, so it never recovers.**
- Input: A is empty and draws 2,700 L/h. Its line loses 70%, so 3,600 L/h arrives. Run for two hours.
- Right: the leak is listed, and A then gains 900 L/h. NOTES.md says "While some water still arrives, a
  leak is only listed, and the tank is filled as usual." With A at 1,000 and B at 800, it is.
- Seen: the leak was listed with its true flows, but all **17 fills** were stopped after about 3.6
  minutes, as "the flows look wrong". The tower was dry for 39 minutes in all, and ended at 0 litres.
  The same happened with losses of 60%, 50% and 40% and draws of 3,600, 4,500 and 5,700 L/h, though
  the site gave each draw as the usual one.

**3. Pumping by hand while the panel can't be reached is listed as a leak in the cistern.**
- Input: A holds 4,100. At minute 5 the panel stops answering, but the sensors go on. At minute 35 the
  caretaker runs P1 into A by hand, for 20 minutes. The panel is back at minute 60.
- Right: no fault. That fault needs "the pumps off for five checks". They weren't off, the panel hadn't
  said that they were, and A's sensor showed the water arriving.
- Seen: "Likely leak at the cistern: it lost 679 L/h with every pump off." Until that was cleared, the
  low end of the supply was 14.4 hours and not 35.5. The built program lists it at the demo's timing.

**4. A pump is charged with the time that the keeper was stalled.**
- Input: two minutes after the keeper starts, while P1 fills A, a call to the disk hangs for two hours.
- Right: P1 shows 0.0 hours, since its lease stopped it after about two minutes of running.
- Seen: it shows **2.0 hours**, which misleads the choice of pumps and the timing of services. With the
  built program suspended by SIGSTOP for 400 seconds, a run of under a minute was saved as 425 seconds.

### For the owner to decide
Each was seen, and could hurt. These are named in README.md or NOTES.md:
- **The supply can promise a day while a tower is dry.** With both tanks empty at the start, the status
  said "25.1 to 34.1 hours" at minute 10, while B had 0 litres and waited for its turn.
- **A valve that fails without a 409 to the start takes every start.** If the panel answers A's starts
  with 500, or accepts them and drops the run after 3 seconds, B gets nothing until it's dry too. From
  3,000 litres that took six hours, with no fault listed.
- **A strong street can leave the towers dry beside a full cistern.** With 13,000 L/h holding it at
  50,000, the sensor is listed as stuck, and pumping ends for good after 45,000 litres unless the
  manager clears that. With 11,000 L/h and a line that loses half, sound P1 went out and A was cut off.
- **One odd reading from a stuck sensor gives away the reserve,** even once it's listed. Stuck at 9,000,
  it read 8,999 for six seconds, and the cistern was pumped to 1,140.
- **A dry pump is never caught if fills are short.** A's sensor gave a new value once a minute, with its
  age. Dry P1 kept using all six starts an hour, and after four hours no fault was listed.
- **A faulty pump comes back uncleared** if it's judged while the disk is full, and the keeper is
  stopped before there's room. Rule 4 has no such exception.
- **An empty tank that could recover is cut off.** With a loss of 80% and a draw of 1,500 L/h, A would
  gain 900 L/h, but it's listed as a burst pipe.
- These went as README.md says: a rush of 200 seconds listed a leak, a shut valve put a sound pump out,
  a burst pipe under a stuck sensor took 1,440 litres uncounted, and A was still passed over 25 minutes
  after one of two tripped pumps was reset. A cistern that was drained under a stuck sensor and then
  released was pumped dry, which the last ticket settled as a limit.

These aren't named:
- **A tank's sensor that sticks above the low mark is never noticed.** With A's stuck at 6,000, the
  tower had been dry for two hours while the status said "ok", 32.1 to 41.0 hours, and no faults.
- **One that sticks late in a fill can overflow the tank.** Stuck at 8,766, it let A get about 275
  litres past its full mark. README.md advises room for 200.
- **A street that goes off can put a sound pump out.** The cistern stands at its float valve, at 50,000,
  the street sends 6,000 L/h, and A's line loses half. The street goes off as the fill is paused, at
  250 seconds, and P1 goes out as weak. "Limits" says only that such a change can hide a leak.
- **While the cistern's sensor is stuck, a leak costs a pump and a tower.** With A's line losing 40%, P1
  went out as weak, and A was cut off as blocked though 7,200 L/h reached it.
- **`run` starts afresh without a word if the state folder is missing,** as it would be with
  `--state state` in the wrong directory. A pump that was both faulty and held was started. And with the
  folder swapped for a copy, a second keeper ran beside the first: 23 starts, where 12 are allowed.

### What's called proved
In a scratch copy, all 253 claims were still proved with these six slips made together. So these jobs
are only tested:

| Slip | The job |
|-|-|
| `judged_flows` passes `after` in place of `measured.least` | Finding no leak after a fill that measured well |
| `heed` doesn't call `heed_tank` for the first tank | Forgetting a held tank's draw, need and refusals |
| `Tally.time` counts a hundredth of the latest fill | Timing the pumping that lists a stuck sensor |
| `hear` records an unanswered start as refused | Recording the refusals that pass a tank over |
| `Works.release` gives every release the number 0 | Noticing a hold that's already been released |
| `Works.ask_for_top_up` sets `top_up` to 0 | Beginning a top-up when it's asked for |

## 2027-01-08, a second review, of 81a1c80
Five more bugs, and more gaps. The code is as the first review found it, so its bugs still stand.

### What was tried
- **`main` on the simulated machine,** in about 160 stories of up to 24 hours: water shortages, a tripped
  pump on a site that's short of starts, slow panels and sensors, and steps in the cistern's level.
  Gradual float valves, pipes that drain back and gateways that lag up to 24 seconds put no wrong fault
  on the list.
- **The built program, with real sockets:** HTTP/1.0, chunked and dropped replies, extreme ages, secrets
  in addresses, odd options and reasons, and slips in the site's file. None of those showed a bug.

The defaults are the first review's. Every bug was seen on the simulated machine, and 2, 3 and 4 also in
the built program, at the default timing for 15 to 20 minutes.

### Bugs, worst first
**1. One tripped pump leaves towers dry, though the other could supply them.**
- Input: the panel refuses every start of P1, and P2 is sound. Each may start once an hour. Tanks A to D
  hold 3,000, 3,100, 3,200 and 3,300, and each draws its usual 2,000 L/h. The street sends 9,000 L/h
  while the cistern is under 50,000, where it begins. Run for 24 hours.
- Right: P2 fills whichever will run out soonest, by rule 5. With P1 left out of the site's file, all
  four are filled in turn, and none is dry for over 87 minutes. "Limits" allows a wait of ten checks.
- Seen: **C got no water at all, and was dry for 22 hours** beside a full cistern. Its note was "refused
  by the panel", though it was never tried with P2, which made 23 fills of the others. At minute 325 P2
  stood "ready" while C was dry. No fault was listed.
- With 6 starts an hour it takes smaller tanks. Six begin full, with marks of 1,000 and 1,700 and draws
  of 1,500 L/h, and the street sends 10,000 L/h. In eight hours they were dry for **642 minutes** between
  them, against 3 with P1 left out. All 14 such sites that were tried did worse with P1 than without it.

**2. A panel that takes 15 to 30 seconds to start a pump never fills a tank.**
- Input: on `/start` the panel takes 18 seconds to open the valve, and then runs the pump and answers
  200. It answers other calls at once, and refuses `/keep` while no pump is running, as it has to.
- Right: A is filled. README.md only asks the panel to "act on a call within 30 seconds or not at all".
  At 14 seconds, A is filled in one start.
- Seen: every run was stopped after 2 seconds, and all twelve starts were gone in 11 minutes. In four
  hours **48 starts moved 327 litres**, A was dry for 81 minutes, and no fault was listed. At 22 seconds,
  with a stop calling off a start that's under way, nothing was pumped at all.

**3. In a water shortage, a burst pipe goes unlisted and takes most of what the street sends.**
- Input: the cistern holds 5,500, and the street sends 1,000 L/h. B holds 3,000, and A's line loses
  everything. The pumps really move 13,800 L/h, 15% over their rating. Run for twelve hours.
- Right: A is cut off, by rule 8, and B gets the water. With pumps of 12,000 or 13,200 L/h that happens
  after the first fill, and B ends with over 8,000 litres.
- Seen: **9,280 litres went down the burst pipe**, B was dry for 76 minutes, and no fault was listed.
  With a street of 500 L/h, 10% over the rating is enough. If instead the line is sound, both tanks hold
  8,000 and A's sensor sticks at 0, A is pumped 5,400 litres past its full mark, again with no fault.
- The owner has settled that short fills aren't judged. But here the keeper picks their length, and each
  lasted about 200 seconds, where 210 are needed.

**4. One small drop in the cistern's reading is listed as a leak, at twice its rate.**
- Input: both tanks hold 8,000. At minute 30 the caretaker draws 80 litres from the cistern in a minute.
- Right: no fault. That's 320 L/h over five checks, and README.md's threshold is 600. A steady loss of
  500 L/h isn't listed.
- Seen: "Likely leak at the cistern: it lost 639 L/h with every pump off." The low end of the supply was
  then 14.9 hours and not 40.0.
- Likewise if the sensor sticks for the last 2 minutes of a fill, and comes free 18 minutes later. Nothing
  is lost, but the fault says 3,679 L/h. Stuck for the last 5 minutes, it rightly lists nothing.

**5. One wild reading at the end of a check puts a sound pump out for a leak.**
- Input: the cistern stands at its float valve, at 50,000, and the street sends 8,000 L/h. A holds 4,150,
  and its line loses half. For the 5 seconds from minute 25, the cistern's sensor answers 0.
- Right: "Likely leak at A", with both pumps in service, by rule 6. That's what happens if the wild
  reading comes 5 seconds earlier or later.
- Seen: "Weak pump at P1", with 7,118 L/h leaving the cistern, where 12,000 did. P1 went out of service.

### For the owner to decide
Each was seen, and could hurt. These are named in README.md or NOTES.md:
- **Two slightly weak pumps leave every tower dry.** Both moved 8,200 L/h, eight times what the towers
  drew. Both went out, and A was listed as blocked though all of that reached it. Both towers then ran
  dry beside 38,500 litres.
- **A stuck cistern sensor that jitters by one litre** let the cistern be pumped from 7,000 to 0. Both
  sound pumps then went out as dry.
- **One wild reading ends a top-up.** A read 9,999 once, and "Topping up." left the status with A at
  about 5,400 of 9,000. README.md's cleaning day takes that as the sign to drain the cistern.
- **A leak of 4,050 L/h went unlisted for nearly twelve hours,** through three whole fills. The pumps moved
  15,000 L/h, the line lost 27%, A drew 1,500 L/h, and the float valve hid a street of 3,000 L/h.
- **A restart during a dry pump's check can stop all pumping.** A was the only tank, the cistern held
  6,400, and the keeper was restarted at minute 6. The sound sensor was listed as stuck, dry P1 wasn't
  listed, and P2 never started, so A ran dry.

These aren't named:
- **A hold can succeed while its pump runs on.** P1 was renamed Bomba1 in the site's file, without
  restarting the keeper. `hold pump Bomba1` printed "Held pump Bomba1.", and ten minutes later that pump
  was still running. `hold pump P1` exited 2. Nothing says that an edit needs a restart.
- **A listed leak that gets worse keeps its first evidence.** A loss of 30% grew to 80%, and 19,400 litres
  were lost in about four hours. The status still said that 8,397 L/h reached A, where 2,400 did.
- **One tank's slow sensor takes the others' starts.** A's gave a new value once a minute, with its age,
  and A drew 1,500 L/h. Its fills lasted 30 seconds each, and 159 starts went in 14 hours. A was dry for
  four hours and B, from 5,000 litres, for 21 minutes. No fault was listed.
- **A device has to answer within a third of `stale_seconds`.** If the panel or the sensors always took 11
  seconds, nothing was ever pumped.
- **The site's file can't be kept in the state folder.** `run --site site.json --state .` exits 2, saying
  "access is denied".
