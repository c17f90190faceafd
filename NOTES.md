# Notes

## Rules that must always hold
1. No pump is started more often in any hour than it's allowed, even if the keeper restarts or the
   date is changed.
2. Pumping stops when the cistern reaches its reserve.
3. Nothing is pumped into a tank that's full, or whose reading is stale.
4. A pump that was judged faulty stays out until the manager clears it, even after a power cut.
5. Of the tanks that need water and can take it, the one that will run out soonest is filled first.
6. A pump isn't blamed for a leak while the cistern shows it moving its water.
7. No pump is left running when the keeper is gone.
8. A line that loses over a quarter of the pump's flow is listed, whether or not the street is
   running, wherever the levels can show it.
9. A sound line and a sound pump aren't blamed for what the street does.
10. A tank that the panel refuses doesn't use up the starts that the others need, beyond those that it
    takes to find that out.
11. A cistern reading that stops changing never lets the pumps into the reserve, beyond the margin's
    known limit, unless the manager clears its fault. That holds for a pump that beats its rating too,
    while the tank's readings show its water. The exceptions are water that isn't counted: what the
    tank doesn't show of a fill that's judged dry or blocked, and what's pumped or drained by hand.
12. From `stale_seconds` after a hold succeeds until the manager releases it, the panel gets no order
    to run that involves the held thing, even after a restart or a power cut.
13. Nothing done to a tank or the cistern while it's held lists a fault.
14. Each replacement of a pump takes effect once. The old pump's hours never come back, and a restart
    or a power cut never wipes the new one's.
15. Replacing one pump changes no other pump's record.
16. A pump that the panel refuses never keeps a sound pump from a tank, beyond the time that trying it
    takes.

README.md lists what the levels can't show, and how long trying a pump can take, under "Limits".

## Other rules

### Sensors and the panel
- Each sensor, and the panel, is on a trusted network.
- Two sensors' addresses only count as the same if they're spelled the same.
- A tank's level from -50 up to 0 is taken as 0, except exactly -1. Any other negative level, or one
  over 100 million litres, is no reading.
- One wild reading can end a fill, or have a tank filled early.
- An error from the panel is any status but a 2xx or 409. The status and the log call it not answering.

### Starts and turns
- A pump only starts if there's water above the reserve for half as long again as a lease, a pause and
  a check, which is 6 minutes at its rated flow by default. The hours of supply leave that water out.
- Every start that's decided on counts, even if the pump didn't run. Time with no keeper running
  doesn't count toward its 62 minutes, so after an outage a pump may wait longer than it has to.
- A tower's draw is what was last measured while its tank wasn't being filled, or its
  `usual_litres_per_hour` if that's more. No tower is measured while the panel refuses to stop, since
  a pump that's run by hand may be filling any tank.
- Of two tanks that will run out at the same time, the one that was filled longer ago goes first.

### Refusals
- A pump that the panel refuses, or never confirms, isn't a fault. But no fill gives up its turn for
  that pump, however long ago it failed, until it runs, it's replaced or the keeper restarts.
- A start that goes unanswered neither adds to a run of refusals nor ends it. But the panel accepts any
  start by agreeing to keep it. An accepted start ends the run after a check, or when its fill ends if
  that's sooner.
- Resetting, clearing or releasing a pump doesn't end a tank's passing over for it, if it was refused
  there. A tank keeps its note while the only pumps that it isn't passed over for can't start.
- A waiting tank's last start is its last with the pumps that it isn't passed over for, or with those
  of them that didn't fail to run when last told to.

### Checks and faults
- One fill is enough to list a fault. It isn't judged if it ends before a pause and a check have
  passed, or if the panel refuses a stop during its check.
- A pump's flows into a tank are measured as sound by a whole check that shows no fault, or only a
  leak. Its later failure there still blames the line if any other pump has gone out there since.
- With the default timing and the sensors answering, a leak in a fill of ten minutes or more is
  listed within ten minutes of the fill's end, with its true flows. A waiting tank is delayed for
  that by five minutes at most per fill.
- With a steady street and tower, a sound fill isn't cut short and costs no extra start, with two
  exceptions, for which nothing is blamed. The first fill after a start doesn't wait for its tower to
  be measured, so it's paused once if that draws a quarter of the pump's flow over its
  `usual_litres_per_hour`. An empty tank's tower can't be measured either, so its fill may be paused
  once in the same way, or if the float valve hides the street too.
- A sound pump on a line that loses water can look weak while the float valve hides the street. It's
  paused once, or twice for a leak. It then isn't paused while the tank gets 90% as much, so a pump
  that weakens by less than that is only caught at its second fill with no leak listed.
- A fill has stalled if its tank rises by under 15% of the pump's flow. It's paused, unless a check
  after the last fill measured a draw that explains it, or the cistern is falling and the flows look
  sound.
- The levels are always watched after a fill that stalled. After any other that ran to its end, they
  aren't if the tank's leak is already listed.
- The cistern's own leak is only judged by readings that span four of its five checks.
- No stuck sensor is listed while its reading is stale, or for keeping a pump from starting during a
  check. The status only marks the reading as stuck while the count is a check or more.

### The count
- The cistern's readings are compared in whole litres, and checks of pumping are counted by time.
- A pump is counted from any order that wasn't refused, so hours of unanswered starts can list a sound
  sensor whose level is still.
- If a keeper dies in a fill, the next counts two leases past the last save. It does so even if the
  reading has changed, since the sensor may have stuck meanwhile. Likewise for what was pumped while
  the sensor was silent. That's dropped at the reading's next change.
- What a tank shows of a fill is taken from the middle one of each three readings, until a pause after
  the stop, or a check after it if the sensor is late. Holding the tank ends that, and a level that's
  more than two leases of pumping over the full mark is left out. Pumping that the readings haven't
  shown yet counts at the flow that they have. A count of under a tenth of a check goes by the rating.
- A fill that's judged dry or blocked also counts for the water that it brought before it failed.
  Whether it brought any goes by the draw that its check measured.

### The supply
- The low end of the supply counts only the tanks' own water if a leak is listed, the panel isn't
  answering, the ledger can't be saved, or a pump in service can't keep up with the towers. Likewise
  if each pump is out, is held, didn't run when last told to, or is out of starts while some tank has
  62 minutes or less.
- The supply is unknown while a vessel that isn't held has a stale reading, while every tank is held,
  or if the keeper hasn't reported for a minute.

### The ledger and restarts
- The keeper won't run on a damaged ledger. One whose faults share a number, or have one over its
  `faults_found`, counts as damaged. A member that's left out is taken to be empty.
- A restart keeps the starts, the wear, the faults, the tanks that remain in a top-up, and which pumps
  have been measured as sound since another went out. It forgets its checks, even one under way. Outside
  a top-up, a tank that was being filled but is above its low mark waits until it's low again.
- Pumps and tanks are known by name, so a renamed one has no starts, wear, faults or hold. The hold on
  a name that has left the site's file still stands, and can be released.

### Holds
- A fill that a hold leaves unjudged stays in the count. But if only the pump is held, in a check, and
  its flows were under 70%, a fill that the levels then show to be dry counts as any dry fill does.
- A change in the cistern's reading starts the count again, even while the cistern is held.
- A released tank draws its usual amount until it's measured again. It needs water once a reading taken
  after the release is at or below its low mark.
- A hold has its effects even if it's released before the keeper has seen it.
- Holding and releasing change no faults, starts, wear or count. Clearing a fault releases nothing.
- A blank reason is no reason. The status sorts names by their code points, so Z comes before Á.
- While the keeper can't read the holds within a third of `stale_seconds`, it acts as if the cistern
  were held, and measures no tower. If `status` can't read them it says so in their place, and `hold`,
  `release`, `top-up` and `replace` exit 1.
- A keeper that starts logs the holds that stand, and the releases that it missed.

### Top-ups
- It takes a fresh reading for a tank to leave a top-up as full or nearly full. So one whose reading is
  stale stays in it for however long, and so does one that's passed over.
- The smallest pump, whose flow says what's nearly full, is the site's, even if that's held or out.
- A tank that has been held at any time since the top-up was asked for has left it, even if no keeper
  was running.

### Replacements
- The new pump's hours count from when a keeper acts on the replacement, even in the middle of a fill.
  An order that it doesn't run after that makes it the last choice, even one to keep that fill going.
- What checks measured of the old pump is forgotten, except on a tank whose fill or check with it is
  under way. Its sound flows still show that a line was open, so a new pump that fails there goes out.
- While the panel is refusing a tank, the new pump takes the old one's turn to be tried on it.
- A replacement takes effect even if the keeper's site lacks that pump.
- Replacements of one pump that no keeper has yet acted on count as one, and are logged once.
- If a keeper ends before it can save a replacement, the next one acts on it, and may log it again.
