# Notes

## Open questions
- The spec refuses reverse while the output turns forward, and is silent about a forward gear while
  it turns backward. That shift is allowed.
- Does a combination that stops only the input, or only the output, "lock the gearbox solid"? It's
  refused, since it would stall the motor or stop the flywheel dead. So there's no park or transbrake.
- Does a shift "use" an overheated clutch that is already applied and stays so? It's taken to.
- Reverse is judged when it's asked for. If the output is stopped but a forward gear is still draining,
  it's allowed, though that gear may then nudge the output forward.
- Should the stand cut the pressure when a clutch overheats? It doesn't, so a clutch that's left to
  slip goes on heating without limit, and takes no lasting damage.
- The spec speaks of "a worn clutch", so a gearbox has at most one at a time.

## Rules that must always hold
1. A ratio is the exact fraction that the tooth counts give.
2. The stand never applies a combination of clutches that locks the gearbox.
3. The stand never shifts into reverse while the output turns forward.
4. No shift uses an overheated clutch until it has cooled.
5. A refused command changes nothing, and I can always let pressure off.
6. The worn clutch is always among the suspects, and a sound gearbox is never called worn.
7. The suspects are exactly the wears that would have given the flares and slips that I saw, however
   I divide the time into runs.
8. Neither a run nor `diagnose` gets slower as a session gets longer.
9. Nobody else's commands affect my stand.

## Other rules
- The output is turning forward if its speed is shown as 1 rpm or more.
- A clutch counts as applied at any pressure above 0. One that's draining doesn't, so a shift's old
  and new clutches overlap for a moment, and the overlap shows as heat.
- If several refusals apply, `locked` comes first, then `reverse`, then `overheated`.
- While an overheated clutch is applied, no pressure can be raised unless that clutch is released too.
- A sound clutch fills in 100 ms at 800 kPa, and takes twice as long at a quarter of the pressure.
- Light, medium and heavy wear leave 70%, 45% and 20% of a clutch's grip, and make its fill 1.5, 2
  and 3 times as long.
- From empty, at a steady pressure, a fill delay is the exact time, rounded up to a whole millisecond.
- Clutches start at the oil's 80 °C, and cool toward it with a time constant of 30 s. `wear` doesn't
  cool them.
- The diagnosis goes only by whether each run flared and whether it slipped, and not by how much, or
  by fill delays. A clutch stays a suspect until a run is hard enough to have shown its wear.
- No flare or slip is reported in neutral.
- There are no one-way clutches.
- A bad command keeps the connection open. A line that's too long closes it.
