# Notes

## Rules that must always hold
1. A ratio is the exact fraction that the tooth counts give.
2. The stand never applies a combination of clutches that locks the gearbox. It refuses exactly the
   pressures that the interlocks rule out, including those for a draining clutch.
3. Reverse is refused if the output is turning forward at the moment it's asked for. While it turns
   forward, no pressure is raised when the overlap is reverse. A forward gear is never refused for this.
4. No shift uses an overheated clutch until it has cooled.
5. A refused command changes nothing, and I can always let pressure off.
6. The worn clutch is always among the suspects, a sound gearbox is never called worn, and a gearbox is
   only passed as sound if it is.
7. The suspects are exactly the wears that would have given the flares and slips that I saw, however
   I divide the time into runs.
8. Neither a run nor `diagnose` gets slower as a session gets longer.
9. Nobody else's commands affect my stand.
10. Every command that I send before closing my side gets its reply, unless the connection was ended
    earlier, as by `quit`.
11. A test never overheats a clutch, and never runs above the speed or the load that I gave it.
12. A test is exactly the steps that it lists. Sending them by hand instead gives the same reports, none
    is refused, and `status`, `trace` and `diagnose` then answer the same.
13. A test starts and ends at rest, puts the load and the oil back, and takes at most ten simulated
    minutes, waits included. It turns the motor and applies clutches only in my oil, and never sets the oil
    above mine. With my oil at 80 °C or less, or when nothing has to cool, it leaves the oil alone.
14. A test can't see the real wear. Its steps depend only on the description, my numbers, the oil and
    the diagnosis so far. Once only one possibility fits, it just brings the stand to rest.
15. With the default numbers, from a fresh `wear`, a test settles both examples fully, each within about
    two seconds, at any oil temperature. At the default speed, a test that's accepted settles either example
    whatever the oil, the load limit, the heat or the spin, unless its ten minutes run out.
16. While the oil has never left 80 °C, every reply is as it would be if there were no `oil` command, apart
    from `oil_c` in `status` and the line in `help`.
17. Setting the oil changes no speed, no pressure and no clutch's temperature until time passes.
18. From empty, at a steady pressure, colder oil never gives a shorter fill.
19. Every run in which a clutch becomes overheated says so.

## Other rules
- The output is turning forward if its speed is shown as 1 rpm or more.
- A forward gear is allowed while the output turns backward.
- A combination that stops only the input, or only the output, is locked. So there's no park or
  transbrake.
- A clutch counts as applied at any pressure above 0. A shift's overlap shows as heat.
- Slow pulsing isn't refused, though it can overheat a clutch: once a clutch has drained, applying it is
  an ordinary shift. The owner has settled this.
- If several refusals apply, `locked` comes first, then `reverse`, then `overheated`, whichever
  combination gives them. The explanation is about that reason alone, so one can follow another: after
  I've waited out a `locked` that mentions draining, the same command may be refused as `reverse`.
- A shift uses an overheated clutch that stays applied through it. So while one is applied, no
  pressure can be raised unless that clutch is released too.
- Overheating doesn't cut the pressure. A clutch that's left to slip goes on heating, and takes no
  lasting damage.
- With the oil at 80 °C, a sound clutch fills in 100 ms at 800 kPa, and takes twice as long at a quarter
  of the pressure. Oil at C °C multiplies that by 120 / (C + 40), for whatever is left of the stroke.
- One clutch is worn at a time.
- Light, medium and heavy wear leave 70%, 45% and 20% of a clutch's grip, and make its fill 1.5, 2
  and 3 times as long.
- From empty, at a steady pressure, a fill delay is the exact time, rounded up to a whole millisecond.
- The oil and the clutches start at 80 °C. Each clutch cools or warms toward the oil with a time constant
  of 30 s. `wear` changes neither.
- An overheated clutch has to cool to 120 °C whatever the oil, so it stays overheated for as long as the
  oil is at 120 °C or more.
- The diagnosis goes only by whether each run flared and whether it slipped, and not by how much, or
  by fill delays. A clutch stays a suspect until a run is hard enough to have shown its wear.
- Before a test uses a clutch, it waits until that's down to 120 °C, even if it wasn't overheated. With
  the oil above 110 °C, one that isn't overheated only has to be within 10 °C of the oil, and the oil isn't
  turned down for it. A test also waits for the gear's pistons to return, and for every shaft to slow to
  100 rpm. If they set the output turning as they slow, it waits for that to stop. A clutch that it doesn't use
  may still be overheated when it ends.
- A test that has nothing to try has no steps, even if several possibilities still fit.
- A test that's canceled, as by a shutdown, changes nothing.
- No flare or slip is reported in neutral.
- There are no one-way clutches.
- A bad command keeps the connection open. A line that's too long closes it, and so does a first line
  that looks like a web browser's request.
- A carriage return at the end of a line doesn't count toward its length, even with no newline after it.
- Half a line isn't carried out when the connection times out or the server shuts down.
- The 30 idle minutes also apply partway through a line, and while replies are waiting to be read.
