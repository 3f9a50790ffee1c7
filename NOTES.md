# Notes

## Rules that must always hold
1. A ratio is the exact fraction that the tooth counts give.
2. The stand refuses exactly the pressures that README.md's five reasons rule out. A refused command changes
   nothing, and I can always let pressure off.
3. The stand never applies a combination of clutches that locks the gearbox.
4. Reverse is refused if the output is turning forward at the moment it's asked for. While it turns forward,
   no pressure is raised when the overlap is reverse. A forward gear is never refused as reverse, whichever
   way the output turns.
5. Every run in which a clutch becomes overheated says so. No shift uses that clutch, even by leaving it
   applied, until it has cooled to 120 °C, whatever the oil.
6. Setting the oil changes no speed, no pressure and no clutch's temperature until time passes. From empty, at
   a steady pressure, colder oil never gives a shorter fill.
7. The suspects are exactly the wears that would have given the flares and slips that I saw, however I divide
   the time into runs. So the worn clutch is always among them, a sound gearbox is never called worn, and a
   gearbox is only passed as sound if it is.
8. A test never overheats a clutch, and never runs above the speed or the load that I gave it. It starts and
   ends at rest, puts the load and the oil back, and takes at most ten simulated minutes, waits included.
9. A test turns the motor and applies clutches only in my oil, and never sets the oil above mine. With my oil
   at 80 °C or less, or when nothing has to cool, it leaves the oil alone.
10. A test is exactly the steps that it lists. Sending them by hand instead gives the same reports, none is
    refused, and `status`, `trace` and `diagnose` then answer the same.
11. A test can't see the real wear. Its steps depend only on the description, my numbers, the oil and the
    diagnosis so far. Once only one possibility fits, it just brings the stand to rest.
12. With the default numbers, from a fresh `wear`, a test settles both examples fully, each within about two
    seconds, at any oil temperature. At the default speed, a test that's accepted settles either example
    whatever the oil, the load limit, the heat or the spin, unless its ten minutes run out.
13. Neither a run nor `diagnose` gets slower as a session gets longer.
14. Nobody else's commands affect my stand.
15. Every command that I send before closing my side gets its reply, unless the connection was ended earlier,
    as by `quit`.

## Other rules
- There's no park or transbrake, since those count as locked, and there are no one-way clutches.
- Overheating doesn't cut the pressure. A clutch that's left to slip goes on heating, and takes no lasting
  damage. Slow pulsing can overheat one too, and isn't refused: once a clutch has drained, applying it is an
  ordinary shift. The owner has settled this.
- With the oil at 80 °C, a sound clutch fills in 100 ms at 800 kPa, and takes twice as long at a quarter of
  the pressure.
- Light, medium and heavy wear leave 70%, 45% and 20% of a clutch's grip, and make its fill 1.5, 2 and 3 times
  as long. One clutch is worn at a time, and `wear` changes no temperature.
- No flare or slip is reported in neutral.
- Before a test uses a clutch, it waits until that's down to 120 °C, even if it wasn't overheated. With the oil
  above 110 °C, one that isn't overheated only has to be within 10 °C of the oil, and the oil isn't turned down
  for it. A clutch that the test doesn't use may still be overheated when it ends.
- A test also waits for the gear's pistons to return, and for every shaft to slow to 100 rpm. If they set the
  output turning as they slow, it waits for that to stop.
- A test that has nothing to try has no steps, even if several possibilities still fit.
- A bad command keeps the connection open. A line that's too long closes it, and so does a first line that
  looks like a web browser's request.
- A carriage return at the end of a line doesn't count toward its length, even with no newline after it.
- Half a line isn't carried out when the connection times out or the server shuts down.
- The 30 idle minutes also apply partway through a line, and while replies are waiting to be read.
