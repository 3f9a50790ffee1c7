# Reviews

## 2027-01-09, at 783f1d1
One bug found. It's rare, and blames no clutch wrongly. This review looked where the one at c97066c didn't.

### The bug
**With a low load limit, `test` can give up without a step, where it should wait.** Send this, for a
two-speed overdrive:

    gearset single sun s 30 ring output 70 carrier input
    clutch direct joins input s 300
    clutch od holds s 300
    build
    wear od light
    oil 125
    run 60000
    run 30000
    oil 80
    load 200
    motor 3000
    run 2000
    motor 0
    test 2000 0

Before the test, `status` shows the stand at rest, with the input still at 2943 rpm, and both clutches at
120 °C and not overheated.

- **The right answer** is steps that end in `suspect clutch=od wear=light` and `ok verdict=worn`. NOTES.md says
  that a test waits for a clutch to cool and for the shafts to slow. None of the reasons that README.md gives
  for leaving a clutch unsettled applies. After `run 3000`, the same `test 2000 0` names the wear.
- **The program** takes no steps, lists every grade of both clutches, and answers `ok verdict=undecided`, with no
  sign of why. Sending the test again gives the same, and so do `test 2000 5` and `test 2000 10`.

It names the wear with a plain `test`, or without the hot oil, or without the spin. The bug showed in 28 of
1,500 sessions that were aimed at it, all on two small gearboxes, with limits of 0 to 20 N·m. It also shows on
examples/eight-speed.txt. After `build`, send `wear D medium`, `oil 135`, `run 60000`, `run 10000`, `oil 20`,
`load 5000`, `motor 10000`, `shift B`, `pressure B=0`, `run 500`, `motor 0` and `test 2000 0`.

### What else was tried
All of it was on the built server, and found no other bug.
- **Speeds, heat and temperatures.** 200 random sessions on 12 gearboxes, against a separate simulation with
  the same constants. They agreed to within 1 rpm, 1 J and 1 °C.
- **Reports.** 1,200 runs were repeated a millisecond at a time. `status`, the speeds in `trace`, and the fills,
  flares and slips agreed. The flares and slips also matched README.md's definitions, to the 25 rpm checked.
- **The oil left at 80 °C.** 400 random sessions, some with tests, got the same replies as from a build of
  512269f, before there was an `oil` command, apart from `oil_c`.
- **`test`.** It settled every wear of both examples at each of the 151 oil temperatures. It settled all but two
  of 3,000 sessions on the 12 gearboxes, with mixed ratings, limits and earlier shifts. Those two had a limit of
  21 rpm in oil at 150 °C, which README.md warns of, though their smallest sun had an ordinary 24 teeth.
- **Time and memory.** No `run 1000` took over 0.1 s on 250 random gearboxes of the largest size. The server
  stayed at 7 MB through 200,000 runs and 100,000 wears in one session.
- **Callers.** 3,000 `chart`s sent at once delayed others by at most 64 ms. Work stopped within seconds for callers
  who left with 500 long runs waiting. Odd first lines closed the connection only if they looked like HTTP.

### More gaps for the owner to decide
README.md or NOTES.md allows both. The inputs follow examples/three-speed.txt and `build`.

1. **A forward gear can be applied against a fast reverse.** Send `motor 4000`, `shift direct low`, `run 20000`
   and `shift forward low`. It's accepted with the output at -1819 rpm, and `forward` reaches 507 °C. Should it
   be refused, as reverse is?
2. **A long run can overheat a clutch with no `overheated` line.** Send `motor 2500`, `shift direct low`,
   `run 20000`, `pressure direct=0 forward=800` and `run 60000`. `forward` has cooled by the end, so the only sign
   is `peak_c=203`. Should a run report every clutch that it overheated?

## 2027-01-09, at c97066c
No bug found.

### What was tried
All of it was on the built server.
- **Input.** Odd numbers, names and bytes, lines at the length limit with each ending, and a slow reader
  with 1.3 MB of replies waiting at a `quit`, a line that's too long or a close.
- **Ratios and speeds.** About 1,400 random sessions, on seven ordinary gearboxes and on random ones with
  ordinary or extreme teeth and ratings. Ratios matched a separate solver, shafts kept to their meshes, and each
  test's steps gave the same replies by hand. Chains of six gear sets, up to 2.5e14 to 1, were exact too.
- **The oil.** 600 fills with a change of oil partway, and 60 temperatures, against the ticket's formulas.
- **The diagnosis.** 31 sessions, replayed with every wear. The suspects were just the wears whose replies
  showed the same flares and slips.
- **`test`.** It settled every wear of the seven gearboxes, with ten mixes of oil and limits. After 1,769
  hard sessions, it left extra suspects only where oil at 120 °C or more kept a clutch overheated, really or
  with some wear that still fit. It could tell nothing about one random gearbox with a shaft geared up 108
  times, as README.md warns. The slowest on a large, weak gearbox took 30 s. An example took up to 2.6 s,
  cooling from 45,000 °C in oil at 119 °C.
- **Callers.** 200 at once got the same replies as one alone. A shutdown during a test canceled it.

### Gaps for the owner to decide
README.md or NOTES.md allows each of these. The inputs follow examples/three-speed.txt and `build`.

1. **In hot oil, `test` can do nothing, with no sign of why.** Send `wear band medium`, `oil 135`,
   `motor 4000`, `load 20`, `shift forward direct`, `shift forward low`, `load 1000`, `motor 0`, `shift`,
   `run 2000` and `test`. It takes no steps, and answers `undecided` with all four clutches as suspects.
   No clutch ever passed 153 °C, and `status` shows none overheated. What stops it is that a clutch *would*
   be overheated with another wear that still fits. After `oil 80`, `test` names the band. Should the reply
   say that the oil is in the way? This bears on the open question in NOTES.md.
2. **Reverse can bite while the output turns forward, with nothing refused.**
   - Send `oil 0`, `shift forward=2000 low=2000`, `motor 4000` and `shift direct low`. The output reaches
     538 rpm forward with reverse selected, or 432 rpm with the oil at 80 °C. README.md's example gives 200.
   - Send `motor 2500`, `shift forward direct`, `run 20000`, `shift direct=2000` and `shift low=2000`. The
     reply says `neutral`, but `low` bites while `direct` drains, and those two are reverse. The output is
     at about 2400 rpm forward, and they take 27 kJ.

   Should either be refused?
3. **A clutch that has been hot enough to melt is passed as sound.** Send `motor 2500`, `load 400`,
   `shift forward direct=160` and `run 60000`, and `direct` reaches 5371 °C. After `motor 0`, `shift` and
   `wear none`, `test` waits for it to cool, and answers `sound`. Should overheating cut the pressure?
