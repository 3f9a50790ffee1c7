# Reviews

## 2027-01-09, at c97066c
No bug found.

### What was tried
All of it was on the built server.
- **Input.** Odd numbers, names and bytes, lines at the length limit with each ending, and a slow reader
  with 1.3 MB of replies waiting at a `quit`, a line that's too long or a close.
- **Ratios and speeds.** About 1,400 random sessions, on seven ordinary gearboxes and on random ones with
  ordinary or extreme teeth and ratings. Ratios matched a separate solver, shafts kept to their meshes, and each
  test's steps gave the same replies by hand. Chains of six gear sets, up to 2.5e14 to 1, were exact too.
- **The oil.** 600 fills with a change of oil partway, and 60 temperatures, against the ticket's formulas.
- **The diagnosis.** 31 sessions, replayed with every wear. The suspects were just the wears whose replies
  showed the same flares and slips.
- **`test`.** It settled every wear of the seven gearboxes, with ten mixes of oil and limits. After 1,769
  hard sessions, it left extra suspects only where oil at 120 °C or more kept a clutch overheated, really or
  with some wear that still fit. It could tell nothing about one random gearbox with a shaft geared up 108
  times, as README.md warns. The slowest on a large, weak gearbox took 30 s. An example took up to 2.6 s,
  cooling from 45,000 °C in oil at 119 °C.
- **Callers.** 200 at once got the same replies as one alone. A shutdown during a test canceled it.

### Gaps for the owner to decide
README.md or NOTES.md allows each of these. The inputs follow examples/three-speed.txt and `build`.

1. **In hot oil, `test` can do nothing, with no sign of why.** Send `wear band medium`, `oil 135`,
   `motor 4000`, `load 20`, `shift forward direct`, `shift forward low`, `load 1000`, `motor 0`, `shift`,
   `run 2000` and `test`. It takes no steps, and answers `undecided` with all four clutches as suspects.
   No clutch ever passed 153 °C, and `status` shows none overheated. What stops it is that a clutch *would*
   be overheated with another wear that still fits. After `oil 80`, `test` names the band. Should the reply
   say that the oil is in the way? This bears on the open question in NOTES.md.
2. **Reverse can bite while the output turns forward, with nothing refused.**
   - Send `oil 0`, `shift forward=2000 low=2000`, `motor 4000` and `shift direct low`. The output reaches
     538 rpm forward with reverse selected, or 432 rpm with the oil at 80 °C. README.md's example gives 200.
   - Send `motor 2500`, `shift forward direct`, `run 20000`, `shift direct=2000` and `shift low=2000`. The
     reply says `neutral`, but `low` bites while `direct` drains, and those two are reverse. The output is
     at about 2400 rpm forward, and they take 27 kJ.

   Should either be refused?
3. **A clutch that has been hot enough to melt is passed as sound.** Send `motor 2500`, `load 400`,
   `shift forward direct=160` and `run 60000`, and `direct` reaches 5371 °C. After `motor 0`, `shift` and
   `wear none`, `test` waits for it to cool, and answers `sound`. Should overheating cut the pressure?
