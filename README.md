# Automatic transmission test stand

A TCP server that simulates a test stand. Describe a gearbox's planetary gear sets and clutches, and
it derives the exact ratios. Then spin it, load it and work its clutches, in cold oil or hot. It reports
speeds, fill delays, heat and flares, and names the clutches whose wear would explain them. Or send
`test`, and it looks for the worn clutch by itself.

    stet build
    tmp/main --listen 127.0.0.1:9000

Then, in bash:

    exec 3<>/dev/tcp/127.0.0.1/9000
    cat examples/three-speed.txt examples/find-the-wear.txt >&3
    cat <&3

Here's part of that session, with each command shown before its reply:

    > shift forward direct
    fill clutch=direct delay_ms=150
    heat clutch=direct joules=1427 peak_c=87
    heat clutch=band joules=343 peak_c=82
    flare rise_rpm=343 at_ms=157
    engaged at_ms=225
    ok ratio=1/1 input_rpm=859 output_rpm=859
    > diagnose
    suspect clutch=direct wear=light,medium
    suspect clutch=band wear=light
    ok verdict=worn

## Protocol
Each connection has a stand of its own, which lasts until it closes. Send one command on each line.
`#` begins a comment, and a line with no command gets no reply. The last line of a reply, and no
other, begins with `ok`, `error` or `refused`. Time is simulated, and only passes in `shift`, `run`
and `test`.

When you close your sending side, whatever follows your last newline is a line like any other. It gets
its reply, and then the connection closes. A pause partway through a line just waits.

Callers share the processor, so other callers' long runs can delay your reply, but never change it.

| To describe a gearbox | |
|-|-|
| `gearset single\|double sun SHAFT TEETH ring SHAFT TEETH carrier SHAFT` | Adds a single- or double-pinion gear set. Members that name the same shaft are joined for good. `input`, `output` and the fixed `case` already exist, and any other name makes a shaft. |
| `clutch NAME joins SHAFT SHAFT NM` | Adds a clutch that holds NM newton-metres at 800 kPa. Its shafts have to exist already. |
| `clutch NAME holds SHAFT NM` | Adds a brake or a band. |
| `ratio [CLUTCH ...]` | Gives a combination's ratio of input to output speed, or `neutral` or `locked`. |
| `chart` | Lists each combination that gives a gear with no clutch to spare. |
| `build` | Ends the description, and puts the gearbox on the stand. `ratio` and `chart` still work. |

| To run it | |
|-|-|
| `motor RPM` | Sets the motor's speed. It drives the input through a fluid coupling. |
| `load NM` | Sets the brake on the output's flywheel. |
| `oil C` | Sets the oil's temperature, which starts at 80 °C. See below. |
| `pressure CLUTCH=KPA ...` | Changes these pressures together, and leaves the others. |
| `run MS` | Lets time pass, and reports what happened. |
| `shift [CLUTCH[=KPA] ...]` | Applies these clutches, at 800 kPa by default, releases the rest, and runs for 2000 ms. |
| `trace` | Gives up to 100 samples of the speeds, pressures and temperatures through the latest run or shift. |
| `status` | Gives the motor, load and oil settings, and the present state of every shaft and clutch. |
| `wear CLUTCH light\|medium\|heavy`, `wear secret`, `wear none` | Wears one clutch, a random one or none, and starts the diagnosis again. |
| `diagnose` | Lists the wear that fits every run so far. The verdict is `worn` if a sound gearbox doesn't fit, `sound` if nothing else does, and otherwise `undecided`. |
| `test [RPM NM]` | Chooses and carries out the commands that find the wear, at up to this speed and load, or else 2000 rpm and 150 N·m. See below. |
| `inspect` | Tells you the real wear. |
| `help`, `quit` | |

| A run reports | When |
|-|-|
| `fill` | A clutch's piston reached its plates. |
| `heat` | A clutch slipped. |
| `overheated` | A clutch has reached 200 °C, and hasn't yet cooled to 120 °C. If it became overheated in this run, and has cooled by the end, the line ends with `cooled=true`. |
| `flare` | Within a second of a gear last holding, the input rose over 100 rpm above its speed at that moment, and above what the old and the new gear would give. |
| `slip` | The input was over 20 rpm from the selected gear's speed for more than a second. |
| `engaged` | The gear took hold. |

`pressure` and `shift` can answer `refused locked`, `refused reverse` or `refused overheated`, followed
by a colon and an explanation. Reverse is judged only at the moment it's asked for, so a forward gear
that's still draining can carry the output forward before reverse bites. After `shift forward low`,
`motor 2500`, `shift direct low` on the three-speed, the output reaches about 200 rpm forward.

A command that raises a pressure is also judged on its *overlap*: the clutches that it would leave
applied, with every clutch whose plates show 1 kPa or more, even one that it releases. It's refused if
that's reverse while the output turns forward. Where only the overlap gives that reason, the explanation
says that a clutch has to drain first: release it, and `run` lets it finish.

A clutch is *draining* when it's set to 0 and `status` still shows 1 kPa or more on its plates. An overlap
that's locked is only refused if the command gives pressure to a draining clutch, and then the explanation
says that a clutch is still draining. So an ordinary shift overlaps its old and new clutches for a moment.

A locked overlap doesn't count as reverse, even if it can drain into reverse, and a trace of pressure on a
third clutch is enough to lock it. An ordinary downshift from the same speed has the same overlap, and makes
more heat. To avoid it, let the old clutches drain before you apply the next.

The oil stays where you set it, however much the clutches slip. Each clutch starts at 80 °C, and cools or
warms toward the oil with a time constant of 30 s. So an overheated clutch can't cool until the oil is
below 120 °C. Cold oil is thick: a piston takes 120 / (C + 40) times as long to reach its plates, which is
twice as long at 20 °C. If you change the oil partway through a fill, the rest of the stroke goes at the
new rate. The oil doesn't affect grip, the pressure on the plates, the piston's return or the coupling.

A wear fits if a gearbox that had it, and was given the same motor speeds, loads, oil, pressures and runs,
would have reported a flare in just the same runs, and a slip in just the same runs. The same goes for
a sound gearbox. Each starts from the stand as it was at the latest `wear`, or else at `build`. A
`shift` is one run, so watching it in shorter runs can tell more. Pressures that your stand accepted
count as given to each gearbox, even one that would have had them refused, and a refused command
counts for nothing.

The limits are 6 gear sets, 250 teeth, 12 clutches, ratings of 20,000 N·m, 10,000 rpm, a load of
10,000 N·m, oil from 0 to 150 °C, 2000 kPa, 60,000 ms in a run, 32 bytes in a name and 1024 in a line. All
numbers are whole. A connection is closed after 30 idle minutes.

## Letting the stand test a gearbox
`test` needs the stand at rest: `status` has to show the motor set to 0, the output at 0 rpm, and every
clutch set to 0 with 0 kPa on its plates. Otherwise it's `refused running`. It goes on from the diagnosis
so far, takes at most ten simulated minutes, and leaves the stand at rest with your load put back.

It tries the gearbox in the oil as you set it. If it needs a clutch that's overheated, or would be with some
wear that still fits, it waits for that to cool. Oil above 80 °C is turned down for the wait, with
`step oil 80`, and put back before the motor starts, a clutch is applied or the test ends. So in such oil,
it tries the gears without that clutch first.

The reply lists each step with what it reported, then an `unused clutch=NAME` for each clutch that no gear
in `chart` uses, and then what `diagnose` now says. Here's the three-speed after `wear forward light`:

    > test
    step load 150
    step motor 40
    step pressure forward=1 low=2000
    step run 2500
    fill clutch=low delay_ms=64
    slip rpm=40
    step pressure forward=2000
    step run 20
    slip rpm=40
    step run 10
    slip rpm=40
    step motor 0
    step pressure forward=0 low=0
    step run 1000
    ...
    step load 0
    suspect clutch=forward wear=light
    ok verdict=worn

Each round is a stall test of one clutch. The motor turns slowly, and a gear is selected with that clutch
held back, so it slips whether or not it's worn. Then the clutch gets full pressure. The more worn it is,
the longer it takes to stop the slip, so what counts is the `run 10`. Here a sound `forward` would have
held by then, and a second round finds the grade. Your numbers are only limits: the test starts at 40 rpm,
and tries other gears, speeds and loads where that tells nothing. Before each round, it rehearses the steps
on every gearbox that still fits the diagnosis, and leaves them out if any would come to harm.

A test may leave these unsettled, and then they stay suspects:
- A clutch that's `unused`. So a test alone never passes a gearbox that has one.
- Every clutch, if RPM is 20 or less, since that's too slow for a slip to be reported.
- A clutch that can't stall even a slow motor, or that's only in gears with such a clutch. That takes a
  rating of a few N·m, or very poor leverage.
- The clutches of a gearbox whose inner shafts are geared so far up that RPM can't get the input past
  20 rpm in a second or so, as with a sun of one tooth. Hot oil leaves a little less time for that.
- A clutch that only a fourth gear would show, since three are tried for each.
- Whatever is left when the ten minutes are up, which takes long waits for cooling or coasting.

Either example takes about 0.2 s in any oil, or about 2 s if it has to cool for nearly four minutes. The
largest gearbox, with 6 gear sets and 12 clutches, takes about 1.5 s, or 5.5 s with three minutes of cooling.
If most of its clutches can't be settled, trying everything takes longer: the slowest found, with every
clutch rated at 1 N·m, took 35 s.

## What's proved, and what's tested
The proofs start from a command that has been parsed, and from the gearbox as it was recorded, and end at
the session's reply. They share these gaps:
- Parsing a line, recording a description and sending a reply are only tested.
- They say what a command does if it finishes, and not that it will. They also let any `pressure`, `shift`,
  `run` or `test` be canceled, which answers `error` and changes nothing. That this doesn't happen in
  ordinary use is only tested.
- They're about the simulation's own state. That the replies show it correctly is only tested, apart from
  the suspects that `diagnose` lists and the naming of an overheated clutch. That includes how a ratio or a refusal is worded, and that 0.5 rpm and
  0.5 kPa are where a reading is first shown as 1.

Proved:
- **Ratios.** Take all the ways to turn in which no tooth skips and no applied clutch slips. A combination
  is `locked` exactly when none of them turns the input, or none turns the output. It's `neutral`
  exactly when two of them have different ratios. Otherwise they all have the same ratio, which is given
  in lowest terms. `ratio` answers with this for the clutches that it names. The ratios in other replies
  are only tested.
- **The interlocks.** The clutches that are set to any pressure never lock the gearbox. A `pressure` or
  `shift` that names the gearbox's clutches, each at most once, is refused for the first of these reasons that
  applies, and is otherwise carried out. Here the output *turns forward* at 0.5 rpm or more, and the *overlap*
  is the clutches that the command would leave applied, with all that have 0.5 kPa or more on their plates.
  1. `locked`: the clutches that it would leave applied lock the gearbox.
  2. `locked`, blaming draining: it gives pressure to a draining clutch, and the overlap is locked.
  3. `reverse`: it raises a pressure and leaves reverse selected, while the output turns forward.
  4. `reverse`, blaming draining: it raises a pressure and the overlap is reverse, while the output turns
     forward.
  5. `overheated`: it raises a pressure and leaves an overheated clutch applied.

  No other command is ever refused, apart from `test`.
- When a draining clutch gets its pressure back, no part of the overlap locks the gearbox, or is reverse
  while the output turns forward. When any other pressure is raised while the output turns forward, part
  of the overlap can only be reverse if the whole of it is locked.
- A forward gear is never refused as reverse.
- Letting pressure off is never refused. No change of pressures, even a release, goes into reverse while
  the output turns forward. The output may still turn forward after reverse has been selected.
- A command that's answered with `refused` or `error` leaves the whole session as it was.
- **Overheating.** A clutch is overheated from the millisecond that it reaches one temperature until it has
  cooled to another, and at no other time. That holds through every command, including `wear`, and an
  overheated clutch is never set to a higher pressure. If a clutch becomes overheated during a command, even
  for a moment, the reply has `overheated clutch=` and its name. The rest of that line is only tested, and so
  is that the two temperatures are 200 °C and 120 °C.
- **The oil.** After `build`, `oil` is always accepted, and no other command leaves it changed. Until time
  passes, it changes no speed, no pressure, no clutch's temperature and nothing in the diagnosis. In any
  oil, a millisecond with no friction never overheats a clutch that's at 0 °C or more. What the oil does to
  temperatures and fills is otherwise only tested.
- **The diagnosis.** `diagnose` lists exactly the wears that would have flared and slipped in the same
  runs as your gearbox, however long or short those runs were. Its verdict follows from what fits. So the
  real wear is never ruled out, a sound gearbox is never called worn, and a worn one is never called sound.
  Each run counts once, and after `build` only `wear` starts the diagnosis again. That it goes by the same
  flares and slips as the replies show is only tested.
- **A test** is refused exactly when the stand isn't at rest. Otherwise none of its steps is refused, no
  clutch becomes overheated even for a moment, and none of its runs has the motor or the load above your
  numbers. No step leaves the oil above yours. It's only lower if yours is above 80 °C, and then the motor is
  set to 0 and no clutch is applied. A test takes at most ten simulated minutes, and ends at rest with the
  load and the oil as they were. Its runs count in the diagnosis like yours, and its reply ends with what
  `diagnose` would say. That being at rest is what `status` shows is only tested. So is that a test finds
  anything out, and that it leaves the oil alone when nothing has to cool.
- A `wear` that's accepted gives the clutch that you name the grade that you name. `wear secret` wears
  some clutch, and `wear none` leaves the gearbox sound.
- However long the session, the diagnosis simulates at most three worn gearboxes for each clutch, and a
  sound one.

Checked by the compiler: answering a command uses nothing outside your own session but random numbers and
background tasks. The code that chooses a test's steps isn't given the stand, but only the description, the
controls and the diagnosis.

Checked at run time: the arithmetic for ratios never overflows or leaves a remainder, and each reading
in a reply is finite. A failed check would end that connection.

Only tested:
- The speeds, fill delays and heat, against hand calculations and the conservation of energy. The
  physical constants are plausible, but weren't measured on a real gearbox.
- That a fill from empty takes the exact time, rounded up, and is never shorter in colder oil. That's tried
  at every pressure, wear and oil temperature.
- That a clutch only slips while it's passing all the torque that it can, in random gearboxes.
- That a run of any length reports just the clutches that it overheated or left overheated, against `status`
  taken every second.
- Finding flares and slips, the limits, and the wording of the other replies.
- The chart, against a separate model of random gearboxes. That model also checks the ratios and
  refusals in random sessions, some of which pulse the clutches, on those gearboxes and both examples.
- That switching any two of the three-speed's combinations every 10 ms holds no lock, and no reverse
  against a forward output, for half a second.
- That `test` settles every wear of both examples, and passes them when they're sound, with the oil at
  0, 80 and 150 °C. Also that it settles them after random hard work in any oil, and with their shafts
  still spinning at any load limit.
- That a test's listed steps, sent by hand, give the same reports, `status`, `trace` and `diagnose`, and
  that it only stops the stand once one possibility is left. That's checked on random gearboxes too, as is
  that two wears get the same steps until their flares or slips differ.
- That every command before you close your side gets its reply, with or without a last newline.
- That callers who work at the same time don't affect each other.
- That a session doesn't slow down: after 20,000 runs, `run 1` and `diagnose` have to take at most 1.5
  times as long as in a new session.
