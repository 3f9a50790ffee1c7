# Automatic transmission test stand

After rebuilding an automatic transmission, a shop spins it on a stand and works its clutches directly. This
program is a TCP server that simulates such a stand. You describe a gearbox's planetary gear sets and clutches,
and it derives the exact ratios. You can then spin the gearbox, load it and shift it, in cold oil or hot. The
stand reports speeds, fill delays, heat and flares, and names the clutches whose wear would explain them. It
can also look for a worn clutch by itself.

## Finding a worn clutch
Build the server and start it:

    stet build
    tmp/main --listen 127.0.0.1:9000

Then paste this into bash in another terminal. It describes a three-speed gearbox with two gear sets and four
clutches, gives the clutch called `forward` some light wear, and asks the stand to find it.

    exec 3<>/dev/tcp/127.0.0.1/9000
    echo '
    gearset single sun sun 33 ring front-ring 72 carrier output
    gearset single sun sun 33 ring output 72 carrier rear-carrier
    clutch forward joins input front-ring 700
    clutch direct joins input sun 500
    clutch band holds sun 400
    clutch low holds rear-carrier 900
    build
    wear forward light
    test
    quit
    ' >&3
    cat <&3

Each of the first eight commands answers `ok`. Then `test` lists the steps that it took, with what each one
reported, and names the worn clutch. The last `ok` answers `quit`.

    ok
    ok
    ok
    ok
    ok
    ok
    ok
    ok
    step load 150
    step motor 40
    step pressure forward=1 low=2000
    step run 2500
    fill clutch=low delay_ms=64
    slip rpm=40
    step pressure forward=2000
    step run 20
    slip rpm=40
    step run 10
    slip rpm=40
    step motor 0
    step pressure forward=0 low=0
    step run 1000
    step motor 40
    step pressure forward=1 low=2000
    step run 2500
    fill clutch=low delay_ms=64
    slip rpm=40
    step pressure forward=2000
    step run 50
    fill clutch=forward delay_ms=2539
    heat clutch=forward joules=1 peak_c=80
    slip rpm=40
    engaged at_ms=44
    step run 10
    step motor 0
    step pressure forward=0 low=0
    step run 1000
    step load 0
    suspect clutch=forward wear=light
    ok verdict=worn
    ok

The test isn't told which clutch you wore. With `wear secret`, you aren't told either, until you send `inspect`.

The folder examples/ has this gearbox and an eight-speed. It also has a session that finds a worn clutch by
shifting the gearbox by hand:

    exec 3<>/dev/tcp/127.0.0.1/9000
    cat examples/three-speed.txt examples/find-the-wear.txt >&3
    cat <&3

## The commands
Each connection has a stand of its own, which lasts until it closes. Send one command on each line.
`#` begins a comment, and a line with no command gets no reply. The last line of a reply, and no
other, begins with `ok`, `error` or `refused`. Time is simulated, and only passes in `shift`, `run`
and `test`.

When you close your sending side, whatever follows your last newline is a line like any other. It gets
its reply, and then the connection closes. A pause partway through a line just waits.

Callers share the processor, so other callers' long runs can delay your reply, but never change it.

| To describe a gearbox | |
|-|-|
| `gearset single\|double sun SHAFT TEETH ring SHAFT TEETH carrier SHAFT` | Adds a single- or double-pinion gear set. Members that name the same shaft are joined for good. `input`, `output` and the fixed `case` already exist, and any other name makes a shaft. |
| `clutch NAME joins SHAFT SHAFT NM` | Adds a clutch that holds NM newton-metres at 800 kPa. Its shafts have to exist already. |
| `clutch NAME holds SHAFT NM` | Adds a brake or a band. |
| `ratio [CLUTCH ...]` | Gives a combination's ratio of input to output speed, or `neutral` or `locked`. |
| `chart` | Lists each combination that gives a gear with no clutch to spare. |
| `build` | Ends the description, and puts the gearbox on the stand. `ratio` and `chart` still work. |

| To run it | |
|-|-|
| `motor RPM` | Sets the motor's speed. It drives the input through a fluid coupling. |
| `load NM` | Sets the brake on the output's flywheel. |
| `oil C` | Sets the oil's temperature, which starts at 80 °C. |
| `pressure CLUTCH=KPA ...` | Changes these pressures together, and leaves the others. |
| `run MS` | Lets time pass, and reports what happened. |
| `shift [CLUTCH[=KPA] ...]` | Applies these clutches, at 800 kPa by default, releases the rest, and runs for 2000 ms. |
| `trace` | Gives up to 100 samples of the speeds, pressures and temperatures through the latest run or shift. |
| `status` | Gives the motor, load and oil settings, and the present state of every shaft and clutch. |
| `wear CLUTCH light\|medium\|heavy`, `wear secret`, `wear none` | Wears one clutch, a random one or none, and starts the diagnosis again. |
| `diagnose` | Lists the wear that fits every run so far. The verdict is `worn` if a sound gearbox doesn't fit, `sound` if nothing else does, and otherwise `undecided`. |
| `test [RPM NM]` | Chooses and carries out the commands that find the wear, at up to this speed and load, or else 2000 rpm and 150 N·m. |
| `inspect` | Tells you the real wear. |
| `help` | Lists the commands. |
| `quit` | Closes the connection. |

| A run reports | When |
|-|-|
| `fill` | A clutch's piston reached its plates. |
| `heat` | A clutch slipped. |
| `overheated` | A clutch has reached 200 °C, and hasn't yet cooled to 120 °C. If it became overheated in this run, and has cooled by the end, the line ends with `cooled=true`. |
| `flare` | Within a second of a gear last holding, the input rose over 100 rpm above its speed at that moment, and above what the old and the new gear would give. |
| `slip` | The input was over 20 rpm from the selected gear's speed for more than a second. |
| `engaged` | The gear took hold. |

The limits are 6 gear sets, 250 teeth, 12 clutches, ratings of 20,000 N·m, 10,000 rpm, a load of
10,000 N·m, oil from 0 to 150 °C, 2000 kPa, 60,000 ms in a run, 32 bytes in a name and 1024 in a line. All
numbers are whole. A connection is closed after 30 idle minutes.

## What's refused
The stand's interlocks judge each `pressure` and `shift`, in these terms:
- A clutch is *applied* when it's set to any pressure above 0.
- A clutch is *draining* when it's set to 0, and `status` still shows 1 kPa or more on its plates.
- A command's *overlap* is the clutches that it would leave applied, together with every clutch whose plates
  show 1 kPa or more, even one that it releases.
- Some clutches *lock* the gearbox if they stop the input or the output from turning.
- The output *turns forward* when `status` shows it at 1 rpm or more.

A command is refused for the first of these reasons that applies, and is otherwise carried out. The reply
goes on with a colon and an explanation of that reason alone, so another refusal can follow once you've dealt
with it. A refused command changes nothing, and you can always let pressure off.

1. It's `refused locked` if the clutches that it would leave applied lock the gearbox.
2. It's `refused locked` if it gives pressure to a draining clutch, and its overlap locks the gearbox. The
   explanation says that a clutch is still draining.
3. It's `refused reverse` if it raises a pressure and leaves reverse selected, while the output turns forward.
4. It's `refused reverse` if it raises a pressure and its overlap is reverse, while the output turns forward.
   The explanation says that a clutch has to drain first. Release that clutch, and `run` lets it finish.
5. It's `refused overheated` if it raises any pressure and leaves an overheated clutch applied.

The only other refusal is `refused running`, which `test` gives if the stand isn't at rest.

The interlocks have two limits:
- **A locked overlap doesn't count as reverse, even if it can drain into reverse.** An ordinary shift has such an
  overlap for a moment, which shows as heat, and a trace of pressure on a third clutch is enough to make one.
  On the three-speed, send `motor 2500`, `shift forward direct`, `run 20000`, `pressure forward=0 direct=2000` and
  `run 300`. As `forward` still shows 11 kPa, `shift low=2000` is accepted, and `direct` and `low` then work
  against the output. An ordinary downshift from that speed has the same overlap, and makes more heat in `low`.
  Letting the old clutches drain before you apply the next one avoids this.
- **Reverse is judged only at the moment it's asked for.** A forward gear that's still draining can carry the
  output forward before reverse bites. After `shift forward low`, `motor 2500` and `shift direct low` on the
  three-speed, the output reaches about 200 rpm forward.

## The oil
The oil stays where you set it, however much the clutches slip. Each clutch starts at 80 °C, and cools or
warms toward the oil with a time constant of 30 s. So an overheated clutch can't cool until the oil is
below 120 °C. Cold oil is thick: a piston takes 120 / (C + 40) times as long to reach its plates, which is
twice as long at 20 °C. If you change the oil partway through a fill, the rest of the stroke goes at the
new rate. The oil doesn't affect grip, the pressure on the plates, the piston's return or the coupling.

## The diagnosis
A wear fits if a gearbox that had it, and was given the same motor speeds, loads, oil, pressures and runs,
would have reported a flare in just the same runs, and a slip in just the same runs. The same goes for
a sound gearbox. Each starts from the stand as it was at the latest `wear`, or else at `build`. A
`shift` is one run, so watching it in shorter runs can tell more. Pressures that your stand accepted
count as given to each gearbox, even one that would have had them refused, and a refused command
counts for nothing. A clutch stays a suspect until a run is hard enough to have shown its wear.

## Letting the stand test a gearbox
`test` needs the stand at rest: `status` has to show the motor set to 0, the output at 0 rpm, and every
clutch set to 0 with 0 kPa on its plates. Otherwise it's `refused running`. It goes on from the diagnosis
so far, takes at most ten simulated minutes, and leaves the stand at rest with your load put back.

It tries the gearbox in the oil as you set it. If it needs a clutch that's overheated, or would be with some
wear that still fits, it waits for that to cool. Oil above 80 °C is turned down for the wait, with
`step oil 80`, and put back before the motor starts, a clutch is applied or the test ends. So in such oil,
it tries the gears without that clutch first.

The reply lists each step with what it reported, then an `unused clutch=NAME` for each clutch that no gear
in `chart` uses, and then what `diagnose` now says.

Each round is a stall test of one clutch. The motor turns slowly, and a gear is selected with that clutch
held back, so it slips whether or not it's worn. Then the clutch gets full pressure. The more worn it is,
the longer it takes to stop the slip, so what counts is the `run 10`. In the example at the top, a sound
`forward` would have held by then, and a second round finds the grade. Your numbers are only limits: the test
starts at 40 rpm, and tries other gears, speeds and loads where that tells nothing. Before each round, it
rehearses the steps on every gearbox that still fits the diagnosis, and leaves them out if any would come to harm.

A test may leave these unsettled, and then they stay suspects:
- A clutch that's `unused`. So a test alone never passes a gearbox that has one.
- Every clutch, if RPM is 20 or less, since that's too slow for a slip to be reported.
- A clutch that can't stall even a slow motor, or that's only in gears with such a clutch. That takes a
  rating of a few N·m, or very poor leverage.
- The clutches of a gearbox whose inner shafts are geared so far up that RPM can't get the input past
  20 rpm in a second or so, as with a sun of one tooth. Hot oil leaves a little less time for that.
- A clutch that only a fourth gear would show, since three are tried for each.
- Whatever is left when the ten minutes are up, which takes long waits for cooling or coasting.

Either example takes about 0.2 s in any oil, or about 2 s if it has to cool for nearly four minutes. The
largest gearbox, with 6 gear sets and 12 clutches, takes about 1.5 s, or 5.5 s with three minutes of cooling.
If most of its clutches can't be settled, trying everything takes longer: the slowest found, with every
clutch rated at 1 N·m, took 35 s.

## What's proved
`stet prove` proves what's listed here for every input. The proofs start from a command that has been parsed,
and from the gearbox as it was recorded. They end at the session's reply, and are about the simulation's own
state, except where an item names a reply. They say what a command does if it finishes, and not that it will.
They also let any `pressure`, `shift`, `run` or `test` be canceled, as by a shutdown, which answers `error` and
changes nothing.

- **Ratios.** Take all the ways to turn in which no tooth skips and no applied clutch slips. A combination
  is `locked` exactly when none of them turns the input, or none turns the output. It's `neutral`
  exactly when two of them have different ratios. Otherwise they all have the same ratio, which is given
  in lowest terms. `ratio` answers with this for the clutches that it names.
- **Refusals.** A `pressure` or `shift` that names the gearbox's clutches, each at most once, is refused for
  the first of the five reasons above that applies, and is otherwise carried out. In the proofs, plates count
  from 0.5 kPa, and the output turns forward from 0.5 rpm. No other command is ever refused, apart from `test`.
  Letting pressure off is never refused, and a forward gear is never refused as reverse. A command that's
  answered with `refused` or `error` leaves the whole session as it was.
- **Locks and reverse.** The applied clutches never lock the gearbox. No change of pressures, even a release,
  goes into reverse while the output turns forward, though the output may still turn forward after reverse has
  been selected. When a pressure is raised while the output turns forward, part of the overlap can only be
  reverse if the whole of it is locked. When a draining clutch gets its pressure back, no part of the overlap
  locks the gearbox, and so none is reverse while the output turns forward.
- **Overheating.** A clutch is overheated from the millisecond that it reaches one temperature until it has
  cooled to another, and at no other time. That holds through every command, including `wear`, and an
  overheated clutch is never set to a higher pressure. If a clutch becomes overheated during a command, even
  for a moment, the reply has `overheated clutch=` and its name.
- **The oil.** After `build`, `oil` is always accepted, and no other command leaves it changed. Until time
  passes, it changes no speed, no pressure, no clutch's temperature and nothing in the diagnosis. In any
  oil, a millisecond with no friction never overheats a clutch that's at 0 °C or more.
- **Wear.** A `wear` that's accepted gives the clutch that you name the grade that you name. `wear secret` wears
  some clutch, and `wear none` leaves the gearbox sound.
- **The diagnosis.** `diagnose` lists exactly the wears that would have flared and slipped in the same
  runs as your gearbox, however long or short those runs were. Its verdict follows from what fits. So the
  real wear is never ruled out, a sound gearbox is never called worn, and a worn one is never called sound.
  Each run counts once, and after `build` only `wear` starts the diagnosis again. However long the session,
  it simulates at most three worn gearboxes for each clutch, and a sound one.
- **A test.** It's refused exactly when the stand isn't at rest. Otherwise none of its steps is refused, no
  clutch becomes overheated even for a moment, and none of its runs has the motor or the load above your
  numbers. No step leaves the oil above yours. The oil is only lower if yours is above 80 °C, and then the motor
  is set to 0 and no clutch is applied. A test takes at most ten simulated minutes, and ends at rest with the
  load and the oil as they were. Its runs count in the diagnosis like yours, and its reply ends with what
  `diagnose` would say.

The compiler also checks that answering a command uses nothing outside your own session but random numbers and
background tasks. The code that chooses a test's steps isn't given the stand, but only the description, the
controls and the diagnosis.

The server checks as it runs that the arithmetic for ratios never overflows or leaves a remainder, and that each
reading in a reply is finite. A failed check would end that connection.

## What's only tested
None of this is proved. `stet test --scripts` tries it on examples and on random inputs.

- **Lines and connections.** The tests cover parsing a line, recording a description, the limits and sending a
  reply. They check that commands finish, and aren't canceled in ordinary use. They check that every command
  before you close your side gets its reply, with or without a last newline, and that callers who work at the
  same time don't affect each other.
- **What the replies show.** Apart from the suspects that `diagnose` lists and the naming of an overheated clutch,
  it's only tested that the replies show the simulation's state correctly. That includes how a ratio or a
  refusal is worded, and the ratios in replies other than `ratio`'s. It also includes that 0.5 rpm and 0.5 kPa are
  where a reading is first shown as 1, and that being at rest is what `status` shows.
- **The physics.** The speeds, fill delays and heat are compared with hand calculations and the conservation of
  energy. In random gearboxes, a clutch may only slip while it's passing all the torque that it can. The
  physical constants are plausible, but weren't measured on a real gearbox.
- **What the oil does to temperatures and fills.** A fill from empty has to take the exact time, rounded up, and
  never be shorter in colder oil. That's tried at every pressure, wear and oil temperature.
- **The details of overheating.** The tests check that the two temperatures are 200 °C and 120 °C, and the rest of
  an `overheated` line. A run of any length has to report just the clutches that it overheated or left
  overheated, going by `status` taken every second.
- **Flares and slips.** The tests cover finding them, and check that the diagnosis goes by the same ones as the
  replies show.
- **The chart.** It's compared with a separate model of random gearboxes. That model also checks the ratios and
  refusals in random sessions, some of which pulse the clutches, on those gearboxes and both examples.
- **Fast switching.** Switching any two of the three-speed's combinations every 10 ms may hold no lock, and no
  reverse against a forward output, for half a second.
- **That a test finds anything out.** It has to settle every wear of both examples, and pass them when they're
  sound, with the oil at 0, 80 and 150 °C. It also has to settle them after random hard work in any oil, and with
  their shafts still spinning at any load limit.
- **A test's steps.** Sent by hand, they have to give the same reports, `status`, `trace` and `diagnose`. Once one
  possibility is left, they may only stop the stand. That's checked on random gearboxes too, as is that two
  wears get the same steps until their flares or slips differ. Other tests check that the oil is left alone when
  nothing has to cool.
- **That a session doesn't slow down.** After 20,000 runs, `run 1` and `diagnose` have to take at most 1.5
  times as long as in a new session.
