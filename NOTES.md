# Notes

## Open questions
- The spec refuses reverse while the output turns forward, and is silent about a forward gear while
  it turns backward. That shift is allowed.
- Does a combination that stops only the input, or only the output, "lock the gearbox solid"? It's
  refused, since it would stall the motor or stop the flywheel dead. So there's no park or transbrake.
- Does a shift "use" an overheated clutch that is already applied and stays so? It's taken to.
- The spec speaks of "a worn clutch", so a gearbox has at most one at a time.

## Rules that must always hold
1. A ratio is the exact fraction that the tooth counts give.
2. The stand never applies a combination of clutches that locks the gearbox.
3. The stand never shifts into reverse while the output turns forward.
4. No shift uses an overheated clutch until it has cooled.
5. A refused command changes nothing, and I can always let pressure off.
6. The worn clutch is always among the suspects, and a sound gearbox is never called faulty.
7. Nobody else's commands affect my stand.
