# Notes

## Open questions
- **Does plain driving burn fuel?** The spec only prices the checks, but it also has the money run
  out. Here each stretch of road costs one peso, so a fare ends even if the player does nothing.
- **What is it to name the gauge's fault?** Here the player says both which gauge lies and how.
- **Is there a second guess?** Here there's none, or trying pairs would beat watching the needles.
- **Has the money run out at $0?** Here the street that's been paid for is driven to its end, so a
  player can still win with $0 on the screen. The alternative is to end the fare at once.
- **Should the notebook say that the fare is over?** Here it only stops taking marks, so a player who
  opens it a moment too late learns why on closing it.
- **Should `q` ask first?** Here it ends the shift at once, and it's next to the notebook's 1 and 2.

## Rules that must always hold
1. No two pairs of faults look the same: some check always sets them visibly apart.
2. A bad gauge changes only its own reading, and never the engine.
3. A check costs exactly the fuel that was shown beforehand, and one that's refused costs nothing.
4. I win if I name both faults before the fuel runs out, and in no other way.
5. Every fare has enough money to find both faults without guessing, from what's on the screen.
6. Until the fare is over, the screen tells me nothing about the faults but what the needles show.

## Other rules
- The first street of a fare is free, and each later one is paid for as the taxi turns into it. So
  at $0 the player still has until the end of that street, and the last pesos can go on a check.
- A street and a check each take five seconds. A check starts at once, and the street that it
  interrupted is then driven again from its start, at no charge.
- A check can be repeated, at its full price, but can't be asked for while another is running.
- The notebook records a road or a check only when it has run to its end.
- No fuel is burned in the notebook, on the help page, in a pause or in a window that's too small.
  A check that starts ends a pause, and one that's refused doesn't.
- A diagnosis can be given during a check, whose price isn't returned.
- A key that's pasted, or pressed with Alt, does nothing. A terminal can't tell Alt from an Esc that
  comes within 50 ms before a key, so those two presses do nothing either.
- A needle stops at the end of its dial, so an oil gauge that reads low shows 0 with the engine off.
- The notebook says by how much "hot" and "cold" can be out, that a needle stops, and what a stopped
  engine shows. Without those, its signs would leave a guess or rule out the true pair.
- Each fare draws its pair afresh from all 96, and has less money than the last whether or not that
  one was solved. Nothing is saved between runs.
