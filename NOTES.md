# Notes

## Open questions
- **Does plain driving burn fuel?** The spec only prices the checks, but it also has the money run
  out. Here each stretch of road costs one peso, so a fare ends even if the player does nothing.
- **What is it to name the gauge's fault?** Here the player says both which gauge lies and how.
- **Is there a second guess?** Here there's none, or trying pairs would beat watching the needles.

## Rules that must always hold
1. No two pairs of faults look the same: some check always sets them visibly apart.
2. A bad gauge changes only its own reading, and never the engine.
3. A check costs exactly the fuel that was shown beforehand, and one that's refused costs nothing.
4. I win if I name both faults before the fuel runs out, and in no other way.
5. Every fare has enough money to find both faults without guessing.
6. Until the fare is over, the screen tells me nothing about the faults but what the needles show.
