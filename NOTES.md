# Notes

## Open questions
None.

## Rules that must always hold
1. No two of the 180 pairs look the same: after any street, some check sets them visibly apart.
2. A bad gauge changes only its own reading, and never the engine.
3. A check costs exactly the fuel that was shown beforehand, and one that's refused costs nothing.
4. I win if I name both faults before the fuel runs out, and in no other way.
5. In every fare of either shift, even after a bill, I can watch three whole streets and still pay for
   the checks that find both faults without guessing, from what's on the screen.
6. Until the fare is over, in either shift, the screen tells me nothing about the faults but what
   the needles have shown. So beyond that, nothing on it depends on whether my marks are right.
7. During a shift, no key but Ctrl-C ends the program without asking, and if I go back, nothing has
   changed, whatever else I pressed and however long I took. `q` asks "End the shift?" in place of any
   page, and then any key but an answer or Ctrl-C is ignored, even Ctrl-Z. `y` ends with status 0, and
   signals never ask. Until the opening page is first left, and between the fifth verdict and a new
   shift, `q` ends the program at once. These keys work in a window of any size, and a small one shows
   as much of the question as fits.
8. Looking back changes nothing in the fare, and shows each needle exactly as it was.
9. A fare starts short of its usual money by exactly the bill that the last verdict showed, and by
   nothing if it showed none, as the fifth never does. So bills don't add up, and neither my tips nor
   what was left in the lost fare ever pays one.
10. A verdict says "Both wrong." only when I named neither the failing part nor the lying gauge. For
    the gauge alone, it says "Right gauge, but wrong lie and wrong part."

## Other rules
- A street is paid for as the taxi turns into it, so the last pesos can go on a check.
- A check starts at once, and the street that it interrupted is then driven again from its start, at
  no charge. It ends a pause, unless it's refused. It can be repeated at its full price, and that
  price isn't returned if a diagnosis cuts it short.
- The notebook records a road or a check only when it has run to its end.
- A needle stops at the end of its dial, so an oil gauge that reads low shows 0 with the engine off.
  The notebook says so, and says by how much "hot" and "cold" can be out and what a stopped engine
  shows. Without those, its signs would leave a guess or rule out the true pair.
- Once a fare is over, the notebook takes no marks. In place of the line that asks for them, or that
  reads them back, it says how the fare ended and that `n` shows the verdict.
- The master's notebook has the parts on one page, and the gauges and lies on the other. Both have the
  findings, take every mark and list the marks so far. It stays at its page until the next fare. It
  takes a diagnosis with no new fault, which loses.
- A lagging gauge's first reading is the one on its dial as the fare opens, even if a check starts at
  once. Its second is one of the taxi's, so it doesn't catch up in a pause.
- Up and Down move the marker by five seconds of the traces, even across a street that was cut short.
  It keeps its place through the notebook, the help page, a change of window and a check that's
  refused. The scenery doesn't follow it.
- Each fare draws its pair afresh, from all of its shift's pairs. Nothing is saved between runs.
- A key that's pasted, or pressed with Alt, does nothing. A terminal can't tell Alt from an Esc that
  comes within 50 ms before a key, so those two presses do nothing either.
