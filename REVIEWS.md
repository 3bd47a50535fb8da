# Reviews

## 2027-01-08, at 8ed6881: no bug found

Tried in the built program, on a terminal:
- 36 whole shifts, half of them a master's, with random checks, repeated keys, pauses, changed marks,
  wins and losses. They dealt 113 of the 180 pairs. Every price, bill and tip added up, and about
  5,000 moments read by looking back matched a separate model that uses the engine's tables.
- The longest fare, 31 streets, in a window of 400 by 120, then back to its first moment and down to
  80 by 24. Windows down to 1 by 1 during a check. A verdict before the first tick.
- 2,000 fares typed ahead, a held key, control and function keys, Alt, pastes, broken UTF-8, Ctrl-Z
  during a check, odd seeds and no terminal.

### For the owner to decide

README.md or NOTES.md already names both of these, so they aren't counted as bugs.

1. **After a bill, watching the road can force a guess, and nothing warns of it.** Each fare starts
   with enough money, as rule 5 asks. But the help page says to watch first, and the notebook has
   three road columns to fill, which is always safe on a fare's usual money. To see each case, lose
   the earlier fares by `n3cb`, Enter and `f`.
   - *A master's fifth fare, on $9: five seconds is too long.* With `--seed 24` and `m`, let the free
     street end, and buy Idle. That leaves $4, so Engine off is refused. The taxi has a chafed wire,
     but its notebook and idle readings are just those of `--seed 92`, a sticking regulator. Asking
     for Idle four seconds in pays for both checks, which do tell them apart.
   - *A master's fourth fare, on $11.* The same happens after three streets, with seeds 69 and 382.
   - *An ordinary fifth fare, on $8.* Three streets leave $5, which is too little for Rev it, or for
     two checks. Seeds 56, 237, 474 and 328 deal four pairs that are alike on the road. Idle doesn't
     tell the first two apart, and Lights on doesn't tell the last two apart.

   By the model, this can catch 4 of the master's 84 pairs, and 8 of the ordinary 96. Should the
   screen warn of it, or should those bills be smaller?
2. **One bill is $3, where the ticket says $4.** With `--seed 9` and `m`, lose the fourth fare: "The
   garage's bill is $3. The next fare starts with $9." The model agrees with NOTES.md that $8 would
   force a guess however well the fare was played, so the ticket and rule 5 can't both hold there.

### Where the proofs stop

In a scratch copy, these slips together still compiled and passed `stet prove`. None is in the
program, and the tests weren't run on them.
- The notebook tries the marks on a copy of the game, and says that they're right before Enter. The
  limits in package.stet allow that.
- `?` opens the opening page, so that `m` throws a shift away. `n` at "End the shift?" quits.
- A lagging gauge tells the truth, Rev it costs $7, and the second fare's usual money is $25.

## 2027-01-08, at 5c1cf2c: a second review, and no bug found

Tried in the built program, where the first review didn't look:
- All 180 pairs on one route with all five checks, which cut streets short in a kick, just after one,
  and a tick from either end. All 160 moments of each were read back, before the verdict and after.
  The needles were the same both times, and the marker was always in view. Each part's engine was the
  same behind all 18 bad gauges. Every lie and kick followed the notebook's words, by a model that
  doesn't use the engine's tables.
- The ticket's six cases, which all came out as written.
- Four signals and a closed terminal: on the opening page, on the road, in a check, in a pause, in the
  notebook and at "End the shift?". Each ended the program, and each signal put the terminal back.
- tmux, `bg` and `fg`, starting in the background, and SIGSTOP for 20 s, which burned no fuel.
  `NO_COLOR`, four other values of `TERM`, the C locale, the arrows' other encoding and capitals.

### For the owner to decide

No rule forbids these, so they aren't counted as bugs. The first review's two questions still stand.

1. **"Both wrong" is said to a player who picked the right gauge.** With `--seed 9`, press Enter,
   `n2td` and Enter. That names the temperature gauge, with the wrong lie and the wrong part. The
   verdict is "Both wrong.", above "… the temperature gauge reads high." With `n2tu` it's "Right gauge,
   wrong part." The fare is rightly lost either way. Should the words give credit for the gauge?
2. **The taxi drives on behind a frozen screen.** In an $8 fifth fare, I stopped the terminal's output
   for a minute with `tcflow`, to stand in for a terminal that hangs. It came back at "Out of fuel."
   A player can't cause that by Ctrl-S, which is ignored. Should the taxi wait, as it does in a small
   window?
3. **The keypad's Enter can do nothing.** tmux sends it as a line feed (`tmux send-keys KPEnter`), and
   the game ignores that, so the opening page stays. The main Enter works. Should both count?
