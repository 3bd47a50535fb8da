# Old Taxi Test Drive

This is a terminal game about reasoning from instruments that you can't quite trust. You're a Havana
mechanic, riding along in a taxi made from parts of several cars. One part is failing, and one
borrowed gauge lies. Watch how the needles move together, ask the driver for checks, and name both
faults before the fare's fuel money runs out.

```
 Fare 1/5: Two tourists           Fuel $24 ████████████       Solved 0  Tips $0
       .-----.          __TAXI__   ¡Qué calor! .-----.
_o     |_|_|_|\__    __/__|__|__\____  __o     |_|_|_|\__         ___          _
(_)    |_o_____  o .<_(o)________(o)_) )(_)    |_o_____o_)      /o___o\      (_)
 Diez de Octubre ====  ======  ======  ======  ======  ======  ======  ======  =
                   ╷traffic  ╷open     ╷hill     ╷traffic ╷heater
 Temperature  140┐                      ⣀⠤⠤⠔⠒⠒⠒⠒⠒⠤⣀⣀
  ⢀⠠⠐⠈⢨⠈⠐⠠⢀      │ ⠉⠉⠉⠉⠉⠉⠉⠉⠉⠉⠑⠢⠤⠤⠤⠤⠤⠤⠤⠤⠊            ⠉⠉⠉⠉⠉⠉⠑⢄⡀
 ⢀⠂   ⢸    ⢂     │ ⠄⠄⠄⠄⠄⠄⠄⠄⠄⠄⠄⡀⡀⡀⡀⡀⡀⡀⡀⡀⡀⠄⠂⠁⠁⠁⠁⠁⠁⠁⠁⠂⠂⠄⠄⠄⠄⠄⠄⠄⡀⠈⠑⠒⠢⠤⠤⠤⠤
 ⡂    ⢸     ⡂    │                                          ⠁⠁⠁⠂⠂⠂⠂⠂
  89 °C (+15)  40┘
     Oil       80┐
  ⢀⠠⠐⠈⠈⠈⡐⠠⢀      │               ⡀⠄    ⡀⠄⠄⠄ ⠄⠄⠄⠄⠄           ⣀⣀⣀⣀⣀⣀⣀⣀
 ⢀⠂    ⢰⠃  ⢂     │   ⡀⡀ ⡀⡀   ⢄⠦⠥⠥⠒⠑⠥⠥⠥⠥⠤⠤⠤⠤⡡⠤⠤⠤⠤⠤⡂⡀⡀⡀ ⡀⡀  ⢀⠏
 ⡂    ⢠⠃    ⡂    │ ⠥⠥⠒⢄⣂⠔⠤⠥⠥⠥⠃                   ⠑⠤⠒⢄⣂⠔⠤⠥⠥⠝
 50 psi (0)     0┘
    Charge     30┐                ⡀
  ⢀⠠⠐⠈⠈⠈⠐⡠⢀      │   ⡠⡀ ⡠⣀   ⡤⠒⠒⠒⠉⠈⠒⠒⠒⠒⠉⠉⠉⠑⠊⠉⠉⠉⠉⠉⢆⡀⡠⡀ ⡠⣀  ⢀⡠⠤⠤⠤⠤⠤⠤⠤⠤
 ⢀⠂     ⡜  ⢂     │ ⠉⠉ ⠈⠊  ⠉⠉⠉                     ⠈ ⠈⠊  ⠉⠉⠁
 ⡂    ⢀⠎    ⡂    │
   10 A (0)   -30┘
 “The heater! In Havana! Wind down a window, at least.”
 l Lights on $3  h Heater on $3  i Idle $4  e Engine off $5  r Rev it $6
p pause  n notebook and diagnosis  ? help  q quit
```

## Running it

It needs a terminal of at least 80 by 24, with a font that has Braille characters.

    stet build
    tmp/main             # a new shift
    tmp/main --seed 9    # the same taxis each time

If the terminal hangs and stops taking output, the taxi drives on unseen, and can run out of fuel.

## Playing a fare

The taxi drives itself, for $1 a street. Each needle's trace runs beside a dotted one from a healthy
taxi. There are eight parts that can fail, and any of the three gauges can read high, read low, be
stiff or be backwards, which makes 96 pairs. The road narrows them down, but it takes a check to be
sure. The taxi waits, and burns no fuel, in the notebook, on the help page, in a pause and in a window
that's too small.

### An example

1. Run `tmp/main --seed 9`, and press Enter to leave the opening page. You have $30.
2. Watch three streets, which takes 15 seconds. When the fuel reads $27, press `n` for the notebook.
   It shows where each needle came to rest, and how far that is from a healthy taxi's.

   ```
                │   open│   hill│traffic│ lights│ heater│   idle│    off│    rev
    Temperature │107 +27│134 +36│120 +30│       │       │       │       │
    Oil         │ 38  -8│ 40 -14│ 20 -10│       │       │       │       │
    Charge      │ 14   0│ 18   0│  6   0│       │       │       │       │
   ```

   The engine is hot and its oil is low, which is the sign of a clogged radiator or a worn water pump.
   But real heat takes 2 psi of oil for every 3 °C, so on the open road, 8 psi explains only 12 of the
   27 °C. Each road has the same 15 °C to spare, so the temperature gauge reads high.
3. The notebook says that the heater cures a radiator, and not a pump. Press `n` to go back, and `h`
   to buy the heater for $3. When it ends, five seconds later, press `n` again.

   ```
                │   open│   hill│traffic│ lights│ heater│   idle│    off│    rev
    Temperature │107 +27│134 +36│120 +30│       │ 89 +15│       │       │
    Oil         │ 38  -8│ 40 -14│ 20 -10│       │ 50   0│       │       │
    Charge      │ 14   0│ 18   0│  6   0│       │ 10   0│       │       │
   ```

   The oil is back to normal, and only the gauge's 15 °C is left. So it's the radiator.
4. Press `1` for the radiator, `t` for the temperature gauge, `u` for "reads high", and then Enter.
   The $24 that's left is your tip.

   ```
    Both right! “¡Qué bárbaro! Keep what's left of the fuel money.”
    Clogged radiator, and the temperature gauge reads high.
   ```

### The keys

| Key | What it does |
|-|-|
| `l` `h` `i` `e` `r` | Asks for a check: lights on ($3), heater on ($3), idle ($4), engine off ($5) or rev ($6) |
| `n` | Opens or closes the notebook, which has your readings and the signs of every fault |
| `1` to `8` | In the notebook, marks the part |
| `t` `o` `c`, and `u` `d` `s` `b` | In the notebook, marks the gauge, and how it lies |
| Enter | In the notebook, gives your diagnosis. You get one try |
| `f` | At a verdict, takes the next fare, or after the fifth, starts an ordinary shift |
| `m` | Starts a master's shift, but only on the opening page or at the fifth verdict |
| Ctrl-J | Does whatever Enter does. It's what tmux sends for the keypad's Enter |
| `p` `?` | `p` pauses or drives on, and `?` opens the help page |
| Arrows | In a pause or after a verdict, look back: Left and Right by 0.25 s, Up and Down by 5 s |
| `q` | Quits. During a shift it asks first: `y` ends it, and `n` or Esc goes back |

### A shift

A shift is five fares, whose usual money falls from $30 to $12. When you're right, you keep what's
left as a tip. When you're wrong or run out of fuel, a garage bill of $4 comes out of the shift's next
fare, and the verdict says so. A bill never takes a fare below $9, so the one before the fifth is $3.
After each fare, the dotted traces change to show what the engine really did.

Looking back moves a marker along the traces, and the dials show that moment. The fuel, the prices and
the notebook stay in the present. Driving on, a check, a diagnosis or a new fare takes you back there.

### The master's shift

Four more faults show only in movement, so the notebook's resting numbers won't find them. Every
street and check lasts five seconds, and has a *kick* at 3.25 s and 3.50 s.

| Key | Fault | Its sign |
|-|-|-|
| `9` | Sticking regulator | The real charge is 12 A lower in every kick, except with the engine off |
| `0` | Chafed wire | The same, but with the engine off too |
| `w` | A gauge that twitches | It reads low in every kick, by 20 °C, 16 psi or 12 A |
| `g` | A gauge that lags | It shows the truth of one second earlier |

That makes 180 pairs, and a master's fare has one of the 84 with a new fault. Its notebook has two
pages, which Tab turns. The money and the scoring are the same, but a fare can take two checks.
Those can cost $9 on top of three streets, so a bill never takes a master below $12. It's $3 before
the fourth fare, and before the fifth the garage lets you off.

## What's proved, and what's only tested

`stet prove --thorough` checks the proofs, and `stet test --thorough --scripts` runs the tests.

The proofs are about the rules. Which key does what is only tested, and so are the clock, the terminal
and all that's drawn. The scenery is barely tested. The proofs take the checks' prices and the fares'
usual money from the code, so only tests hold those to this page. Starting a ride, driving it, asking
for a check and judging a diagnosis are proved never to crash. The other proofs hold as long as the
code doesn't crash or hang.

### Proved

- **Patterns.** A street or a check that runs to its end always leaves a pair's needles in the same
  place. Any two of the 96 ordinary pairs end some check at least 8 °C, 8 psi or 6 A apart.
- **Gauges.** A bad gauge changes nothing in the engine or the fuel, and follows one rule all through
  the ride. The other two show the truth, and no reading goes off its dial.
- **Money.** A check starts exactly when the ride is going, no other is running and the money covers
  it. It takes just its price, and only a diagnosis cuts it short. A refused one changes nothing.
  Driving takes just $1 for each street after the first, and loses the fare when one ends at $0.
- **Winning.** A ride that's still going is won exactly when you give three right marks. Only a win
  scores, and its tip is the money that was left.
- **Bills** come just when this page says, and for those amounts. Each fare starts short by just its
  bill, which leaves the tips alone and never takes a fare below $9, or a master's below $12.
- **Shifts.** A master's taxi always has a new fault, and an ordinary one never does. A master's shift
  starts afresh, and only from the opening page or after the fifth fare. That the opening page can't
  come back in mid-shift isn't proved.
- **Quitting and looking back.** Nothing in the shift changes while the game asks "End the shift?",
  or when you move the marker. Nothing changes what the traces say that the needles showed.

### Only tested

- **All 180 pairs differ** by those same amounts at some moment of a check, after any street.
- **The poorest fare is enough.** A test player who has only the screen watches three streets, and
  solves every pair without guessing. It reads numbers exactly, makes no slips and can need the last
  peso. That a master can't do with less is tried on generated routes.
- **The parts and the lies do what the notebook says.** The meaning of each phrase was written by
  hand, in src/reader.tests, and a check that a sign doesn't mention is taken to be like the road.
  Kicks, twitches and lags are compared with a slow model, on generated routes.
- **The screen is true to the rules.** That covers every price, and the headline of every wrong
  diagnosis. The dials, charts and findings are read back in the ordinary taxis, the bills for one
  seed, looking back on one route, and the marker in one taxi.
- **The keys work.** Every pair is won by the keys that the notebook prints, but one wrong mark is
  tried in only nine taxis. Quitting is tried with every ASCII key, and few others.
- **The deal is open.** Any of a shift's pairs can turn up in any fare, and on any first street.

### Giveaways

It's proved that two taxis with the same start and the same checks at the same times have the same
dotted traces, findings, money, streets and checks on offer, until their needles differ or a ride ends.
It's also proved that the deal leaves no note of the faults but the ride and its own random numbers.
And no page can have your marks judged without ending the fare, even on a copy of the game, or drive a
copy by more than a tick each time it's drawn. By the limits in package.stet, the compiler refuses a
page that asks a ride anything more, and only the verdict may ask for its answer.

Neither the proofs nor the limits stop a leak through a new public field of a ride, or through the
deal's random numbers. It's only tested that nothing else on the screen gives a fault away, or lets on
that a mark is right. Those tests compare every page in words and colors, for every pair and fare, but
they have these gaps:

- They use only 80 by 24, one route for each pair and fare, and earlier fares that were all lost or
  all solved. Only the first fare's notebook has its marks tried after every set of checks.
- Faults are compared at the start of a street, with no check bought. The middle and the end of a
  check are compared only in the first fare, near the end of its money.
- Faults are compared in the rows of the dials, charts and findings only where the needles agree, so
  a giveaway drawn there could pass. The tests of marks do look at those rows.
