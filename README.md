# Old Taxi Test Drive

A terminal game. You're a Havana mechanic, riding along in a taxi made from parts of several cars.
One part is failing, and one borrowed gauge lies. Watch how the needles move together, ask the driver
for checks, and name both faults before the fare's fuel money runs out.

```
 Fare 1/5: Two tourists           Fuel $24 ████████████       Solved 0  Tips $0
       .-----.          __TAXI__   ¡Qué calor! .-----.
_o     |_|_|_|\__    __/__|__|__\____  __o     |_|_|_|\__         ___          _
(_)    |_o_____  o .<_(o)________(o)_) )(_)    |_o_____o_)      /o___o\      (_)
 Diez de Octubre ====  ======  ======  ======  ======  ======  ======  ======  =
                   ╷traffic  ╷open     ╷hill     ╷traffic ╷heater
 Temperature  140┐                      ⣀⠤⠤⠔⠒⠒⠒⠒⠒⠤⣀⣀
  ⢀⠠⠐⠈⢨⠈⠐⠠⢀      │ ⠉⠉⠉⠉⠉⠉⠉⠉⠉⠉⠑⠢⠤⠤⠤⠤⠤⠤⠤⠤⠊            ⠉⠉⠉⠉⠉⠉⠑⢄⡀
 ⢀⠂   ⢸    ⢂     │ ⠄⠄⠄⠄⠄⠄⠄⠄⠄⠄⠄⡀⡀⡀⡀⡀⡀⡀⡀⡀⡀⠄⠂⠁⠁⠁⠁⠁⠁⠁⠁⠂⠂⠄⠄⠄⠄⠄⠄⠄⡀⠈⠑⠒⠢⠤⠤⠤⠤
 ⡂    ⢸     ⡂    │                                          ⠁⠁⠁⠂⠂⠂⠂⠂
  89 °C (+15)  40┘
     Oil       80┐
  ⢀⠠⠐⠈⠈⠈⡐⠠⢀      │               ⡀⠄    ⡀⠄⠄⠄ ⠄⠄⠄⠄⠄           ⣀⣀⣀⣀⣀⣀⣀⣀
 ⢀⠂    ⢰⠃  ⢂     │   ⡀⡀ ⡀⡀   ⢄⠦⠥⠥⠒⠑⠥⠥⠥⠥⠤⠤⠤⠤⡡⠤⠤⠤⠤⠤⡂⡀⡀⡀ ⡀⡀  ⢀⠏
 ⡂    ⢠⠃    ⡂    │ ⠥⠥⠒⢄⣂⠔⠤⠥⠥⠥⠃                   ⠑⠤⠒⢄⣂⠔⠤⠥⠥⠝
 50 psi (0)     0┘
    Charge     30┐                ⡀
  ⢀⠠⠐⠈⠈⠈⠐⡠⢀      │   ⡠⡀ ⡠⣀   ⡤⠒⠒⠒⠉⠈⠒⠒⠒⠒⠉⠉⠉⠑⠊⠉⠉⠉⠉⠉⢆⡀⡠⡀ ⡠⣀  ⢀⡠⠤⠤⠤⠤⠤⠤⠤⠤
 ⢀⠂     ⡜  ⢂     │ ⠉⠉ ⠈⠊  ⠉⠉⠉                     ⠈ ⠈⠊  ⠉⠉⠁
 ⡂    ⢀⠎    ⡂    │
   10 A (0)   -30┘
 “The heater! In Havana! Wind down a window, at least.”
 l Lights on $3  h Heater on $3  i Idle $4  e Engine off $5  r Rev it $6
p pause  n notebook and diagnosis  ? help  q quit
```

## Running it

It needs a terminal of at least 80 by 24, with a font that has Braille characters.

    stet build
    tmp/main             # a new shift
    tmp/main --seed 9    # the same taxis each time

If the terminal hangs and stops taking output, the taxi drives on unseen, and can run out of fuel.

## Playing

The taxi drives itself, for $1 a street. Each needle's trace runs beside a dotted one from a healthy
taxi. There are eight parts that can fail, and any of the three gauges can read high, read low, be
stiff or be backwards, which makes 96 pairs. The road narrows them down, but it takes a check to be
sure.

| Key | What it does |
|-|-|
| `l` `h` `i` `e` `r` | Asks for a check: lights on ($3), heater on ($3), idle ($4), engine off ($5) or rev ($6) |
| `n` | Opens or closes the notebook, which has your readings and the signs of every fault |
| `1` to `8` | In the notebook, marks the part |
| `t` `o` `c`, and `u` `d` `s` `b` | In the notebook, marks the gauge, and how it lies |
| Enter | In the notebook, gives your diagnosis. You get one try |
| `f` | After the verdict, takes the next fare |
| `m` | On the opening page and at the fifth verdict, starts a master's shift |
| Ctrl-J | Does whatever Enter does. It's what tmux sends for the keypad's Enter |
| `p` `?` | Pause and help |
| Arrows | In a pause or after a verdict, look back: Left and Right by 0.25 s, Up and Down by 5 s |
| `q` | Quits. During a shift it asks first: `y` ends it, and `n` or Esc goes back |

A shift is five fares, whose usual money falls from $30 to $12. When you're right, you keep what's
left as a tip. When you're wrong or run out of fuel, a garage bill of $4 comes out of the shift's next
fare, and the verdict says so. A bill never takes a fare below $9, so the one before the fifth is $3.
After each fare, the dotted traces change to show what the engine really did.

Looking back moves a marker along the traces, and the dials show that moment. The fuel, the prices and
the notebook stay in the present. Driving on, a check, a diagnosis or a new fare takes you back there.

### The master's shift

Four more faults show only in movement, so the notebook's resting numbers won't find them. Every
street and check lasts five seconds, and has a *kick* at 3.25 s and 3.50 s.

| Key | Fault | Its sign |
|-|-|-|
| `9` | Sticking regulator | The real charge is 12 A lower in every kick, except with the engine off |
| `0` | Chafed wire | The same, but with the engine off too |
| `w` | A gauge that twitches | It reads low in every kick, by 20 °C, 16 psi or 12 A |
| `g` | A gauge that lags | It shows the truth of one second earlier |

That makes 180 pairs, and a master's fare has one of the 84 with a new fault. Its notebook has two
pages, which Tab turns. The money and the scoring are the same, but a fare can take two checks.
Those can cost $9 on top of three streets, so a bill never takes a master below $12. It's $3 before
the fourth fare, and before the fifth the garage lets you off.

## What's proved

- **Patterns.** A street or a check that runs to its end always leaves a pair's needles in the same
  place, whatever came before it. That holds for all 180 pairs. Any two of the 96 ordinary ones end
  some check at least 8 °C, 8 psi or 6 A apart. Telling all 180 apart is only tested.
- **Gauges.** Swapping one bad gauge for another changes nothing in the engine or the fuel. The two
  good gauges show the truth, the bad one follows the same rule all through the ride, and no reading
  goes off its dial. That each lie does what the notebook says is only tested.
- **Checks.** A check that you ask for starts exactly when the ride is going, no other check is running
  and the money covers it. It takes just its price, and burns no more fuel as it runs. Only a
  diagnosis can cut it short. A check that's refused changes nothing.
- **Money.** Each street after the first costs $1, and driving takes nothing else. Driving ends a ride
  exactly when a street ends at $0, and never wins it.
- **Bills.** There's a bill exactly when one of the first four fares is lost. It's $4, but $3 before an
  ordinary fifth fare or a master's fourth, and nothing before a master's fifth. Each fare starts with
  its usual money less just that bill. What a bill leaves always covers three streets and Rev it, or
  for a master, three streets, Idle and Engine off. The tips carry on unchanged to the shift's next
  fare. That this much money is enough to solve the fare is only tested.
- **Winning.** A diagnosis with all three marks ends a ride that's still going, and wins exactly when
  all three are right. With fewer marks, or after the end, it leaves the ride as it was. Only a win
  adds to the score, and its tip is the money that was left.
- **No giveaways.** Take two taxis with different faults, which start on the same street with the same
  money, and get the same checks at the same times. Until their needles differ or a ride ends, they
  have the same dotted traces, notebook readings, money, streets and checks on offer. That nothing
  else on the screen gives a fault away is only tested.
- **No trying the marks.** No page can have your marks judged, even on a copy of the game, without
  ending your fare. That holds whatever you've marked or bought. A page can't drive a copy by more
  than a tick each time it's drawn. Dealing a taxi leaves no trace of its faults, but in the ride and
  in the deal's random numbers.
- **Quitting.** While the game asks "End the shift?", the shift stays just as it was, whatever you
  press and however long you wait.
- **Looking back.** Moving the marker changes nothing else in the game, and it can't move unless the
  taxi is paused or the ride is over. Each tick, which is a quarter of a second, adds the needles'
  readings to the traces, and no later driving, check or diagnosis changes them.
- **Shifts.** A master's taxi always has at least one of the four new faults, and an ordinary one never
  does. A master's shift starts from the first fare with no score. It can start only from the opening
  page, or after the fifth verdict. That the opening page can't come back in mid-shift isn't proved.

These proofs are about the rules. Which key does what is only tested, even for `q`, `y` and `n`. So is
all that's drawn, such as the prices, the bill and the moment that you look back at. The proofs also
take the checks' prices and the fares' usual money from the code, so just the tests hold those to the
amounts on this page.

Starting a ride, driving it, asking for a check and judging a diagnosis are proved never to crash. The
other proofs hold as long as the code doesn't crash or hang.

The compiler also guards against giveaways, by the limits in package.stet. They say which module may
start, drive, check or diagnose a ride, and that only the verdict may ask for its answer. A page that
asks a ride anything else, beyond what "No giveaways" covers, doesn't compile. But neither the
limits nor the proofs stop a leak through a new public field of a ride, or through the deal's random
numbers. Only the tests look for those.

## What's only tested

- **The keys.** All 180 pairs are won by the keys that the notebook prints. For eight ordinary ones,
  every diagnosis with one wrong mark is tried, and loses. A key that's pasted or held with Alt does
  nothing. A line feed does just what Enter does, on every page.
- **The verdict's headline** is checked for every wrong diagnosis of all 180 taxis. It says "Both
  wrong." just when you named neither the part nor the gauge.
- **That all 180 pairs differ.** For any two, some check has a moment at which they're at least 8 °C,
  8 psi or 6 A apart. That's tried after each of the nine streets, and at each tick of the next.
- **Kicks, twitches and lags** are compared with a slow model, in generated taxis on generated routes.
- **Looking back on the screen.** In all 180 taxis, on one route, the dials read as they did at the
  time. In one taxi, the marker and the scrolled charts are read back dot by dot, in three windows.
- **The prices on the screen.** Each check is offered and charged as shown, at every amount up to $30.
- **The bill on the screen.** In both shifts of one seed, five fares are solved, mistaken or run dry
  in all 243 ways. Each verdict gives the right bill or none, the next header has the money that it
  promised, and the tips and the taxis are unchanged.
- **Quitting.** `q` asks on every page of a shift, and ends the program at once outside one. No ASCII
  key but Ctrl-C ends a shift unasked, and only `y`, `n` and Esc answer. That's tried with Alt and
  pasted too. The answers work in windows down to 0 by 0.
- **A finished fare's notebook** says how the fare ended, and takes no marks.
- **That the screen adds no giveaway.** All of a shift's taxis look the same, in words and colors,
  but for their readings, and wholly so if their needles agree. That's tried in each fare of both
  shifts, at every amount from its full money down to $0: on the gauges, in a pause, looking back, on
  asking for each check, in the notebook with no marks and on each of its pages with three, on the
  help page and at "End the shift?".
  - Those screens are 80 by 24, at the start of a street, on one route for each fare, with no check
    bought. The earlier fares were all lost, or all solved for the amounts that a bill takes away.
    The middle and the end of a check are compared only in the first fare, near the end of its money.
  - The rows with the dials, charts or findings are compared only between taxis whose needles agree,
    so a giveaway drawn in those rows could pass these tests. The next ones do look at those rows.
- **That no page lets on whether your marks are right.** In words and colors, the dials, charts and
  findings look as they do with no marks. All else looks as it does with the same marks in a taxi whose
  part, gauge and lie are different. Those screens are 80 by 24.
  - The notebook is tried in the first fare with each of the 180 pairs marked right, after each of the
    32 sets of checks.
  - Every page is tried for each pair in each fare, on one drawn route of streets and checks. The marks
    are all right, and then a drawn mix of right, wrong and missing ones.
- **The deal.** Any of a shift's pairs can turn up in any of its fares, and on any first street.
- **The instruments.** In all 96 ordinary taxis, each dial and chart is read back dot by dot and
  compared with its own gauge, and the notebook's findings are compared with the dials.
- **How each part and each lie moves the needles, and that the notebook's signs say so.**
  src/reader.tests says what each phrase means, and those meanings were written by hand. It takes a
  check that the notebook doesn't mention for a part to be like the road.
- **That the poorest fare is enough.** A player who has only the screen solves all 180 pairs from
  every street, without guessing, after it has watched three whole streets. It does so on $12, and on
  the least that any run of wins and losses leaves, which is $9, or $12 for a master. That player reads
  numbers exactly, makes no slips and can need the last peso. In a master's fare it looks back for
  kicks and lateness. That $8 is too little for a master is tried on generated routes.
- The clock, the pauses, small windows and the terminal. The scenery is barely tested.
