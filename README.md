# Old Taxi Test Drive

A terminal game. You're a Havana mechanic, riding along in a taxi made from parts of several cars.
One part is failing, and one borrowed gauge lies. Watch how the needles move together, ask the driver
for checks, and name both faults before the fare's fuel money runs out.

```
 Fare 1/5: Two tourists           Fuel $24 ████████████       Solved 0  Tips $0
       .-----.          __TAXI__   ¡Qué calor! .-----.
_o     |_|_|_|\__    __/__|__|__\____  __o     |_|_|_|\__         ___          _
(_)    |_o_____  o .<_(o)________(o)_) )(_)    |_o_____o_)      /o___o\      (_)
 Diez de Octubre ====  ======  ======  ======  ======  ======  ======  ======  =
                   ╷traffic  ╷open     ╷hill     ╷traffic ╷heater
 Temperature  140┐                      ⣀⠤⠤⠔⠒⠒⠒⠒⠒⠤⣀⣀
  ⢀⠠⠐⠈⢨⠈⠐⠠⢀      │ ⠉⠉⠉⠉⠉⠉⠉⠉⠉⠉⠑⠢⠤⠤⠤⠤⠤⠤⠤⠤⠊            ⠉⠉⠉⠉⠉⠉⠑⢄⡀
 ⢀⠂   ⢸    ⢂     │ ⠄⠄⠄⠄⠄⠄⠄⠄⠄⠄⠄⡀⡀⡀⡀⡀⡀⡀⡀⡀⡀⠄⠂⠁⠁⠁⠁⠁⠁⠁⠁⠂⠂⠄⠄⠄⠄⠄⠄⠄⡀⠈⠑⠒⠢⠤⠤⠤⠤
 ⡂    ⢸     ⡂    │                                          ⠁⠁⠁⠂⠂⠂⠂⠂
  89 °C (+15)  40┘
     Oil       80┐
  ⢀⠠⠐⠈⠈⠈⡐⠠⢀      │               ⡀⠄    ⡀⠄⠄⠄ ⠄⠄⠄⠄⠄           ⣀⣀⣀⣀⣀⣀⣀⣀
 ⢀⠂    ⢰⠃  ⢂     │   ⡀⡀ ⡀⡀   ⢄⠦⠥⠥⠒⠑⠥⠥⠥⠥⠤⠤⠤⠤⡡⠤⠤⠤⠤⠤⡂⡀⡀⡀ ⡀⡀  ⢀⠏
 ⡂    ⢠⠃    ⡂    │ ⠥⠥⠒⢄⣂⠔⠤⠥⠥⠥⠃                   ⠑⠤⠒⢄⣂⠔⠤⠥⠥⠝
 50 psi (0)     0┘
    Charge     30┐                ⡀
  ⢀⠠⠐⠈⠈⠈⠐⡠⢀      │   ⡠⡀ ⡠⣀   ⡤⠒⠒⠒⠉⠈⠒⠒⠒⠒⠉⠉⠉⠑⠊⠉⠉⠉⠉⠉⢆⡀⡠⡀ ⡠⣀  ⢀⡠⠤⠤⠤⠤⠤⠤⠤⠤
 ⢀⠂     ⡜  ⢂     │ ⠉⠉ ⠈⠊  ⠉⠉⠉                     ⠈ ⠈⠊  ⠉⠉⠁
 ⡂    ⢀⠎    ⡂    │
   10 A (0)   -30┘
 “The heater! In Havana! Wind down a window, at least.”
 l Lights on $3  h Heater on $3  i Idle $4  e Engine off $5  r Rev it $6
p pause  n notebook and diagnosis  ? help  q quit
```

## Running it

It needs a terminal of at least 80 by 24, with a font that has Braille characters.

    stet build
    tmp/main             # a new shift
    tmp/main --seed 9    # the same taxis each time

## Playing

The taxi drives itself, for $1 a street. Each needle's trace runs beside a dotted one from a healthy
taxi. There are eight parts that can fail, and any of the three gauges can read high, read low, be
stiff or be backwards, which makes 96 pairs. The road narrows them down, but it takes a check to be
sure.

| Key | What it does |
|-|-|
| `l` `h` `i` `e` `r` | Asks for a check: lights on ($3), heater on ($3), idle ($4), engine off ($5) or rev ($6) |
| `n` | Opens or closes the notebook, which has your readings and the signs of every fault |
| `1` to `8` | In the notebook, marks the part |
| `t` `o` `c`, and `u` `d` `s` `b` | In the notebook, marks the gauge, and how it lies |
| Enter | In the notebook, gives your diagnosis. You get one try |
| `f` | After the verdict, takes the next fare |
| `p` `?` `q` | Pause, help and quit |

A shift is five fares, whose money falls from $30 to $12. When you're right, you keep what's left as
a tip. After each fare, the dotted traces change to show what the engine really did.

## What's proved

- Any two pairs of faults differ in some check by at least 8 °C, 8 psi or 6 A. A check that runs to
  its end leaves the needles on its pair's pattern, whatever came before it.
- Swapping one bad gauge for another changes nothing in the engine, its history or the fuel, at the
  start of a ride, as it's driven or in a check. The two good gauges show the truth.
- A check starts exactly when the ride is going, no other check is running and the money covers it.
  It takes just its price, and no more fuel goes while it runs. A check that's refused changes nothing.
- A diagnosis wins exactly when it names both faults and the ride is still going. Driving never wins
  a ride, and ends one only when the money is gone.

The proofs are about calls that return, and don't rule out a panic.

## What's only tested

- The screens and the keys, including that the price on the screen is the one that's charged, and
  that two taxis whose needles agree look alike (tried on one such couple).
- That a street costs $1, and the shift's score.
- That the poorest fare is enough. For all 96 pairs, three streets and one well-chosen check find
  both faults with money to spare.
- How each part and each lie moves the needles. The notebook's wording of that was checked by hand.
