// How a game goes from one fare to the next, and from one shift to the next. The rules that it
// follows are in shifts.stet, bills.stet and deal.stet.
part of game

// A master's taxi always has a subtle fault, and an ordinary one never does.
spec fn Game.is_fairly_dealt(self) -> Bool {
  Faults { part, bad_gauge } = @ride.true_faults()
  (part is :regulator | :wire or bad_gauge.lie is :twitches | :lags) == (@shift == :master)
}

// The same seed deals the same taxis.
pub fn Game.new(seed: u64) -> Game {
  claim result.ride.fuel == result.fare.fuel and result.ride.outcome is none
  claim result.shift == :ordinary and result.is_fairly_dealt()

  // The deal leaves no note of the faults outside the ride, where a page could read it.
  claim identical(result, Game { rng: result.rng, ride: result.ride })

  var rng = random.new(seed)
  first = deal.draw_ride(edit rng, :ordinary, Fare.tourists.fuel)
  Game { rng, ride: first }
}

// The shift's score, including this fare.
pub fn Game.score(self) -> Score {
  // Only a win counts, and its tip is the money that was left.
  spec is_won = @ride.outcome == :solved
  claim result.solved == @earlier_score.solved + if is_won { 1 } else { 0 }
  claim result.tips == @earlier_score.tips + if is_won { @ride.fuel } else { 0 }

  if @ride.outcome != :solved { return @earlier_score }
  Score { solved: @earlier_score.solved + 1, tips: @earlier_score.tips + @ride.fuel }
}

// There's a bill once a fare is lost, unless it was the last.
pub fn Game.bill(self) -> Bill {
  spec is_billed = @ride.outcome is some(:mistaken(_) | :stranded) and Int(@fare) < 4
  claim match (@shift, @fare) {
    _ if not is_billed => result is :no_bill
    (:ordinary, :grandmother) | (:master, :trumpeter) => result is :due(3, _)
    (:master, :grandmother) => result is :let_off(_)
    else => result is :due(4, _)
  }

  if @ride.outcome is none or @ride.outcome == :solved { return :no_bill }
  bills.for_lost_fare(@shift, @fare)
}

pub fn Game.is_shift_over(self) -> Bool { @ride.outcome is not none and @fare.next() is none }

// Whether quitting now would throw a shift away.
pub fn Game.is_in_shift(self) -> Bool {
  // There's nothing to lose just on the opening page, and after the fifth fare's verdict.
  claim result == not (@page == :welcome or (Int(@fare) == 4 and @ride.outcome is not none))

  @page is not :welcome and not @is_shift_over()
}

// Once a ride is over, moves on to the next fare, or after the last one, to an ordinary shift.
pub fn Game.take_next_fare(edit self) {
  // A ride can't be walked away from, and the next starts with no marks.
  claim if old @ride.outcome is none {
    identical(self, old self)
  } else {
    @ride.outcome is none and @hunch == Hunch {} and @is_driving()
  }

  // It's short of its usual money by exactly the bill, and has what the bill said that it would.
  claim if old @ride.outcome is not none {
    match (old self).bill() {
      :no_bill => @ride.fuel == @fare.fuel
      :let_off(next_fuel) => @ride.fuel == @fare.fuel and @ride.fuel == next_fuel
      :due(amount, next_fuel) => @ride.fuel == @fare.fuel - amount and @ride.fuel == next_fuel
    }
  }

  claim if old @ride.outcome is not none { Int(@fare) == (Int(old @fare) + 1) % 5 }

  // No run of losses leaves too little for three streets, and then the dearest checks that
  // solving.tests finds a taxi to need.
  claim if old @ride.outcome is not none {
    @ride.fuel
      >= 3 + match @shift {
        :ordinary => Check.rev.cost
        :master => Check.idle.cost + Check.engine_off.cost
      }
  }

  claim if old @ride.outcome is not none { @is_fairly_dealt() and @marker is none }
  claim @shift == if (old self).is_shift_over() { Shift.ordinary } else { old @shift }

  // The score is carried on, whatever the bill, until the shift is over.
  claim @score() == if (old self).is_shift_over() { Score {} } else { (old self).score() }

  if @ride.outcome is none { return }

  if @fare.next() is some(next) {
    fuel = match @bill() {
      :no_bill => next.fuel
      :let_off(next_fuel) | :due(_, next_fuel) => next_fuel
    }

    @start_fare(@shift, next, fuel, @score())
  } else {
    @start_shift(:ordinary)
  }
}

// Does nothing while a shift is under way.
pub fn Game.start_master_shift(edit self) {
  claim if (old self).is_in_shift() {
    identical(self, old self)
  } else {
    @shift == :master
      and @fare == :tourists
      and @score() == Score {}
      and @is_fairly_dealt()
      and @ride.fuel == @fare.fuel
      and @hunch == Hunch {}
      and @marker is none
      and @is_driving()
  }

  if not @is_in_shift() { @start_shift(:master) }
}

fn Game.start_shift(edit self, shift: Shift) {
  @start_fare(shift, :tourists, Fare.tourists.fuel, Score {})
}

fn Game.start_fare(edit self, shift: Shift, fare: Fare, fuel: Size, earlier_score: Score) {
  // As in `new`, the deal leaves no note of the faults outside the ride.
  spec is_asking_to_quit = old @is_asking_to_quit
  claim identical(self, Game {
    rng: @rng,
    ride: @ride,
    shift,
    fare,
    earlier_score,
    page: :dashboard,
    is_asking_to_quit,
  })

  var rng = @rng
  ride = deal.draw_ride(edit rng, shift, fuel)
  self = Game {
    rng,
    ride,
    shift,
    fare,
    earlier_score,
    page: :dashboard,
    is_asking_to_quit: @is_asking_to_quit,
  }
}
