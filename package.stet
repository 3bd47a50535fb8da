stet 55 sha384:26ddffcae810c9e652173bd82c143449b901fbec22662ef3d37be99e9c436ea6b13803723d2f2c6d0cbd96cded67af8a

// All that this program may access. If its code needs more, stet check says what to add.
limits src/main.stet
  may run nothing

  // Each way to change a ride has one caller, so no other page can win it or spend its money.
  only src/deal may use src/ride.Ride.new
  only src/game may use src/deal.stet, src/ride.Ride.diagnose
  only src/notebook may use src/game.Game.diagnose
  only src/dashboard may use src/ride.Ride.request
  only src/view may use src/ride.Ride.tick

  // A page that asked for the answer could learn it early, by playing a copy of the ride to its end.
  only src/verdict may use src/ride.Ride.answer

  // Only a ride knows its faults. Apart from the four changes above, other modules may ask it just
  // what `only_the_needles_tell` proves to give nothing away, so add a function there first.
  only src/ride may use src/ride.stet except src/ride.Ride.new, src/ride.Ride.diagnose, src/ride.Ride.request, src/ride.Ride.tick, src/ride.Ride.now, src/ride.Ride.samples, src/ride.Ride.finding, src/ride.Ride.scene, src/ride.Ride.refusal, src/ride.Ride.answer
