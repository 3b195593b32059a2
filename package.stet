stet 55 sha384:26ddffcae810c9e652173bd82c143449b901fbec22662ef3d37be99e9c436ea6b13803723d2f2c6d0cbd96cded67af8a

// All that this program may access. If its code needs more, stet check says what to add.
limits src/main.stet
  may read args
  // Only the loop that flies a trial can make a world, read its sensors or fire its engine.
  only src/flight may use src/world.World.new
  only src/flight may use src/world.World.measure
  only src/flight may use src/world.World.advance
  only src/world may use src/engine.Engine.burn
  // Its callers have to claim where the briefing came from.
  only src/budget may use src/flight.fly_briefed
