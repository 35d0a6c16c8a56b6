// The trails that the player is looking at, and the ruler that's laid on them.
import /site/src/measure { Measurement, Stretch, along }
import ./game

pub var ruler: Measurement? = none

pub live glide = game.glides.last()

pub fn lay_ruler(measurement: Measurement?) { @ruler = measurement }

pub fn measure(stretch: Stretch) { @ruler = along(@glide else return, stretch) }

task start_afresh {
  restart on game.places

  @ruler = none
}
