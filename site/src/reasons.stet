// The reason that the note is giving for something that the seller hasn't done.
import ./orders { Refusal }
import ./stall { Hitch }

// Why Sell or Sew back has just done nothing, or the seller has given up turning the bolt.
pub type Reason = no_sale(Refusal) | no_seam(Hitch) | caught

pub var current: Reason? = none

pub action give(reason: Reason) {
  restart if running

  @current = reason
  await sleep(6s)
  withdraw()
}

// A reason goes early if the player pinches the cloth, cuts or sews, or the buyer goes.
pub fn withdraw() { @current = none }
