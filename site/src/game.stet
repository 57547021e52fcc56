// The state of the game, and everything that the player can do to it.
import ./generator/apartment { Apartment, Number }

pub var number: Number = 1
pub var apartment = Apartment(@number)
