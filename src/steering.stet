// What the potter asks of a recipe's substitutes, besides its chemistry.
import ./material { Shelf, is_in_stock }

// Which substitute she's shown.
pub type Aim = closest | simplest

pub fn Aim.other(self) -> Aim {
  if self is :closest { :simplest } else { :closest }
}

pub type Steer = held | barred

// A recipe's holds and bars, by material. No material can have both.
pub type Steers = Map<Text, Steer>

pub fn is_held(steers: Steers, name: Str) -> Bool { steers.get(name) is some(:held) }

pub fn is_barred(steers: Steers, name: Str) -> Bool { steers.get(name) is some(:barred) }

// Whether a substitute may call for this material.
pub fn is_usable(shelf: Shelf, steers: Steers, name: Str) -> Bool {
  is_in_stock(shelf, name) and not is_barred(steers, name)
}
