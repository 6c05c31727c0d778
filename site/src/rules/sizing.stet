// Which bike fits which rider.
import json { Json }

pub const min_height = 120
pub const max_height = 215

// A rider's height in centimeters.
pub type Height = Int where min_height <= it <= max_height, "Our frames fit 120 to 215 cm."

pub table Kind | label: Str {
  electric     | "E-bike"
  trekking     | "Trekking"
  city         | "City"
}

// Each frame size, in centimeters, with the heights of the riders that it fits.
pub table Frame | cm: Int | shortest: Int | tallest: Int {
  junior        | 38      | 120           | 139
  xs            | 44      | 140           | 154
  s             | 49      | 155           | 164
  m             | 53      | 165           | 174
  l             | 57      | 175           | 184
  xl            | 61      | 185           | 194
  xxl           | 65      | 195           | 215
}

// Two bikes of the same model can stand in for each other.
pub data Model { kind: Kind, frame: Frame }
pub Model is Json

pub fn Model.label(self) -> Text { "{@kind.label} {@frame.cm} cm" }

pub fn Frame.fits(self, height: Height) -> Bool { @shortest <= height <= @tallest }

pub fn frame_for(height: Height) -> Frame {
  // Every height has a frame, and only one.
  claim every frame: Frame { frame.fits(height) == (frame == result) }

  match height {
    ..=139 => :junior
    140..=154 => :xs
    155..=164 => :s
    165..=174 => :m
    175..=184 => :l
    185..=194 => :xl
    else => :xxl
  }
}

expect frame_for(174).cm == 53 and frame_for(175).cm == 57
expect frame_for(120).cm == 38 and frame_for(215).cm == 65
