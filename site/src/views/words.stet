// How the page writes its figures.
import ../rules/check { Check }
import ../rules/clearance { Gap, wide_gap }

// A gap is rounded down, so that it never sounds roomier than it is.
pub fn gap(millimeters: Gap) -> Text {
  if millimeters == 0 { return "Contact" }
  if millimeters == wide_gap { return "5 m or more" }
  if millimeters < 10 { return "{millimeters} mm" }
  "{millimeters / 1000}.{(millimeters % 1000 / 10).zero_pad(2)} m"
}

expect [0, 9, 10, 299, 1059, 5000].map(it => gap(it))
  == ["Contact", "9 mm", "0.01 m", "0.29 m", "1.05 m", "5 m or more"]

pub fn meters(length: F64) -> Text { "{length.to_fixed(1)} m" }

pub fn along(check: Check, step: Size) -> Text { "{meters(check.traveled_at(step))} along" }

// An angle is rounded up, so that one that's past its limit never reads as equal to it.
pub fn degrees(angle: F64) -> Text { "{((angle * 10.0 - 1e-9).ceil().abs() / 10.0).to_fixed(1)}°" }

expect [1e-14, 38.0, 38.01].map(it => degrees(it)) == ["0.0°", "38.0°", "38.1°"]
