// What every part of the SVG reader fails with.

// `reason` is a sentence for the person who pasted the drawing.
pub data Unreadable { reason: Text }

pub fn unsupported(feature: Str) -> Unreadable {
  Unreadable { reason: "This has {feature} in it. Flatten it to plain shapes first." }
}
