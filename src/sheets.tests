// Templates that the tests of several modules use.
pub const morning: [u8] = embed "../examples/morning.txt"
pub const overbooked: Str = embed "../examples/overbooked.txt"
pub const interpreter: Str = embed "../examples/interpreter.txt"

// The morning, with a limit that its last two slots are over.
pub fn strict_morning() -> Text {
  morning.utf8_lossy()
    .replace("30% chance", "10% chance")
    .replace("limit 30%", "limit 10%")
    .replace("10:30 new", "10:30 new     # first after coffee")
}
