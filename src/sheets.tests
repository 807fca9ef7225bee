// Templates that the tests of several modules use.
pub const morning: [u8] = embed "../examples/morning.txt"

pub const overbooked =
  "session 09:00-10:00\nlong-wait 10\nlimit 0%\nvisit long 30\nvisit short 10\n"
    + "slot 9:00 long\nslot 9:10 long\nslot 9:20 long # overbooked\nslot 9:45 short\n"

// The morning, with a limit that its last two slots are over.
pub fn strict_morning() -> Text {
  morning.utf8_lossy()
    .replace("30% chance", "10% chance")
    .replace("limit 30%", "limit 10%")
    .replace("10:30 new", "10:30 new     # first after coffee")
}
