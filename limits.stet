// Limits that come from the sizes of integers. No real story comes near them.

// The most bytes of prose that one smoother can give out, which is 36 petabytes.
pub const max_written = 1 << 55

// The only panic that a running story can reach. It takes more than `max_written` bytes, or 4 GB of
// exceptions.
pub fn out_of_room() -> never {
  panic("the smoother has been given more text than it can count")
}
