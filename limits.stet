// The package's only panic. No real story comes near it: it takes 2^55 bytes of text in one
// smoother's life, or 4 GB of exceptions.
pub fn out_of_room() -> never {
  panic("the smoother has been given more text than it can count")
}
