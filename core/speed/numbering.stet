// Households, cells and parts are numbered in 32 bits, which halves what the hot loops have to
// load.

pub inline fn narrow(number: Int) -> u32 {
  claim result == number

  u32.of(number) else too_large()
}

pub fn too_large() -> never { panic("the survey is too large to number in 32 bits") }
