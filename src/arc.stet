// Positions around a pipe's wall, as hours on a clock that faces the camera.

// 12 is the top of the pipe, and 3 is on the camera's right.
pub type Hour = Int where 1 <= it <= 12

// How many hours an arc spans. 0 is a single spot, and 12 is the whole way around.
pub type Sweep = Int where 0 <= it <= 12

// The part of the wall that runs clockwise from `start`.
pub data Arc { start: Hour, sweep: Sweep }

pub fn Arc.end(self) -> Hour { (@start + @sweep - 1) % 12 + 1 }

// Whether the arc includes a spot, which is counted in half hours clockwise from the top. Whole
// hours couldn't tell 01-12 from a full circle.
pub spec fn Arc.covers(self, spot: Int) -> Bool { (spot - 2 * @start).floor_mod(24) <= 2 * @sweep }

// Returns the same part of the wall, as a camera that faces the other way sees it.
pub fn Arc.mirrored(self) -> Arc {
  // **Reversal.** Left and right change places, and the top and the bottom stay.
  claim every spot in 0..24 { result.covers(spot) == @covers(24 - spot) }

  Arc { start: if @end() == 12 { 12 } else { 12 - @end() }, sweep: @sweep }
}

// Whether this arc would include all of `other`, if each of its ends were moved out by `hours`.
pub spec fn Arc.reaches(self, other: Arc, hours: Int) -> Bool {
  widened = @sweep + 2 * hours
  widened >= 12 or (other.start - @start + hours).floor_mod(12) + other.sweep <= widened
}

// **Merging.** Two single hours agree just when they're that close on a clock's face.
pub proof fn spots_are_compared_the_short_way_round(a: Arc, b: Arc, hours: Sweep) {
  require a.sweep == 0 and b.sweep == 0

  spec apart = (a.start - b.start).abs()
  claim a.reaches(b, hours) == (min(apart, 12 - apart) <= hours)
}

// Returns the fewest whole hours within which every part of each arc has a part of the other.
pub fn Arc.hours_from(self, other: Arc) -> Int {
  claim 0 <= result <= 6
  claim every hours in 0..=6 {
    (result <= hours) == (@reaches(other, hours) and other.reaches(self, hours))
  }

  max(@hours_to_reach(other), other.hours_to_reach(self))
}

// The arc can grow to `other` by either way around the pipe, or else until it's a full circle.
fn Arc.hours_to_reach(self, other: Arc) -> Int {
  ahead = (other.start - @start).floor_mod(12)
  overhang = ahead + other.sweep - @sweep
  clockwise = max(overhang, 0)
  counterclockwise = max(12 - ahead, overhang - 12)
  min(min(clockwise, counterclockwise), (12 - @sweep).ceil_div(2))
}

// Reads one hour, such as "03", or a clockwise range, such as "10-02". A range that ends where it
// starts is a full circle.
pub fn Arc.read(text: Str) -> Arc? {
  (first, rest) = text.cut('-')
  start = try read_hour(first)
  last = rest else return Arc { start, sweep: 0 }
  end = try read_hour(last)
  Arc { start, sweep: if end > start { end - start } else { end + 12 - start } }
}

fn read_hour(text: Str) -> Hour? { Hour.of(try text.to_u64()) }

pub Arc is Shown {
  fn text(self) -> Text {
    if @sweep == 0 { @start.zero_pad(2) } else { "{@start.zero_pad(2)}-{@end().zero_pad(2)}" }
  }
}
