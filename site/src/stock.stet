// The stall's count of its cloth: how many strips are still on each bolt, and which have come off.

pub const bolt_count = 4
pub const strips_per_yard = 36

// A wax print is sold in six yards, and a strip is an inch of it.
pub const strips_per_bolt = 6 * strips_per_yard

pub type BoltId = Int where 0 <= it < bolt_count
pub type StripCount = Int where 0 <= it <= strips_per_bolt

// A strip's number is its place in the print, counted from the free end.
pub data Strip { bolt: BoltId, number: StripCount }

// Unwound cloth is a chain of joints. Each length begins with a hem, and every other joint is the
// far side of one strip.
pub type Joint = hem | after(Strip)

pub spec fn is_from(joint: Joint, bolt: Int) -> Bool {
  joint is :after(strip) and strip.bolt == bolt
}

pub spec fn strips_from(joints: [Joint], bolt: Int) -> Int {
  joints.count(joint => is_from(joint, bolt))
}

// Whether cloth runs unbroken from one joint to another.
pub fn is_one_length(joints: [Joint], a: Size, b: Size) -> Bool {
  // The claims about cover rely on this to tell one length from another.
  claim result
    == (a < joints.size
      and b < joints.size
      and every at in 0..joints.size { joints[at] != :hem or (a < at) == (b < at) })

  max(a, b) < joints.size and not joints[min(a, b) + 1..=max(a, b)].has(:hem)
}

pub type Stock {
  pub readonly wound: [StripCount; bolt_count] = [strips_per_bolt; bolt_count],
  pub readonly joints: List<Joint> = [],

  // The bolt that the last length of cloth is still part of.
  pub readonly open: BoltId? = none,
}
  // Wound and unwound cloth always add up to the whole bolt.
  claim every bolt in 0..bolt_count { @wound[bolt] + strips_from(@joints, bolt) == strips_per_bolt }
  // The pattern is in order: a bolt's strips are numbered 0, 1, 2 and so on, even across a cut.
  claim every at in 0..@joints.size {
    if @joints[at] is :after(strip) { strip.number == strips_from(@joints[..at], strip.bolt) }
  }
  // A length of cloth begins with a hem, and is all of one print.
  claim every at in 0..@joints.size {
    if @joints[at] is :after(strip) { at > 0 and leads_to(@joints[at - 1], strip.bolt) }
  }
  claim if @open is some(bolt) {
    @joints.size > 0 and leads_to(@joints[@joints.size - 1], bolt)
  }

spec fn leads_to(joint: Joint, bolt: Int) -> Bool { joint == :hem or is_from(joint, bolt) }

pub fn Stock.new() -> Stock { Stock {} }

// Begins a new length, at the free end of a bolt.
pub fn Stock.begin(edit self, bolt: BoltId) {
  claim @open == bolt and @wound == old @wound and @joints == old @joints + [Joint.hem]

  @joints.push(:hem)
  @open = bolt
}

// Takes one strip off the open bolt, if it has any.
pub fn Stock.unwind(edit self) -> Bool {
  claim result == (@open is some(bolt) and (old @wound)[bolt] > 0)
  claim @open == old @open
  claim if result {
    @joints.size == old @joints.size + 1
      and @joints[..old @joints.size] == old @joints
      and @joints[old @joints.size] != :hem
  } else {
    identical(self, old self)
  }

  bolt = @open else return false
  if @wound[bolt] == 0 { return false }
  @joints.push(:after(Strip { bolt, number: strips_per_bolt - @wound[bolt] }))
  @wound[bolt] -= 1
  true
}

// Puts the last strip back on the open bolt. Cloth that has been cut off can't go back.
pub fn Stock.rewind(edit self) -> Bool {
  claim result == (@open is not none and (old @joints).last() is some(:after(_)))
  claim @open == old @open
  claim if result {
    @joints == (old @joints)[..old @joints.size - 1]
  } else {
    identical(self, old self)
  }

  bolt = @open else return false
  if @joints.last() is some(:hem) { return false }
  _ = @joints.pop()
  @wound[bolt] += 1
  true
}

// Parts the last length from its bolt. A hem that has no cloth after it is forgotten.
pub fn Stock.cut(edit self) {
  claim @open is none and @wound == old @wound
  claim @joints.size <= old @joints.size and @joints == (old @joints)[..@joints.size]

  if @joints.last() is some(:hem) { _ = @joints.pop() }
  @open = none
}

// This counts the cloth that's out, so the page's two figures come from two places.
pub fn Stock.unwound(self, bolt: BoltId) -> Int {
  claim result + @wound[bolt] == strips_per_bolt

  @joints.count(joint => joint is :after(strip) and strip.bolt == bolt)
}
