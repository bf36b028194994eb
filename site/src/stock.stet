// The stall's count of its cloth: how many strips are still on each bolt, which have come off, and
// which of those have been sold.

pub const bolt_count = 4
pub const strips_per_yard = 36

// A wax print is sold in six yards, and a strip is an inch of it.
pub const strips_per_bolt = 6 * strips_per_yard

pub type BoltId = Int where 0 <= it < bolt_count
pub type StripCount = Int where 0 <= it <= strips_per_bolt

// A strip's number is its place in the print, counted from the free end.
pub data Strip { bolt: BoltId, number: StripCount }

// Unwound cloth is a chain of joints. Each length begins with a hem, and every other joint is the
// far side of one strip.
pub type Joint = hem | after(Strip)

pub spec fn is_from(joint: Joint, bolt: Int) -> Bool {
  joint is :after(strip) and strip.bolt == bolt
}

pub spec fn strips_from(joints: [Joint], bolt: Int) -> Int {
  joints.count(joint => is_from(joint, bolt))
}

// Whether cloth runs unbroken from one joint to another.
pub fn is_one_length(joints: [Joint], a: Size, b: Size) -> Bool {
  // The claims about cover rely on this to tell one length from another.
  claim result
    == (a < joints.size
      and b < joints.size
      and every at in 0..joints.size { joints[at] != :hem or (a < at) == (b < at) })

  max(a, b) < joints.size and not joints[min(a, b) + 1..=max(a, b)].has(:hem)
}

// A length of cloth, whose strips end at the joints that follow its hem.
pub data Length { hem: Size, strips: Size, bolt: BoltId }

// Where the next length begins, if there is one.
pub fn Length.end(self) -> Int { @hem + @strips + 1 }

// Where a joint is in the chain once this length has been taken out, unless it went with it.
pub fn Length.renumbered(self, joint: Size) -> Size? {
  if joint < @hem { joint } else if joint < @end() { none } else { joint - @strips - 1 }
}

pub type Stock {
  pub readonly wound: [StripCount; bolt_count] = [strips_per_bolt; bolt_count],
  pub readonly joints: List<Joint> = [],

  // Where in its print each bolt's cloth ends, at the board. That only changes when a bare board is
  // given a length from earlier in the print.
  pub readonly tails: [StripCount; bolt_count] = [strips_per_bolt; bolt_count],

  // The lengths that buyers have taken away.
  pub readonly sold: List<Joint> = [],

  // The bolt that the last length of cloth is still part of.
  pub readonly open: BoltId? = none,
}
  // Wound, unwound and sold cloth always add up to the whole bolt.
  claim every bolt in 0..bolt_count {
    @wound[bolt] + strips_from(@joints, bolt) + strips_from(@sold, bolt) == strips_per_bolt
  }
  claim every bolt in 0..bolt_count { @wound[bolt] <= @tails[bolt] }
  // None is lost or sold twice: each strip that isn't wound is out or sold, just once.
  claim every strip: Strip {
    copies(@joints, strip) + copies(@sold, strip)
      == if strip.number < strips_per_bolt and not is_wound(self, strip) { 1 } else { 0 }
  }
  // The pattern is in order: a bolt's strips come by their numbers, even across a cut or a sale.
  claim every later in 0..@joints.size {
    every earlier in 0..later { are_in_order(@joints[earlier], @joints[later]) }
  }
  // What's out comes before what's still wound.
  claim every joint in @joints {
    if joint is :after(strip) { strip.number < @tails[strip.bolt] - @wound[strip.bolt] }
  }
  // A length of cloth begins with a hem, and is an unbroken run of one print.
  claim every at in 0..@joints.size {
    if @joints[at] is :after(strip) {
      at > 0 and leads_to(@joints[at - 1], strip.bolt, strip.number)
    }
  }
  // That print runs on unbroken onto the open bolt.
  claim if @open is some(bolt) {
    @joints.size > 0 and leads_to(@joints[@joints.size - 1], bolt, @tails[bolt] - @wound[bolt])
  }
  claim every method except [sell] { @sold == old @sold }

spec fn is_wound(count: Stock, strip: Strip) -> Bool {
  count.tails[strip.bolt] - count.wound[strip.bolt] <= strip.number < count.tails[strip.bolt]
}

spec fn copies(joints: [Joint], strip: Strip) -> Int {
  joints.count(joint => joint == :after(strip))
}

spec fn are_in_order(earlier: Joint, later: Joint) -> Bool {
  if earlier is :after(a) and later is :after(b) { a.bolt != b.bolt or a.number < b.number }
}

spec fn leads_to(joint: Joint, bolt: Int, number: Int) -> Bool {
  if joint is :after(strip) { strip.bolt == bolt and strip.number + 1 == number }
}

// Whether this is the whole of one length, all of one print, and no longer part of its bolt.
pub spec fn is_cut_length(count: Stock, length: Length) -> Bool {
  end = length.hem + length.strips + 1
  length.strips > 0
    and end <= count.joints.size
    and count.joints[length.hem] == :hem
    and (every at in length.hem + 1..end { is_from(count.joints[at], length.bolt) })
    and if end == count.joints.size { count.open is none } else { count.joints[end] == :hem }
}

pub fn Stock.new() -> Stock { Stock {} }

// Begins a new length, at the free end of a bolt.
pub fn Stock.begin(edit self, bolt: BoltId) {
  claim @open == bolt and @wound == old @wound and @joints == old @joints + [Joint.hem]

  @joints.push(:hem)
  @open = bolt
}

// Takes one strip off the open bolt, if it has any.
pub fn Stock.unwind(edit self) -> Bool {
  claim result == (@open is some(bolt) and (old @wound)[bolt] > 0)
  claim @open == old @open
  claim if result {
    @joints.size == old @joints.size + 1
      and @joints[..old @joints.size] == old @joints
      and @joints[old @joints.size] != :hem
  } else {
    identical(self, old self)
  }

  bolt = @open else return false
  if @wound[bolt] == 0 { return false }
  @joints.push(:after(Strip { bolt, number: @tails[bolt] - @wound[bolt] }))
  @wound[bolt] -= 1
  true
}

// Puts the last strip back on the open bolt. Cloth that has been cut off has to be sewn on.
pub fn Stock.rewind(edit self) -> Bool {
  claim result == (@open is not none and (old @joints).last() is some(:after(_)))
  claim @open == old @open
  claim if result {
    @joints == (old @joints)[..old @joints.size - 1]
  } else {
    identical(self, old self)
  }

  bolt = @open else return false
  if @joints.last() is some(:hem) { return false }
  _ = @joints.pop()
  @wound[bolt] += 1
  true
}

// Parts the last length from its bolt. A hem that has no cloth after it is forgotten.
pub fn Stock.cut(edit self) {
  claim @open is none and @wound == old @wound
  claim @joints.size <= old @joints.size and @joints == (old @joints)[..@joints.size]

  if @joints.last() is some(:hem) { _ = @joints.pop() }
  @open = none
}

// The cut length that begins at this joint, if one does.
fn Stock.cut_length_at(self, hem: Size) -> Length? {
  require hem < @joints.size
  claim if result is some(length) { length.hem == hem and is_cut_length(self, length) }
  claim every length: Length {
    if length.hem == hem and is_cut_length(self, length) { result == length }
  }

  if @joints[hem] is not :hem { return none }
  some(:after(first)) = @joints.get(hem + 1) else return none
  var end = hem + 1
  while end < @joints.size and @joints[end] is not :hem { end += 1 }
  if end == @joints.size and @open is not none { return none }
  Length { hem, strips: end - hem - 1, bolt: first.bolt }
}

// The lengths that have been cut off or have slipped off their boards, earliest first.
pub fn Stock.cut_lengths(self) -> List<Length> {
  claim every length in result { is_cut_length(self, length) }
  claim every length: Length {
    if is_cut_length(self, length) { result.has(length) }
  }

  var found = List<Length>()
  for hem in 0..@joints.size {
    invariant every length: Length {
      if length.hem < hem and is_cut_length(self, length) { found.has(length) }
    }

    if @cut_length_at(hem) is some(length) { found.push(length) }
  }

  found
}

// Whether a cut length has gone to a buyer, whole, and nothing else has changed.
pub spec fn has_sold(before: Stock, after: Stock, length: Length) -> Bool {
  end = length.hem + length.strips + 1
  is_cut_length(before, length)
    and after.joints == before.joints[..length.hem] + before.joints[end..]
    and after.sold == before.sold + before.joints[length.hem..end]
    and after.wound == before.wound
    and after.tails == before.tails
    and after.open == before.open
}

pub fn Stock.sell(edit self, length: Length) {
  proved require is_cut_length(self, length)
  claim has_sold(old self, self, length)

  @sold.extend(@joints[length.hem..length.end()])
  @joints.remove_range(length.hem, length.end())
}

// Whether all of this print that comes after a cut length is still part of its bolt.
pub spec fn is_last_cut(count: Stock, length: Length) -> Bool {
  is_cut_length(count, length) and every at in length.end()..count.joints.size {
    not is_from(count.joints[at], length.bolt) or is_on_open_end(count, at)
  }
}

spec fn is_on_open_end(count: Stock, joint: Int) -> Bool {
  count.open is not none
    and every at in 0..count.joints.size { at < joint or count.joints[at] != :hem }
}

// The length of a print that was cut last, of those that are still out.
pub fn Stock.last_cut(self, bolt: BoltId) -> Length? {
  claim if result is some(length) { length.bolt == bolt and is_last_cut(self, length) }
  claim every other: Length {
    if other.bolt == bolt and is_cut_length(self, other) {
      result is some(length) and other.hem <= length.hem
    }
  }

  cut_off = if @open is none {
    @joints.size
  } else {
    try @joints.find_last_where(joint => joint is :hem)
  }

  last =
    try @joints[..cut_off].find_last_where(joint => joint is :after(strip) and strip.bolt == bolt)
  var hem = last
  while @joints[hem] is not :hem { hem -= 1 }
  Length { hem, strips: last - hem, bolt }
}

// The strip that follows a length in its print.
fn Stock.strip_after(self, length: Length) -> Strip {
  :after(last) = @joints[length.end() - 1] else panic("a length ends with a strip")
  Strip { ..last, number: last.number + 1 }
}

// Whether a seam would break the pattern, because the cloth between the last cut length and its
// bolt has been sold. A bare board has no pattern to break.
pub fn Stock.has_gap_after(self, length: Length) -> Bool {
  is_bare = @wound[length.bolt] == 0 and @open != length.bolt
  not is_bare and @sold.has(:after(@strip_after(length)))
}

// Winds the last cut length of a print back on its bolt, which has no end out.
pub fn Stock.sew_back(edit self, length: Length) {
  proved require @open is none and is_last_cut(self, length) and not @has_gap_after(length)
  claim @joints == (old @joints)[..length.hem] + (old @joints)[length.end()..] and @open is none
  claim every bolt in 0..bolt_count {
    @wound[bolt] == (old @wound)[bolt] + if bolt == length.bolt { length.strips } else { 0 }
  }

  // The strips that leave the mat are just those that the bolt gains.
  spec sewn = @joints[length.hem + 1..length.end()]
  spec beyond = @strip_after(length)
  proof runs_up_to(self, length, length.hem + 1)
  proof leads_to_bolt(self, length)
  prove @joints == @joints[..length.hem] + [Joint.hem] + sewn + @joints[length.end()..]
  prove every bolt in 0..bolt_count {
    strips_from(sewn, bolt) == if bolt == length.bolt { length.strips } else { 0 }
  }

  prove every strip: Strip {
    (copies(sewn, strip) > 0)
      == (strip.bolt == length.bolt
        and beyond.number - length.strips <= strip.number < beyond.number)
  } by {
    if strip.bolt == length.bolt and beyond.number - length.strips <= strip.number < beyond.number {
      prove sewn[length.strips - (beyond.number - strip.number)] == :after(strip)
    }
  }

  if @wound[length.bolt] == 0 { @tails[length.bolt] = @strip_after(length).number }
  @wound[length.bolt] += length.strips
  @joints.remove_range(length.hem, length.end())
}

// A length's strips are numbered one after another, from this joint on.
proof fn runs_up_to(count: Stock, length: Length, from: Size) {
  require is_cut_length(count, length) and length.hem < from < length.end()
  claim every at in from..length.end() {
    count.joints[at] is :after(strip)
      and strip.number == count.strip_after(length).number - (length.end() - at)
  }

  decreases length.end() - from

  if from + 1 < length.end() { runs_up_to(count, length, from + 1) }
}

// The strip that follows the last cut length isn't out. So unless it's sold, it's the bolt's free
// end.
proof fn leads_to_bolt(count: Stock, length: Length) {
  require count.open is none and is_last_cut(count, length) and not count.has_gap_after(length)
  claim count.wound[length.bolt] == 0
    or count.strip_after(length).number == count.tails[length.bolt] - count.wound[length.bolt]
}

// These count the strips themselves, so the page's three figures come from three places.
pub fn Stock.unwound(self, bolt: BoltId) -> Int {
  claim result + @wound[bolt] + @sold_from(bolt) == strips_per_bolt

  @joints.count(joint => joint is :after(strip) and strip.bolt == bolt)
}

pub fn Stock.sold_from(self, bolt: BoltId) -> Int {
  claim result == strips_from(@sold, bolt)

  @sold.count(joint => joint is :after(strip) and strip.bolt == bolt)
}

pub fn Stock.unsold(self) -> Int {
  claim result + @sold_from(0) + @sold_from(1) + @sold_from(2) + @sold_from(3) == 864

  var strips = 0
  for bolt in 0..bolt_count { strips += @wound[bolt] + @unwound(bolt) }
  strips
}
