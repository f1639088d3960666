// Sizes a run's registers and its stack, from its beginning to its end.
//
// A waiting run holds its callers' frames, the registers up to the waiting procedure's r255, and
// some spare room. Its lists are moved on and off the processor. They're only copied when they're
// outgrown or oversized, so on average their sizes cost a key no time.
part of processor

// A list that's outgrown gets a margin of at least this many items. The divisor adds to that in
// proportion, so that a run that goes deep seldom has to stop for room.
const min_extra_registers = 32
const min_extra_frames = 16
const growth_divisor = 8

// A waiting run may keep this much more than it needs, so that a key's usual calls find room.
const spare_registers = 64
const spare_frames = 64

// When a run ends, its lists are kept for the next, unless they've grown past these sizes.
const max_kept_registers = 512
const max_kept_frames = 1024

// The bit width of the most registers that a run has had at a wait, since their list last shrank.
// A wait cuts that list short and leaves it its memory, so its size doesn't say how much it holds.
// A whole Size would make a SavedRun larger, and keys a third slower.
type PeakBits = u8

// Returns the registers and the stack that a run begins with.
inline fn Processor.lists_for_new_run(
  edit self,
  arguments: [Int],
  max_depth: Size,
  may_wait: Bool,
) -> (List<Int>, List<Frame>) {
  // One that may wait gets new lists, so that it doesn't keep the room that an earlier run needed.
  var registers = if may_wait { List<Int>() } else { @registers.take() }
  var stack = if may_wait { List<Frame>() } else { @stack.take() }
  registers.grow_to(max(window_size, arguments.size), 0)
  registers.fill(0)
  registers[..arguments.size].copy_from(arguments)
  stack.truncate(max_depth)
  (registers, stack)
}

// Makes room for one more frame, and for a callee's registers. `registers_at_start` is how many the
// run had when it began, or got its latest key.
inline fn Processor.grow_for_call(edit self, callee_base: Int, registers_at_start: Size) {
  // There are never more frames than `max_depth`, so a call that finds room isn't too deep.
  if @depth == @stack.size {
    @stack.grow_to(min(@depth + @depth / growth_divisor + min_extra_frames, @max_depth), Frame {})
  }

  // Each wait drops these again, so the margin goes by the growth since then. One that went by
  // their number would make every key slow for a deep run.
  needed = callee_base + window_size
  if needed > @registers.size {
    growth: Size = needed - registers_at_start
    @registers.grow_to(needed + growth / growth_divisor + min_extra_registers, 0)
  }
}

// Puts the registers past the waiting procedure's r255 back to zero, and gives back the memory of
// either list if it's oversized.
inline fn Processor.trim_for_wait(edit self) {
  if is_oversized(@stack.size - spare_frames, @depth) {
    @stack.truncate(@depth)
    @stack.shrink_to_fit()
  }

  kept = @cursor.base + window_size
  @peak_bits = max(@peak_bits, u8(@registers.size.bit_width()))
  if @registers.size > kept + spare_registers {
    @registers.truncate(kept)
  } else {
    @registers[kept..].fill(0)
  }

  peak_rounded_down = (1 << @peak_bits) / 2
  if is_oversized(peak_rounded_down, kept) {
    @registers.shrink_to_fit()
    @peak_bits = u8(@registers.size.bit_width())
  }
}

// Whether a list that has memory for at least `held` items is worth copying to a smaller one.
inline fn is_oversized(held: Int, needed: Int) -> Bool { held > 2 * needed }

inline fn Processor.trim_after_run(edit self) {
  if @registers.size > max_kept_registers { @registers = [] }
  if @stack.size > max_kept_frames { @stack = [] }
}

// Whether its lists are no longer than its present callers account for.
pub spec fn SavedRun.is_compact(self) -> Bool {
  opaque
  @registers.size <= @base + window_size + spare_registers
    and @stack.size <= 2 * @depth + spare_frames
}
