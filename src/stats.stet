// How a mix's buffers have fared, over all the graphs that it has had.
import ./ticks { Ticks }

pub data Stats {
  delivered: Int,
  missed: Int,     // The buffers that were delivered late, or are due and still unfinished.
  slowest: Ticks,  // The longest time from a buffer's arrival to its delivery.
}
