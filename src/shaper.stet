// A ZVD (zero vibration and derivative) input shaper. It splits each command into three impulses,
// half a slosh period apart, so that the wave from the middle one cancels the other two.
part shaper_spec

import ./motion { Command, Velocity, fine }

const history_size = 128

// The square root of `fine`.
const shares = 256

// The ticks from one impulse to the next. The last impulse has to be within the history.
pub type Gap = Int where 1 <= it < history_size / 2
pub type Weight = Int where 0 <= it <= fine
type Share = Int where 0 <= it <= shares
type Slot = Int where 0 <= it < history_size

// A weight of `fine` stands for one.
pub type Impulses {
  pub readonly gap: Gap,
  pub readonly first: Weight,
  pub readonly middle: Weight,
  pub readonly last: Weight,
}
  claim @first + @middle + @last == fine

// Two impulses cancel if the late one is as much weaker as the wave has faded by then. Applying
// that pair twice gives three, and squares the error from a wrong period or from rounding.
fn Impulses.from_pair(gap: Gap, early: Share) -> Impulses {
  late = shares - early
  Impulses { gap, first: early * early, middle: 2 * early * late, last: late * late }
}

// Designs the impulses for a wave that swings across in `gap` ticks, and keeps the fraction
// `fade` of its height as it does.
pub fn Impulses.new(gap: Gap, fade: F64) -> Impulses {
  early = (F64(shares) / (1.0 + fade)).round().to_int(0, shares) else panic("fade is negative")
  Impulses.from_pair(gap, early)
}

// How many ticks the output goes on for after the last command.
pub fn Impulses.span(self) -> Int { 2 * @gap }

pub type Shaper {
  pub readonly impulses: Impulses,
  // A ring of the latest commands, in which `next` is the slot of the oldest.
  history: [Command; history_size] = [motion.stop; history_size],
  next: Slot = 0,
  // Every command so far. Only claims can read this, and it takes no memory.
  pub readonly commands: ProofOnly<List<Command>> = proof_only([]),
}
  claim every ticks in 1..history_size {
    @history[(@next + history_size - ticks) % history_size] == ago(@commands, ticks)
  }

pub fn Shaper.new(impulses: Impulses) -> Shaper { Shaper { impulses } }

// Takes this tick's command, and returns this tick's velocity.
pub inline fn Shaper.shape(edit self, command: Command) -> Velocity {
  claim @commands == old @commands + [command] and @impulses == old @impulses
  claim never allocates

  // The result is the convolution of the commands with the impulses.
  claim result.east == convolution(@impulses, @commands, :east)
  claim result.north == convolution(@impulses, @commands, :north)

  // Whatever its direction, it's no faster than the fastest of the commands that it blends.
  claim speed_squared(result.east, result.north)
    <= fine * fine
      * fastest_squared(
        ago(@commands, 1),
        ago(@commands, 1 + @impulses.gap),
        ago(@commands, 1 + 2 * @impulses.gap),
      )

  earlier = @recall(@impulses.gap)
  earliest = @recall(2 * @impulses.gap)
  proof blend_is_no_faster(@impulses, command, earlier, earliest)
  @history[@next] = command
  @next = (@next + 1) & (history_size - 1)
  @commands = proof_only(@commands + [command])
  Velocity {
    east: @impulses.blend(command.east, earlier.east, earliest.east),
    north: @impulses.blend(command.north, earlier.north, earliest.north),
  }
}

inline fn Shaper.recall(self, ticks_ago: Slot) -> Command {
  @history[(@next + history_size - ticks_ago) & (history_size - 1)]
}

inline fn Impulses.blend(self, now: Int, earlier: Int, earliest: Int) -> Int {
  @first * now + @middle * earlier + @last * earliest
}
