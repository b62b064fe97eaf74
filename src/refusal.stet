// Why a mix, a change to one, or a lower number of cores wasn't accepted.
import ./ticks { Period, Ticks }

pub type Refusal =
  | chain(LongChain)    // No number of cores would help.
  | capacity(Shortage)  // More cores would.
  | no_effects
  | departed             // The mix is leaving or gone.
  | cores_held(Cutback)  // Too few cores are free to give that many back.

// These effects have to run one after another, and that takes longer than the period.
pub data LongChain { effects: List<Text>, length: Ticks, period: Period }

pub type Shortage =
  | cores(Shortfall)  // A heavy mix lacks whole cores.
  | ticks(Shortfall)  // A light mix lacks ticks in each period, even on the emptiest shared core.

pub data Shortfall { needed: Int, free: Int }

// How many cores would have to be given back, and how many could be.
pub data Cutback { to_go: Int, free: Int }

pub Refusal is Shown {
  fn text(self) -> Text {
    match self {
      :chain(LongChain { effects, length, period }) =>
        "the chain is too long: {effects.join(" > ")} takes {length.with_commas()} ticks, "
          + "but a buffer is due every {period.with_commas()}, so more cores won't help"
      :capacity(:cores(Shortfall { needed, free })) =>
        "not enough capacity: the mix needs {needed.with_commas()} dedicated cores, "
          + "with {free.with_commas()} free"
      :capacity(:ticks(Shortfall { needed, free })) =>
        "not enough capacity: the mix needs {needed.with_noun("tick", "ticks")} per buffer "
          + "on one core, and the most that any can spare is {free.with_commas()}"
      :no_effects => "the mix has no effects"
      :departed => "the mix is leaving or gone, so it can't be changed"
      :cores_held(Cutback { to_go, free }) =>
        "can't give cores back: {to_go.with_commas()} would have to go, "
          + "with {free.with_commas()} free"
    }
  }
}
