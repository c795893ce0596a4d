// Where the next glass comes from. It's a port so that a test can know when a glass comes true.
import ./glass { TrueTime, earliest_true, latest_true }

pub port Cupboard {
  pick() -> TrueTime
}

pub data RandomCupboard {}

pub RandomCupboard is Cupboard {
  fn pick(self) -> TrueTime {
    earliest_true + Random.below(latest_true - earliest_true + 1)
  }
}
