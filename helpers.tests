// What the tests of several modules share.
import ./levels { Level }

// Makes levels from pairs of a holding cost and a restart cost.
pub fn levels_of(pairs: [(Int, Int)]) -> List<Level> {
  pairs.map(((holding, restart)) => Level { holding, restart })
}

// Its thresholds are exactly 5 and 25.
pub fn radio() -> List<Level> { levels_of([(10, 0), (4, 30), (0, 130)]) }
