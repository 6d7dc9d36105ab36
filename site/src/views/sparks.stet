// The sparks that fly off the display when it's won.
import math { tau }
import random
import ../game/vector { Vector }
import ./layout { Layout, bar_length }

// `across` is where it starts, from 0 at the first digit to 1 at the last.
data Spark { across: F64, flight: Vector, delay_ms: Int }

const sparks: List<Spark> = scatter(70)

fn scatter(count: Int) -> List<Spark> {
  var rng = random.new(7), scattered = List<Spark>()
  for _ in 0..count {
    (angle, distance) = (rng.float() * tau, 160.0 + 340.0 * rng.float())
    flight = Vector { x: angle.cos(), y: angle.sin() }.times(distance)
    scattered.push(Spark { across: rng.float(), flight, delay_ms: rng.below(350) })
  }

  scattered
}

pub view Sparks(layout: Layout) {
  for index, spark in sparks key index {
    <circle
      class="spark tint-{index % 6}"
      cx={layout.origin.x + spark.across * (layout.width - 2.0 * layout.origin.x)}
      cy={layout.origin.y + bar_length}
      r={4 + index % 4}
      style.--flight="{spark.flight.x}px {spark.flight.y}px"
      style.animation-delay="{spark.delay_ms}ms"
    />
  }
}
