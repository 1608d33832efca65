// Things that happen in a tick, and that someone might see or hear. They don't affect the
// simulation.
import ./vector { Vector }
import ./water { Pool }

pub data Splash { pool: Pool, point: Vector, area: F64, speed: F64 }

pub data News { splashes: List<Splash> = [] }
