// Things that happen in a tick, and that someone might see or hear. They don't affect the
// simulation.
import ./shapes { Kind }
import ./vector { Vector }
import ./water { Pool }

pub data Splash { pool: Pool, point: Vector, area: F64, speed: F64 }

// Some air has left a dish, under water whose surface is at the height `surface`.
pub data Burp { dish: Int, point: Vector, area: F64, surface: F64 }

// A dish has hit something, and lost this much speed.
pub data Knock { kind: Kind, speed: F64 }

pub data News { splashes: List<Splash>, burps: List<Burp>, knock: Knock? }
