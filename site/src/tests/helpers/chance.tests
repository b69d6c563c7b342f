// Random choices.
import random { Rng }

pub fn between(low: F32, high: F32, edit rng: Rng) -> F32 { low + F32(rng.float()) * (high - low) }
