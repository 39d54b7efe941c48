// A crit's stages, and what each one means for a painter whose thread is taken down.
pub type Stage = hanging | looking | closed

// Once a crit has begun, the painter is barred from hanging another in it. That goes for a closed
// crit too, whose tutors then see them as "Taken down" and not as "Not hung".
pub fn Stage.take_down_bars(self) -> Bool { self is not :hanging }

// Nobody can hang in a closed crit, so a bar there costs the painter nothing.
pub fn Stage.take_down_needs_warning(self) -> Bool { @take_down_bars() and self is not :closed }
