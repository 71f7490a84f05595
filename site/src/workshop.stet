// The design that's being worked on, and what follows from it.
import ./design { Design }

pub var design = Design {}

pub live vase = @design.vase()
