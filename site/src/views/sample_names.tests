// The names of the three outings that the made-up club's season starts with.

pub const harcombe = "Harcombe House gardens"
pub const matinee = "West End matinée"
pub const ramparts = "Castle ramparts tour"
