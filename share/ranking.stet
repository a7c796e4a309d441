// A ranking opens with this many of the best partners, and a seller can ask for as many again.
pub const partners_at_a_time = 20
