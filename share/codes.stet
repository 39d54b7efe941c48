// The page shows its waiting room for a refusal that has this code.
pub const waiting_code = "waiting"
