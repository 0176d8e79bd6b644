// Nobody creates their own account. An admin invites agents, and agents invite applicants.
pub const anyone_may_join = false
