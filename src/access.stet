// Who may do what.

// The role that `sign_in` gives an administrator. A route that takes `Staff` needs it.
pub const admin_role = 1
