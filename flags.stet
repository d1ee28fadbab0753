// Says which steps a series needs on the way to its answers, so that most series can skip them.

import ./role { Role }

// A flag stays set when a meeting is put back. Only clearing the past starts them afresh.
pub type Flags {
  // While one of these is false, no meeting is displaced that way.
  pub readonly displaces_earlier: Bool = false,
  pub readonly displaces_later: Bool = false,

  // While this is false, no meeting is moved.
  pub readonly has_moves: Bool = false,
}

pub inline fn Flags.new() -> Flags { Flags {} }

// Sets the flags that a rule in this role needs. One that only names working days has nothing to
// displace unless it has a moved meeting, whose new date may become unavailable.
pub inline fn Flags.set_for(edit self, role: Role, has_moves: Bool) {
  if role is :displacing_earlier or (has_moves and role.goes_earlier()) {
    @displaces_earlier = true
  }

  if role is :displacing_later or (has_moves and role.goes_later()) { @displaces_later = true }
  if has_moves { @has_moves = true }
}
