// Whether people can create their own accounts. A mill's stock is its own business, so the head
// miller invites each of them.
pub const anyone_may_join = false
