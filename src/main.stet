// Reconciles a landing page's signups with a mailing service. It has no commands yet.
fn main() -> u8 { 0 }
