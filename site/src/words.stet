// What the page calls things.
import ../../src/roles { Role }

pub table role_title(role: Role) -> Str {
  :newcomer   => "Newcomer"
  :patrol     => "Patrol driver"
  :call_taker => "Call taker"
  :supervisor => "Supervisor"
}
