// The callers that tests make changes for, where there's no server to sign them in.
import ./access

pub table role_of(user: Str) -> Int {
  "cms" or "shop"       => access.application_role
  "builder" or "helper" => access.worker_role
  "root"                => access.admin_role
  else                  => 0
}
