// Who may do what. A request's brand comes from its key alone, and never from its path or body.
import error
import server/http
import server/private_rows
import ./state { Role, State }

// Who is asking. The field is private, so that handlers can read rows only through this module.
pub check Viewer { rows: private_rows.Reader }

// Fails unless the caller's key has one of these roles.
pub fn viewer_for(state: State, caller: http.SignedIn<Text>, roles: [Role]) -> Viewer {
  claim if succeeds {
    state.keys.row(caller.id) is some(key)
      and key.brand == result.rows.owner
      and roles.has(key.role)
  }

  key = state.keys.get(caller.id) else fail error.forbidden(code: "not_allowed")
  if not roles.has(key.role) { fail error.forbidden(code: "not_allowed") }
  Viewer { rows: private_rows.read_as(key.brand) }
}

pub fn Viewer.brand(self) -> Str { @rows.owner }
