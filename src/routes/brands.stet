// The operator's routes, which set up brands and their keys.
import codec
import error
import json { Json }
import server/auth
import server/http { Created, Reply, Request, Response, SignedIn, Staff }
import server/verbs { Verbs }
import ../access
import ../names { Name, Title }
import ../state { Brand, Key, Role, database }

pub fn add_routes(edit router: http.Router<Text>) {
  router.write("POST /brands", add_brand)
  router.write("POST /brands/:brand/keys", add_key)
  router.read("GET /brands/:brand/keys", list_keys)
  router.write("DELETE /keys/:id", revoke_key)
  router.read("GET /brand", show_own_brand)
}

data BrandJson is Json { id: Name, name: Title }

fn add_brand(operator: Staff<Text>, request: Request, new: BrandJson) -> Response {
  database.write(request, operator, (state, _) => {
    if state.brands.has(new.id) { fail error.conflict("that brand exists", code: "taken") }
    state.brands.insert(new.id, Brand { name: new.name })
    Created(new).respond()
  })
}

data NewKey is Json { role: Role, label: Title }
data KeyJson is Json { id: Text, role: Role, label: Text }
data KeyList is Json { keys: List<KeyJson> }

// The token is shown this once, and only its hash is stored.
fn add_key(operator: Staff<Text>, request: Request, brand: Str, new: NewKey) -> Response {
  token = auth.new_token()
  hash = codec.hex(token.hash)
  response = database.write(request, operator, (state, tx) => {
    if not state.brands.has(brand) { fail error.not_found() }
    id = tx.new_id()
    state.keys.insert(id, Key { brand, role: new.role, label: new.label, hash })
    Created(KeyJson { id, role: new.role, label: new.label }).respond()
  })

  response.with_token("token", token)
}

fn list_keys(_: Staff<Text>, request: Request, brand: Str) -> KeyList {
  database.read(request, state => {
    if not state.brands.has(brand) { fail error.not_found() }
    keys = state.keys.all_with_key(it => it.brand, brand).to_list()
    KeyList { keys: keys.map(((id, key)) => KeyJson { id, role: key.role, label: key.label }) }
  })
}

fn revoke_key(operator: Staff<Text>, request: Request, id: Str) -> Response {
  database.write(request, operator, (state, _) => {
    if not state.keys.has(id) { fail error.not_found() }
    state.keys.remove(id)
    http.empty(204)
  })
}

data OwnBrand is Json { id: Text, name: Text }

fn show_own_brand(caller: SignedIn<Text>, request: Request) -> OwnBrand {
  database.read(request, state => {
    viewer = access.viewer_for(state, caller, Role.all)
    brand = state.brands.get(viewer.brand()) else panic("a brand is never removed")
    OwnBrand { id: viewer.brand(), name: brand.name }
  })
}
