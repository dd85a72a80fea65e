// The operator's routes, which set up brands.
import error
import json { Json }
import server/http { Created, Reply, Request, Response, Staff }
import server/verbs { Verbs }
import ../names { Name, Title }
import ../state { Brand, database }

pub fn add_routes(edit router: http.Router<Text>) { router.write("POST /brands", add_brand) }

data BrandJson is Json { id: Name, name: Title }

fn add_brand(operator: Staff<Text>, request: Request, new: BrandJson) -> Response {
  database.write(request, operator, (state, _) => {
    if state.brands.has(new.id) { fail error.conflict("that brand exists", code: "taken") }
    state.brands.insert(new.id, Brand { name: new.name })
    Created(new).respond()
  })
}
