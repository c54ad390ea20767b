// The routes for administrators.
import json { Json }
import server/http { Request, Response, Staff }
import server/verbs { Verbs }
import ./paths
import ./queue
import ./state { Cost, database }

pub fn add_routes(edit router: http.Router<Text>) {
  router.write("PUT /costs", set_cost)
  router.write("DELETE /costs", remove_cost)
  router.read("GET /costs", list_costs)
}

type PageSize = Int where 1 <= it <= 200
data Paging is http.Query { from: Text = "", limit: PageSize = 50 }

data PathCost is Json { path: Text, cost: Cost }
data OfPath is http.Query { path: Text }
data Costs is Json { costs: List<PathCost>, next: Text? }

fn set_cost(admin: Staff<Text>, request: Request, given: PathCost) -> Response {
  path = paths.from_request(given.path)
  database.write(request, admin, (state, _) => {
    queue.set_cost(edit state, path, given.cost)
    http.empty(204)
  })
}

fn remove_cost(admin: Staff<Text>, request: Request, given: OfPath) -> Response {
  path = paths.from_request(given.path)
  database.write(request, admin, (state, _) => {
    queue.set_cost(edit state, path, none)
    http.empty(204)
  })
}

fn list_costs(_: Staff<Text>, request: Request, paging: Paging) -> Costs {
  database.read(request, state => {
    page = state.costs.all()
      .page(paging.from, paging.limit, (path, cost) => PathCost { path: paths.show(path), cost })
    Costs { costs: page.items, next: page.next }
  })
}
