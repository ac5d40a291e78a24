// The routes for parts lists.
import json { Json }
import server/http { Request, Response, SignedIn }
import server/verbs { Verbs }
import ./access { Engineer }
import ./parts { Lines, PartNumber }
import ./state { database }

pub fn add_routes(edit router: http.Router<Text>) {
  // allow(mass-assignment): the engineer is meant to set all of a line.
  router.with(http.Options { max_body: 4 << 20 }, group => group.write("POST /lists", upload))
}

data NewList is Json { assembly: PartNumber, lines: Lines }

type NewLists = List<NewList>
  where 1 <= it.size <= 5_000 and parts.are_distinct(it.map(list => list.assembly)),
    "must have 1 to 5,000 lists, each for a different assembly"

data Upload is Json { lists: NewLists }

fn upload(engineer: Engineer, request: Request, body: Upload) -> Response {
  database.write(request, engineer.caller, (state, _) => {
    for list in body.lists { state.lists.put(list.assembly, list.lines) }
    http.empty(204)
  })
}
