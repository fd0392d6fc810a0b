// The routes for the facility's instruments. Every user may read them, and a manager changes them.
import error
import format { Flat }
import json { Json }
import server/http { Created, Reply, Request, Response, SignedIn, Staff }
import server/verbs { Verbs }
import ./decimal_rewording
import ./instrument { Instrument }
import ./paging { PageQuery }
import ./state { database }

pub fn add_routes(edit router: http.Router<Text>) {
  router.write("POST /instruments", create)
  router.read("GET /instruments", list)
  router.read("GET /instruments/:id", show)
  router.write("PUT /instruments/:id", replace_whole)
  router.write("DELETE /instruments/:id", delete)
}

data InstrumentResponse is Json { id: Text, fields: Flat<Instrument> }

fn describe(id: Str, instrument: Instrument) -> InstrumentResponse {
  InstrumentResponse { id, fields: Flat(instrument) }
}

fn read_instrument(body: http.Body, sent: http.Later<Instrument>) -> Instrument {
  // allow(mass-assignment): the manager sets every field, and the id is only in the key.
  sent.read() catch refusal {
    fail decimal_rewording.reword<Instrument>(refusal, body.bytes)
  }
}

fn create(
  manager: Staff<Text>,
  request: Request,
  body: http.Body,
  sent: http.Later<Instrument>,
) -> Response {
  new = read_instrument(body, sent)
  database.write(request, manager, (state, tx) => {
    id = tx.new_id()
    state.instruments.insert(id, new)
    Created(describe(id, new)).respond()
  })
}

data InstrumentsResponse { instruments: List<InstrumentResponse>, next: Text? }
InstrumentsResponse is Json { writes_null = true }

// Lists the oldest first.
fn list(_: SignedIn<Text>, request: Request, query: PageQuery) -> InstrumentsResponse {
  database.read(request, state => {
    page = state.instruments.all().page(query.from, query.limit, (id, row) => describe(id, row))
    InstrumentsResponse { instruments: page.items, next: page.next }
  })
}

fn show(_: SignedIn<Text>, id: Str) -> InstrumentResponse {
  describe(id, error.found(database.state().instruments.get(id)))
}

fn replace_whole(
  manager: Staff<Text>,
  request: Request,
  id: Str,
  body: http.Body,
  sent: http.Later<Instrument>,
) -> Response {
  new = read_instrument(body, sent)
  database.write(request, manager, (state, _) => {
    if not state.instruments.has(id) { fail error.not_found() }
    state.instruments.put(id, new)
    http.json_of(200, describe(id, new))
  })
}

fn delete(manager: Staff<Text>, request: Request, id: Str) -> Response {
  database.write(request, manager, (state, _) => {
    if not state.instruments.has(id) { fail error.not_found() }
    state.instruments.remove(id)
    http.empty(204)
  })
}
