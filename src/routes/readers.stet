// The routes by which a brand's app registers its readers and records their opt-outs.
import error
import json { Json }
import server/http { Request, Response, SignedIn }
import server/verbs { Verbs }
import ../access { Viewer }
import ../names { Names, ReaderId }
import ../reader { OptOuts, Reader }
import ../state { State, database }

pub fn add_routes(edit router: http.Router<Text>) {
  router.write("PUT /readers/:reader_id", put_reader)
  router.read("GET /readers/:reader_id", show_reader)
  router.write("PUT /readers/:reader_id/opt-outs", put_opt_outs)
}

const max_readers = 1_000_000

data Profile is Json { segments: Names }
data ReaderJson is Json { id: Text, segments: Names, opt_outs: OptOuts }

fn reader_json(id: Str, reader: Reader) -> ReaderJson {
  ReaderJson { id, segments: reader.segments, opt_outs: reader.opt_outs }
}

fn existing_or_new(state: State, viewer: Viewer, id: Str) -> Reader {
  if state.readers.get(viewer.key(id)) is some(row) { return viewer.open(row) }
  if state.readers.count_under(viewer.brand()) >= max_readers {
    fail error.conflict("the brand has too many readers", code: "over_quota")
  }

  Reader.new()
}

fn put_reader(
  caller: SignedIn<Text>,
  request: Request,
  reader_id: ReaderId,
  profile: Profile,
) -> Response {
  database.write(request, caller, (state, _) => {
    viewer = access.viewer_for(state, caller, [:app])
    var reader = existing_or_new(state, viewer, reader_id)
    reader.segments = profile.segments
    state.readers.put(viewer.key(reader_id), viewer.own(reader))
    http.json_of(200, reader_json(reader_id, reader))
  })
}

fn show_reader(caller: SignedIn<Text>, request: Request, reader_id: ReaderId) -> ReaderJson {
  database.read(request, state => {
    viewer = access.viewer_for(state, caller, [:app])
    reader_json(reader_id, viewer.reader(state, reader_id))
  })
}

fn put_opt_outs(
  caller: SignedIn<Text>,
  request: Request,
  reader_id: ReaderId,
  opt_outs: OptOuts,
) -> Response {
  database.write(request, caller, (state, tx) => {
    tx.allow_when_full()
    viewer = access.viewer_for(state, caller, [:app])
    var reader = viewer.reader(state, reader_id)
    reader.opt_outs = opt_outs
    state.readers.put(viewer.key(reader_id), viewer.own(reader))
    http.json_of(200, reader_json(reader_id, reader))
  })
}
