// The routes by which a brand's app registers its readers, their opt-outs and their past use.
import error
import json { Json }
import server/http { Request, Response, SignedIn, WithSlashes }
import server/verbs { Verbs }
import ../access { Viewer }
import ../names { Names, ReaderId }
import ../reader { OptOuts, Reader }
import ../state { State, database }
import ../usage { Usage, day_of, kept_weeks }

pub fn add_routes(edit router: http.Router<Text>) {
  router.write("PUT /readers/:reader_id*", put_reader)
  router.read("GET /readers/:reader_id*", show_reader)
  router.write("PUT /readers/:reader_id*/opt-outs", put_opt_outs)
  router.with(http.Options { max_body: 2_000_000, cpu: 2s }, group => {
    group.write("POST /reader-imports", import_readers)
  })
}

const max_readers = 1_000_000

data Profile is Json { segments: Names }
data ReaderJson is Json { id: Text, segments: Names, opt_outs: OptOuts, recent_pages: Size }

fn reader_json(id: Str, reader: Reader, now: Moment) -> ReaderJson {
  recent_pages = reader.usage.pages_between(day_of(now) - 7 * kept_weeks, day_of(now))
  ReaderJson { id, segments: reader.segments, opt_outs: reader.opt_outs, recent_pages }
}

fn existing_or_new(state: State, viewer: Viewer, id: ReaderId) -> Reader {
  if state.readers.get(viewer.key(id)) is some(row) { return viewer.open(row) }
  if state.readers.count_under(viewer.brand()) >= max_readers {
    fail error.conflict("the brand has too many readers", code: "over_quota")
  }

  Reader.new()
}

fn put_reader(
  caller: SignedIn<Text>,
  request: Request,
  reader_id: WithSlashes,
  profile: Profile,
) -> Response {
  id = error.found(ReaderId.of(reader_id.text))
  database.write(request, caller, (state, tx) => {
    viewer = access.writer_for(state, tx, :app)
    var reader = existing_or_new(state, viewer, id)
    reader.segments = profile.segments
    state.readers.put(viewer.key(id), viewer.own(reader))
    http.json_of(200, reader_json(id, reader, tx.now))
  })
}

fn show_reader(caller: SignedIn<Text>, request: Request, reader_id: WithSlashes) -> ReaderJson {
  now = Clock.now()
  database.read(request, state => {
    viewer = access.viewer_for(state, caller, [:app])
    reader_json(reader_id.text, viewer.reader(state, reader_id.text), now)
  })
}

fn put_opt_outs(
  caller: SignedIn<Text>,
  request: Request,
  reader_id: WithSlashes,
  opt_outs: OptOuts,
) -> Response {
  database.write(request, caller, (state, tx) => {
    tx.allow_when_full()
    viewer = access.writer_for(state, tx, :app)
    var reader = viewer.reader(state, reader_id.text)
    reader.opt_outs = opt_outs
    state.readers.put(viewer.key(reader_id.text), viewer.own(reader))
    http.json_of(200, reader_json(reader_id.text, reader, tx.now))
  })
}

type PageCount = Int where 1 <= it <= 500
data PastVisit { at: Moment, pages: PageCount }
data PastReader { id: ReaderId, segments: Names, visits: List<PastVisit> }
type PastReaders = List<PastReader> where it.size <= 1_000, "must have at most 1,000 readers"
data Import is Json { readers: PastReaders }

fn usage_from(visits: [PastVisit], now: Moment) -> Usage {
  var usage = Usage.new()
  for visit in visits {
    if visit.at > now {
      fail error.bad_request("a visit is in the future", code: "future_visit")
    }

    usage.record(visit.at, visit.pages)
    usage.forget_old(now)
  }

  usage
}

// Brings in past use from a brand's old feed, so that it can make promises from its first day. It
// replaces each reader's segments and past use, and leaves their opt-outs and showings alone.
fn import_readers(caller: SignedIn<Text>, request: Request, sent: Import) -> Response {
  now = Clock.now()
  usages = request.compute(() => sent.readers.map(past => usage_from(past.visits, now)))
  database.write(request, caller, (state, tx) => {
    viewer = access.writer_for(state, tx, :app)
    for index, past in sent.readers {
      var reader = existing_or_new(state, viewer, past.id)
      reader.segments = past.segments
      reader.usage = usages[index]
      state.readers.put(viewer.key(past.id), viewer.own(reader))
    }

    http.empty(204)
  })
}
