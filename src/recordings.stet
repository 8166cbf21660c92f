// The routes for uploaded recordings.
import error
import json { Json }
import server/attachments
import server/http { Request, Response, SignedIn }
import server/rules
import server/verbs { Verbs }
import ./errors
import ./exchange { Exchange }
import ./paging { Page, Wanted }
import ./recording_file
import ./state { Recording, Session, State, database }

const max_recording_bytes = 16 << 20

pub fn add_routes(edit router: http.Router<Text>) {
  router.read("GET /recordings", list)
  router.read("GET /recordings/:name/sessions", list_sessions)
  router.stream("GET /recordings/:name", download)

  // Each of these handles all of a recording's exchanges in one change.
  router.with(http.Options { cpu: 20s, memory: 1 << 30 }, slow => {
    slow.write("DELETE /recordings/:name", delete)
    slow.with(http.Options { max_body: max_recording_bytes }, large => {
      large.write("PUT /recordings/:name", upload)
    })
  })
}

type RecordingName = Text where 1 <= it.size <= 1_000

data RecordingView is Json {
  name: Text,
  session_count: Int,
  bytes: Int,
  sha256: Text,
  uploaded_by: Text,
  uploaded_at: Moment,
}

fn view_of(state: State, name: Str, recording: Recording) -> RecordingView {
  Recording { file, uploaded_by, uploaded_at } = recording
  RecordingView {
    name,
    session_count: state.sessions.count_under(name),
    bytes: file.blob.size,
    sha256: file.sha256,
    uploaded_by,
    uploaded_at,
  }
}

// Sending the same file again changes nothing, so an upload whose reply was lost can be retried.
fn upload(
  caller: SignedIn<Text>,
  request: Request,
  name: RecordingName,
  body: http.Body,
) -> Response {
  sessions = request.compute(() => sessions_in(body.bytes))
  attachments.create_many(
    rules.caller(caller),
    caller.id,
    database.upload_folder(),
    [body.bytes],
    database,
    (state, tx, files) => {
      file = files[0]
      if state.recordings.get(name) is some(existing) {
        if existing.file.sha256 != file.sha256 {
          fail error.conflict("another recording has this name", code: "name_taken")
        }

        return http.json_of(200, view_of(state, name, existing))
      }

      recording = Recording { file, uploaded_by: tx.user_id, uploaded_at: tx.now }
      state.recordings.insert(name, recording)
      for session, exchanges in sessions {
        state.sessions.insert((name, session), Session { exchange_count: exchanges.size })
        for index, recorded in exchanges {
          state.exchanges.insert((name, session, index), recorded)
        }
      }

      http.json_of(201, view_of(state, name, recording))
    },
  )
}

fn sessions_in(file: [u8]) -> Map<Text, List<Exchange>> {
  sessions = recording_file.read_sessions(file) catch bad {
    fail errors.with_detail(
      error.bad_request("line {bad.number} isn't valid", code: "bad_recording"),
      bad.reason,
    )
  }

  if sessions.is_empty() {
    fail error.bad_request("it has no exchanges", code: "bad_recording")
  }

  sessions
}

fn list(_: SignedIn<Text>, request: Request, wanted: Wanted) -> Page<RecordingView> {
  database.read(request, state => {
    rows = state.recordings.all()
    Page.of(
      rows.page(wanted.from, wanted.limit, (name, recording) => view_of(state, name, recording))
    )
  })
}

data SessionView is Json { name: Text, exchange_count: Int }

fn list_sessions(
  _: SignedIn<Text>,
  request: Request,
  name: Str,
  wanted: Wanted,
) -> Page<SessionView> {
  database.read(request, state => {
    _ = error.found(state.recordings.get(name))
    rows = state.sessions.all().under(name)
    Page.of(rows.page(wanted.from, wanted.limit, ((_, session), row) => {
      SessionView { name: session, exchange_count: row.exchange_count }
    }))
  })
}

fn download(_: SignedIn<Text>, edit out: http.Stream, request: Request, name: Str) {
  file = error.found(database.state().recordings.get(name)).file
  folder = database.upload_folder()
  attachments.send(request, folder, file, "application/jsonl", "recording.jsonl", edit out)
}

fn delete(caller: SignedIn<Text>, request: Request, name: Str) -> Response {
  database.write(request, caller, (state, _) => {
    _ = error.found(state.recordings.get(name))
    state.recordings.remove(name)
    _ = state.sessions.remove_range(:under(name))
    _ = state.exchanges.remove_range(:under(name))
    http.empty(204)
  })
}
