// The routes for uploaded recordings.
import error
import json { Json }
import server/attachments
import server/http { Response, SignedIn }
import server/rules
import server/verbs { Verbs }
import ./state { Recording, database }

const max_recording_bytes = 16 << 20

pub fn add_routes(edit router: http.Router<Text>) {
  router.with(http.Options { max_body: max_recording_bytes }, group => {
    group.write("PUT /recordings/:name", upload)
  })
}

data RecordingView is Json {
  name: Text,
  bytes: Int,
  sha256: Text,
  uploaded_by: Text,
  uploaded_at: Moment,
}

fn view_of(name: Str, recording: Recording) -> RecordingView {
  Recording { file, uploaded_by, uploaded_at } = recording
  RecordingView { name, bytes: file.blob.size, sha256: file.sha256, uploaded_by, uploaded_at }
}

// Sending the same file again changes nothing, so an upload whose reply was lost can be retried.
fn upload(caller: SignedIn<Text>, name: Str, body: http.Body) -> Response {
  attachments.create_many(
    rules.caller(caller),
    caller.id,
    database.upload_folder(),
    [body.bytes],
    database,
    (state, tx, files) => {
      file = files[0]
      if state.recordings.get(name) is some(existing) {
        if existing.file.sha256 == file.sha256 { return http.json_of(200, view_of(name, existing)) }
        fail error.conflict("another recording has this name", code: "name_taken")
      }

      recording = Recording { file, uploaded_by: tx.user_id, uploaded_at: tx.now }
      state.recordings.insert(name, recording)
      http.json_of(201, view_of(name, recording))
    },
  )
}
