// The routes for a desk's print jobs.
import error
import json { Json }
import multipart
import server/attachments
import server/http { Created, SignedIn }
import server/verbs { Verbs }
import ./access
import ./state { Document, database }

const max_form_bytes = 32 << 20

pub fn add_routes(edit router: http.Router<Text>) {
  router.with(http.Options { max_body: max_form_bytes, time_limit: 10m, cpu: 5s }, group => {
    group.write("POST /jobs", submit)
  })
}

data JobResponse is Json { id: Text }

fn submit(caller: SignedIn<Text>, form: multipart.Form) -> Created<JobResponse> {
  upload = form.file("document") else fail error.bad_request("Send a file named document.")
  folder = database.upload_folder()
  attachments.create_many(
    caller,
    caller.id,
    folder,
    [upload.content],
    database,
    (state, tx, files) => {
      id = tx.new_id()
      state.documents.insert(access.writer_for(tx).key(id), Document { file: files[0] })
      Created(JobResponse { id })
    },
  )
}
