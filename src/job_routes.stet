// The routes for a desk's print jobs.
import error
import json { Json }
import multipart
import server/attachments
import server/http { Created, Request, SignedIn }
import server/verbs { Verbs }
import ./access
import ./order
import ./state { Document, database }

const max_form_bytes = 32 << 20

pub fn add_routes(edit router: http.Router<Text>) {
  router.with(http.Options { max_body: max_form_bytes, time_limit: 10m, cpu: 5s }, group => {
    group.write("POST /jobs", submit)
  })
}

data JobResponse is Json { id: Text, page_count: Int }

fn submit(caller: SignedIn<Text>, request: Request, form: multipart.Form) -> Created<JobResponse> {
  upload = form.file("document") else fail error.bad_request("Send a file named document.")
  wanted = request.compute(() => order.read(form.fields, upload.content))
  folder = database.upload_folder()
  attachments.create_many(
    caller,
    caller.id,
    folder,
    [upload.content],
    database,
    (state, tx, files) => {
      id = tx.new_id()
      state.documents.insert(access.writer_for(tx).key(id), Document {
        file: files[0],
        pages: wanted.pages,
      })

      Created(JobResponse { id, page_count: wanted.pages.size })
    },
  )
}
