// The routes for a desk's print jobs.
import error
import json { Json }
import multipart
import server/attachments
import server/http { Created, Request, SignedIn }
import server/verbs { Verbs }
import ./access
import ./pagination
import ./state { Document, database }

const max_form_bytes = 32 << 20

pub fn add_routes(edit router: http.Router<Text>) {
  router.with(http.Options { max_body: max_form_bytes, time_limit: 10m, cpu: 5s }, group => {
    group.write("POST /jobs", submit)
  })
}

data JobResponse is Json { id: Text, page_count: Int }

fn submit(caller: SignedIn<Text>, request: Request, form: multipart.Form) -> Created<JobResponse> {
  upload = form.file("document") else fail error.bad_request("Send a file named document.")
  spans = request.compute(() => find_pages(upload.content))
  folder = database.upload_folder()
  attachments.create_many(
    caller,
    caller.id,
    folder,
    [upload.content],
    database,
    (state, tx, files) => {
      id = tx.new_id()
      state.documents.insert(access.writer_for(tx).key(id), Document { file: files[0] })
      Created(JobResponse { id, page_count: spans.size })
    },
  )
}

fn find_pages(document: [u8]) -> List<pagination.Span> {
  pagination.split(document) catch e {
    fail match e {
      :empty => error.bad_request("The document has no pages.", code: "empty_document")
      :not_text => error.new(415, "The document has to be plain UTF-8 text.", code: "not_text")
      :too_many_pages => error.new(413, "The document has too many pages.", code: "too_many_pages")
    }
  }
}
