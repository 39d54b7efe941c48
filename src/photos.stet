// Sends the photo of a thread's painting to those who may read the thread.
import calls
import server/backend { Request }
import server/backend_uploads
import server/http
import ./access
import ./state { database }

pub fn send(caller: http.SignedIn<Text>, edit out: http.Stream, request: Request, id: Str) {
  folder = database.upload_folder()
  backend_uploads.send(request, caller, database.state(), folder, edit out, (db, user) => {
    access.thread(db, user, id, :read).photo else fail calls.not_found()
  })
}
