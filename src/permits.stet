// The routes for permits, which every member may see.
import error
import json { Json }
import maps
import server/db { Page, Tx }
import server/http { Created, SignedIn }
import server/owned
import server/verbs { Verbs }
import ./book { Book, Status }
import ./books
import ./minutes
import ./overloads { Profile, StartMinute }
import ./permit_views { NamedPermit, PermitView }
import ./roles { OperatorOrEngineer }
import ./thermal { Ambient }

pub fn add_routes(edit router: http.Router<Text>) {
  router.read("GET /permits", list)
  router.query("GET /permits/:id", show)
  router.change("POST /permits", request)
}

data Filter is http.Query { transformer_id: Int? = none, status: Status? = none }

fn list(_: SignedIn<Text>, filter: Filter, paging: owned.Wanted<100>) -> Page<PermitView> {
  var rows = permit_views.named_permits()
  if filter.transformer_id is some(id) { rows = rows.where("transformer_id = {id}") }
  if filter.status is some(status) { rows = rows.where("status = {status}") }
  page = db.page<NamedPermit>(rows, "id", paging.page())
  Page { items: page.items.map(permit => permit.view()), next: page.next }
}

fn show(_: SignedIn<Text>, edit tx: Tx, id: Int) -> PermitView { permit_views.find(edit tx, id) }

data NewPermit is Json {
  transformer_id: Int,
  starts_at: Moment,
  ambient_c: Ambient,
  profile: Profile,
  replaces: Int?,
}

fn request(member: OperatorOrEngineer, edit tx: Tx, new: NewPermit) -> Created<PermitView> {
  claim before books.update(_, changed, _, _, _) { changed.transformer_id == new.transformer_id }
  claim before Book.add_request(_, signed, start_minute, ambient, profile, replaces) {
    signed.by == member.id
      and minutes.start_of(start_minute) == new.starts_at
      and ambient == new.ambient_c
      and profile == new.profile
      and replaces == new.replaces
  }

  claim if succeeds { Book.add_request returned _ }

  start = error.check_field(
    "starts_at",
    start_minute_at(new.starts_at),
    "must be a whole minute, from 1970 to 9998",
  )

  locked = books.lock(edit tx, new.transformer_id)
  needs = books.Needs { pending_of: member.id }
  saved = books.update(edit tx, locked, member.id, needs, (book, signature) => {
    book.add_request(signature, start, new.ambient_c, new.profile, new.replaces)
  })

  Created(permit_views.find(edit tx, maps.last_key(saved.permits)))
}

fn start_minute_at(moment: Moment) -> StartMinute? {
  StartMinute.of(try minutes.starting_at(moment))
}
