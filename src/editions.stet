// Asking for a capture's edition, and seeing whether it's ready.
import error
import format
import json { Json }
import sql { Row }
import server/db { Tx }
import server/http { Accepted, SignedIn }
import server/row_ids { Id }
import server/verbs { Verbs }
import ./access { Bearer, Captures }
import ./captures
import ./collation { MinShowings, Places }
import ./edition_job

pub fn add_routes(edit router: http.Router<Bearer>) {
  // A repeat has to replace any edition that was asked for in between.
  router.change("POST /captures/:id/edition", ask, key: :ignored)
  router.query("GET /captures/:id/edition", show)
}

type Status = waiting | ready
Status is Row

// The last two fields are none until it's ready.
data Summary is Json, Row {
  from: Int,
  to: Int,
  min_showings: Int,
  status: Status,
  pages: Int?,
  unlabeled: Int?,
}

fn show(caller: SignedIn<Bearer>, edit tx: Tx, id: Id<Captures>) -> Summary {
  error.found(tx.one<Summary>("""
    select from_place as "from", to_place as "to", min_showings,
      case when pages is null then 'waiting' else 'ready' end as status, pages, unlabeled
    from {access.editions(caller.owner())} where capture_id = {id}
    """))
}

// While it's waiting, any pages that are saved are those of an edition that it replaced.
pub fn check_ready(caller: SignedIn<Bearer>, edit tx: Tx, id: Id<Captures>) {
  claim if succeeds { show(id: id) returned Summary { status: :ready, .. } }

  if show(caller, edit tx, id).status is :waiting {
    fail error.conflict("The edition hasn't been made yet.", code: "not_ready")
  }
}

data NewEdition is Json { places: format.Flat<Places>, min_showings: MinShowings = 1 }

// The last edition's pages are left for the job to delete, so this needn't wait for a save.
fn ask(
  caller: SignedIn<Bearer>,
  edit tx: Tx,
  id: Id<Captures>,
  new: NewEdition,
) -> Accepted<Summary> {
  // This lock holds off a deletion, and nothing else.
  _ = error.found(
    tx.one<Int>("select id from {access.captures(caller.owner())} where id = {id} for key share")
  )
  captures.check_decoded(caller, edit tx, id)

  (places, min_showings) = (new.places.value, new.min_showings)
  tx.execute("""
    insert into {access.editions(caller.owner())} (capture_id, from_place, to_place, min_showings)
    values ({id}, {places.from}, {places.to}, {min_showings})
    on conflict (archivist_id, capture_id) do update
    set from_place = {places.from}, to_place = {places.to}, min_showings = {min_showings},
      pages = null, unlabeled = null
    """)
  edition_job.schedule(edit tx, caller.owner(), id.value, places, min_showings)
  Accepted(show(caller, edit tx, id))
}
