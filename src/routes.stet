// The routes for weighings and amendments. Each `change` is one transaction, and one that's sent
// again with the same idempotency-key header gets the first reply.
import json { Json }
import server/db { Page, Tx }
import server/http { Created }
import server/owned
import server/page
import server/verbs { Verbs }
import ./access { Inspector, Mechanic, Reader }
import ./amendment { Item }
import ./printout
import ./reduction { Fluid, Reaction }
import ./store { Summary, ReportId }
import ./view { View }
import ./report { Details, Name, Scale, Status }

pub fn add_routes(edit router: http.Router<Text>) {
  router.query("GET /weighings", list)
  router.change("POST /weighings", open)
  router.change("POST /weighings/:id/amend", amend)
  router.query("GET /weighings/:id", show)
  router.change("PATCH /weighings/:id", change_details)
  router.change("DELETE /weighings/:id", discard)
  router.change("PUT /weighings/:id/scales/:scale", set_reaction)
  router.change("DELETE /weighings/:id/scales/:scale", clear_reaction)
  router.change("PUT /weighings/:id/fluids/:name", set_fluid)
  router.change("DELETE /weighings/:id/fluids/:name", remove_fluid)
  router.change("PUT /weighings/:id/installed/:name", set_installed)
  router.change("DELETE /weighings/:id/installed/:name", clear_installed)
  router.change("PUT /weighings/:id/removed/:name", set_removed)
  router.change("DELETE /weighings/:id/removed/:name", clear_removed)
  router.change("POST /weighings/:id/rebase", rebase)
  router.change("POST /weighings/:id/finish", finish)
  router.change("POST /weighings/:id/reopen", reopen)
  router.change("POST /weighings/:id/sign", sign)
  router.change("POST /weighings/:id/reject", reject)
  router.query("GET /weighings/:id/report", print_report)
  router.query("GET /current", show_current)
}

data Filter is http.Query { aircraft: Text? = none, status: Status? = none }

fn list(reader: Reader, edit tx: Tx, filter: Filter, paging: owned.Wanted<100>) -> Page<Summary> {
  store.list(edit tx, reader, filter.aircraft, filter.status, paging.page())
}

fn open(mechanic: Mechanic, edit tx: Tx, details: Details) -> Created<View> {
  (id, name, now) = (store.new_id(edit tx), access.name_of(edit tx, mechanic.id), Clock.now())
  Created(View(id, store.update(edit tx, mechanic, id, draft => draft.open(details, name, now))))
}

fn amend(mechanic: Mechanic, edit tx: Tx, id: ReportId) -> Created<View> {
  (new_id, draft) = store.amend(edit tx, mechanic, id)
  Created(View(new_id, draft))
}

fn show(reader: Reader, edit tx: Tx, id: ReportId) -> View {
  View(id, store.load(edit tx, reader, id))
}

data OfAircraft is http.Query { aircraft: Text }

fn show_current(reader: Reader, edit tx: Tx, wanted: OfAircraft) -> View {
  (id, report) = store.load_current(edit tx, reader, wanted.aircraft)
  View(id, report)
}

fn change_details(
  mechanic: Mechanic,
  edit tx: Tx,
  id: ReportId,
  patch: http.Patch<Details>,
) -> View {
  View(id, store.update(edit tx, mechanic, id, draft => {
    draft.set_details(patch.applied_to(draft.details_to_patch()))
  }))
}

fn discard(mechanic: Mechanic, edit tx: Tx, id: ReportId) {
  _ = store.update(edit tx, mechanic, id, draft => draft.discard())
}

fn set_reaction(
  mechanic: Mechanic,
  edit tx: Tx,
  id: ReportId,
  scale: Scale,
  reaction: Reaction,
) -> View {
  View(id, store.update(edit tx, mechanic, id, draft => draft.set_reaction(scale, reaction)))
}

fn clear_reaction(mechanic: Mechanic, edit tx: Tx, id: ReportId, scale: Scale) -> View {
  View(id, store.update(edit tx, mechanic, id, draft => draft.clear_reaction(scale)))
}

fn set_fluid(mechanic: Mechanic, edit tx: Tx, id: ReportId, name: Name, fluid: Fluid) -> View {
  View(id, store.update(edit tx, mechanic, id, draft => draft.set_fluid(name, fluid)))
}

fn remove_fluid(mechanic: Mechanic, edit tx: Tx, id: ReportId, name: Name) -> View {
  View(id, store.update(edit tx, mechanic, id, draft => draft.remove_fluid(name)))
}

fn set_installed(mechanic: Mechanic, edit tx: Tx, id: ReportId, name: Name, item: Item) -> View {
  View(id, store.update(edit tx, mechanic, id, draft => draft.set_item(:installed, name, item)))
}

fn clear_installed(mechanic: Mechanic, edit tx: Tx, id: ReportId, name: Name) -> View {
  View(id, store.update(edit tx, mechanic, id, draft => draft.clear_item(:installed, name)))
}

fn set_removed(mechanic: Mechanic, edit tx: Tx, id: ReportId, name: Name, item: Item) -> View {
  View(id, store.update(edit tx, mechanic, id, draft => draft.set_item(:removed, name, item)))
}

fn clear_removed(mechanic: Mechanic, edit tx: Tx, id: ReportId, name: Name) -> View {
  View(id, store.update(edit tx, mechanic, id, draft => draft.clear_item(:removed, name)))
}

fn rebase(mechanic: Mechanic, edit tx: Tx, id: ReportId) -> View {
  View(id, store.rebase(edit tx, mechanic, id))
}

fn finish(mechanic: Mechanic, edit tx: Tx, id: ReportId) -> View {
  View(id, store.finish(edit tx, mechanic, id))
}

fn reopen(mechanic: Mechanic, edit tx: Tx, id: ReportId) -> View {
  View(id, store.update(edit tx, mechanic, id, report => report.reopen()))
}

data Seen is Json { revision: Int, replaces: Int? = none }

fn sign(inspector: Inspector, edit tx: Tx, id: ReportId, seen: Seen) -> View {
  View(id, store.sign(edit tx, inspector, id, seen.revision, seen.replaces))
}

fn reject(inspector: Inspector, edit tx: Tx, id: ReportId) { store.reject(edit tx, inspector, id) }

fn print_report(reader: Reader, edit tx: Tx, id: ReportId) -> http.Response {
  page.html(200, printout.render(id.value, store.load(edit tx, reader, id)))
}
