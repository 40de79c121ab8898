// How each saved puzzle stands, for the Puzzles menu. None of this is saved, and it only reads the
// desk.
import worker
import ../writing/draft { Draft }
import ../writing/standing { Standing }
import ../writing/survey { Finding, Findings, Survey }
import ./desk
import ./searches

var findings = Findings()
var are_showing = false

live next = @findings.next(desk.shelf, desk.open_id)

pub fn standing_of(id: Int, draft: Draft) -> Standing {
  if id == desk.open_id { searches.standing } else { @findings.standing(id, draft) }
}

pub fn set_showing(is_on: Bool) { @are_showing = is_on }

// One step of a large puzzle's search would stall the page, so these searches are kept in a worker.
// It rests while the menu is closed, and ends once every puzzle is settled.
task search_saved {
  run while @next is not none

  await until @are_showing
  var in_worker = await worker.keep(() => Survey()), on_page = Survey()
  loop {
    await until @are_showing
    id = @next else return
    draft = desk.shelf.get(id) else panic("it's on the shelf")
    finding = if edit in_worker is some(kept) {
      await kept.run(survey => survey.take_turn(id, draft))
    } else {
      // The worker's script couldn't be loaded, as when she has gone offline.
      await sleep(10ms)
      on_page.take_turn(id, draft)
    }

    @findings.record(id, finding)
  }
}

// She may have taken the open puzzle's search past the pause at which the worker's would stop.
task keep_finished {
  run while searches.unaided.search.is_finished()
  restart on desk.open_id, desk.draft

  @findings.record(desk.open_id, Finding.of(desk.numbered, searches.unaided.search))
}
