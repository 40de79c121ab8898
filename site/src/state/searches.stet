// Runs searches a slice at a time, so that the page keeps responding.
import ../rules/narrowing { Pins }
import ../rules/pausing { Pause }
import ../rules/puzzle { Puzzle }
import ../rules/search { Search }
import ../writing/standing { Interruption, Standing }
import ./desk

const steps_per_slice = 20
const slice_time = 10ms

// The puzzle as a solver gets it, which is what the verdict is about.
pub live unaided = searching(desk.puzzle, Pins {})
pub live standing = Standing.of(desk.numbered, @unaided.search, @unaided.interruption)

// Unlike the standing, this applies to a half-written draft too.
pub live has_no_solution = @unaided.search.verdict_on(desk.puzzle) == :impossible

// The solutions that keep the writer's pairs and meanings.
pub live pinned = searching(desk.puzzle, desk.pins)

pub fn stop_all() {
  @unaided.stop()
  @pinned.stop()
}

pub fn resume_all() {
  @unaided.resume()
  @pinned.resume()
}

pub helper searching(puzzle: Puzzle, pins: Pins) {
  var latest = Search(puzzle, pins: pins)
  pub var interruption: Interruption? = none

  // Between an edit and the restart below, `latest` is still about the puzzle before the edit.
  live is_current = @latest.puzzle == puzzle and @latest.pins == pins
  pub live search = if @is_current { @latest } else { Search(puzzle, pins: pins) }
  pub live is_running = not @search.is_finished() and @interruption is none

  task start_over {
    restart on puzzle, pins

    @latest = Search(puzzle, pins: pins)
    resume()
  }

  pub action resume() {
    restart if running

    @interruption = none
    pause = Pause.next(@latest)
    loop {
      began = Clock.monotonic()
      for _ in 0..steps_per_slice {
        @latest.step()
        if @latest.is_finished() { return }
        if pause.is_due(@latest) {
          @interruption = :by_limit
          return
        }

        if Clock.monotonic() - began > slice_time { break }
      }

      await sleep(10ms)
    }
  }

  pub fn stop() {
    if not @is_running { return }
    resume.stop()
    @interruption = :by_writer
  }
}
