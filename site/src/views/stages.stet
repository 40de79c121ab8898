// The tabs that lead from writing a puzzle to printing it.
import icons { Icon }
import widgets/tabs
import ../state/desk
import ../state/focus { Stage }
import ./board { Board }
import ./editor { Editor }
import ./handout { Handout }
import ./lexicon { Lexicon }
import ./prompt { BoardTools, LookAheadNotice, Prompt }

table icon(stage: Stage) -> icons.Drawing {
  :write => icons.pencil_line
  :pair  => icons.spline
  :print => icons.printer
}

pub view Stages() {
  <div class="stages" id="stages">
    <div class="stage-bar">
      <h2>{desk.draft.name()}</h2>
      <tabs.Tabs
        id="stage"
        aria-label="Stages"
        items={Stage.all}
        selected={focus.stage}
        on.select={focus.go_to(value)}
      >
        view label(stage) { <Icon name={icon(stage)}/> {stage.label} }
      </tabs.Tabs>
      if focus.stage == :pair and not desk.draft.is_empty() { <BoardTools/> }
    </div>
    <tabs.Panel id="stage">
      match focus.stage {
        :write => <Editor key={desk.open_id}/>
        :pair | :print if desk.draft.is_empty() => <NothingYet/>
        :print => <Handout/>
        :pair => <div class="pairing"><div><Prompt/><Board/><LookAheadNotice/></div><Lexicon/></div>
      }
    </tabs.Panel>
  </div>
}

view NothingYet() {
  <div class="empty">
    <p>"This puzzle has no phrases yet."</p>
    <button class="primary" on.click={focus.go_to(:write)}>"Write some"</button>
  </div>
}
