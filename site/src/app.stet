import icons { Icon }
import widgets/tabs
import widgets/tooltips
import ./state/bench { Tab }
import ./state/studio
import ./views/band_editor { BandEditor }
import ./views/band_list { BandList }
import ./views/dyes { Dyes }
import ./views/guide { Guide }
import ./views/stage { Stage }
import ./views/start { Start }

view Page() {
  <div class="page">
    <header class="masthead">
      <hgroup>
        <h1>"Wax and Dye Eggs"</h1>
        <p>"Design an egg, and get every step of making it."</p>
      </hgroup>
      <div class="tools">
        <button class="ghost" disabled={not studio.can_undo} on.click={studio.undo()}>
          <Icon name={icons.undo_2}/><span>"Undo"</span>
        </button>
        <button class="ghost" disabled={not studio.can_redo} on.click={studio.redo()}>
          <Icon name={icons.redo_2}/><span>"Redo"</span>
        </button>
      </div>
    </header>
    <main class="workshop">
      <Stage/>
      <Bench/>
    </main>
    <tooltips.Tooltips/>
  </div>
}

view Bench() {
  <div class="bench">
    <tabs.Tabs
      id="bench"
      aria-label="Design"
      items={Tab.all}
      selected={bench.tab}
      on.select={bench.open(value)}
    >
      view label(tab) { {tab.title} }
    </tabs.Tabs>
    <tabs.Panel id="bench" class="sheet" key={bench.tab}>
      match bench.tab {
        :start => <Start/>
        :bands => {
          <BandList/>
          <BandEditor/>
        }
        :dyes => <Dyes/>
        :guide => <Guide/>
      }
    </tabs.Panel>
  </div>
}
